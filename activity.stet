// Condenses who-did-what records into a few sentences, such as "Ana and Ben edited the budget and
// the plan", without implying anything that didn't happen.

pub module

// Somebody did something to something. All three are ids, which are compared exactly.
pub data Event { actor: Text, action: Text, object: Text }
