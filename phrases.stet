// Puts a summary into English.

import ./activity { Action }

pub fn sentence(actors: [Text], action: Action, objects: [Text]) -> Text {
  verb = if actors.size == 1 { action.verb.singular } else { action.verb.plural }
  ending = if action.ending.is_empty() { "" } else { " {action.ending}" }
  "{joined(actors)} {verb} {joined(objects)}{ending}."
}

// Returns "a", "a and b" or "a, b and c".
fn joined(names: [Text]) -> Text {
  last = names.size - 1
  if last == 0 { names[0] } else { "{names[..last].join(", ")} and {names[last]}" }
}
