// What the slow models share. It calls nothing in the package, whose slips they have to catch.

import activity { Action, Event, Sentence, Wording }
import ../helpers { sample_actions, verb }

// Adds more actions of the higher importance, one of a lower, and an order-sensitive ending.
pub const all_actions: Map<Text, Action> = with_more(sample_actions())

fn with_more(take all: Map<Text, Action>) -> Map<Text, Action> {
  all["invite"] = Action { verb: Wording { singular: "invites", plural: "invite" }, importance: 1 }
  all["view"] = Action { verb: verb("viewed"), importance: -1 }
  all["lock"] = Action { verb: verb("locked"), is_order_sensitive: true, importance: 1 }
  all["hold"] = Action { verb: verb("put"), ending: "on hold", is_order_sensitive: true }
  all
}

// Greater comes first. It counts the different events, and doesn't look at the sentence's lists.
pub fn rank(sentence: Sentence, events: [Event]) -> (Int, Int) {
  action = all_actions[sentence.action]
  different = Set.of(sentence.events.map(position => events[position])).size
  (action.importance, if action.is_order_sensitive { Int.max_value() } else { different })
}

// Sorts sentences by rank, and those that tie by their last events.
pub fn best_last(sentences: [Sentence], events: [Event]) -> List<Sentence> {
  sentences.sorted_by(sentence => (rank(sentence, events), sentence.events.reversed()))
}

// Returns an event for each combination.
pub fn every_event(actors: [Str], actions: [Str], objects: [Str]) -> List<Event> {
  actors.flat_map(actor => {
    actions.flat_map(action => objects.map(object => Event { actor, action, object }))
  })
}

// Calls `check` with every history of this length that these events can make, repeats included.
pub fn for_every_history<E>(kinds: [Event], length: Size, check: fn([Event]) fails E) {
  for history in 0..kinds.size.pow(length) {
    check(List.filled_by(length, at => kinds[history / kinds.size.pow(at) % kinds.size]))
  }
}
