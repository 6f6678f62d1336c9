import ./activity { Action, Event, Wording }
import ./runs

// Reads events such as "Ana edit plan, Ben edit budget".
pub fn events_of(text: Str) -> List<Event> {
  text.split(',').map(entry => {
    [actor, action, object] = entry.words().list() else panic("an event has three words")
    Event { actor, action, object }
  })
}

pub fn verb(word: Str) -> Wording { Wording { singular: word, plural: word } }

pub fn sample_actions() -> Map<Text, Action> {
  Map.of_pairs([
    ("edit", Action { verb: verb("edited"), other_objects: "other documents" }),
    ("like", Action { verb: Wording { singular: "likes", plural: "like" } }),
    ("finish", Action { verb: verb("marked"), ending: "as done" }),
    ("mention", Action { verb: verb("mentioned"), importance: 1 }),
    ("close", Action { verb: verb("closed"), is_order_sensitive: true }),
    ("reopen", Action { verb: verb("reopened"), is_order_sensitive: true }),
  ])
}

pub fn groups_by_object(events: [Event]) -> List<List<Size>> {
  // `summarize` refuses an unknown action before it groups anything.
  require events.all(event => sample_actions().has(event.action))

  runs.find_groups(events, sample_actions())
}
