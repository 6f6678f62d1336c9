// What the tests share.

import ./activity { Action, Event, Options, Summary, Wording }
import ./runs

// Reads events such as "Ana edit plan, Ben edit budget".
pub fn events_of(text: Str) -> List<Event> {
  text.split(',').map(entry => {
    [actor, action, object] = entry.words().list() else panic("an event has three words")
    Event { actor, action, object }
  })
}

pub fn verb(word: Str) -> Wording { Wording { singular: word, plural: word } }

pub fn sample_actions() -> Map<Text, Action> {
  Map.of_pairs([
    ("edit", Action { verb: verb("edited"), other_objects: "other documents" }),
    ("like", Action { verb: Wording { singular: "likes", plural: "like" } }),
    ("finish", Action { verb: verb("marked"), ending: "as done" }),
    ("mention", Action { verb: verb("mentioned"), importance: 1 }),
    ("close", Action { verb: verb("closed"), is_order_sensitive: true }),
    ("reopen", Action { verb: verb("reopened"), is_order_sensitive: true }),
  ])
}

// The examples' actions. Only those from "close" on are order-sensitive.
pub fn example_actions() -> Map<Text, Action> {
  Map.of_pairs([
    ("create", Action { verb: verb("created") }),
    ("edit", Action { verb: verb("edited") }),
    ("comment", Action { verb: verb("commented on") }),
    ("like", Action { verb: verb("liked") }),
    ("mention", Action { verb: verb("mentioned") }),
    ("mark", Action { verb: verb("marked"), ending: "as done" }),
    ("watch", Action { verb: Wording { singular: "watches", plural: "watch" } }),
    ("own", Action { verb: Wording { singular: "owns", plural: "own" } }),
    ("view", Action { verb: verb("viewed"), importance: -1 }),
    ("close", Action { verb: verb("closed"), is_order_sensitive: true }),
    ("reopen", Action { verb: verb("reopened"), is_order_sensitive: true }),
    ("approve", Action { verb: verb("approved"), is_order_sensitive: true }),
    ("merge", Action { verb: verb("merged"), is_order_sensitive: true }),
    ("claim", Action { verb: verb("claimed"), is_order_sensitive: true }),
    ("lock", Action { verb: verb("locked"), is_order_sensitive: true, importance: 1 }),
  ])
}

// An application's actions, and the options that it uses unless a call gives others.
pub data Feed { actions: Map<Text, Action> = example_actions(), options: Options = Options {} }

// In a history, the object "the_plan" stands for "the plan".
pub fn Feed.summary_of(self, history: Str, options: Options? = none) -> Summary {
  var events = events_of(history)
  for edit event in events { event.object = event.object.replace("_", " ") }
  activity.summarize(events, @actions, options else @options)
}

pub fn Feed.told(self, history: Str, options: Options? = none) -> Text {
  @summary_of(history, options).paragraph()
}

// Returns the closing count's events.
pub fn Feed.counted(self, history: Str, options: Options? = none) -> List<Size> {
  @summary_of(history, options).closing_count?.events else []
}

pub fn groups_by_object(events: [Event]) -> List<List<Size>> {
  // `summarize` refuses an unknown action before it groups anything.
  require events.all(event => sample_actions().has(event.action))

  runs.group_by_object(events, sample_actions())
}
