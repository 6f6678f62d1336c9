// Summarizes a morning's notifications for Dana, and then shows what's behind each sentence.

import activity { Action, Event, Options, Wording }

fn actions() -> Map<Text, Action> {
  Map.of_pairs([
    (
      "edit",
      Action {
        verb: Wording { singular: "has edited", plural: "have edited" },
        other_objects: "other documents",
      },
    ),
    ("like", Action { verb: Wording { singular: "likes", plural: "like" }, importance: -1 }),
    (
      "mention",
      Action { verb: Wording { singular: "mentioned", plural: "mentioned" }, importance: 2 },
    ),
    ("lock", change_of_state("locked")),
    ("unlock", change_of_state("unlocked")),
  ])
}

// Actions that undo each other share an importance, so that they're told in the order they
// happened.
fn change_of_state(verb: Str) -> Action {
  Action { verb: Wording { singular: verb, plural: verb }, is_order_sensitive: true, importance: 1 }
}

fn notifications() -> List<Event> {
  [
    Event { actor: "Ana", action: "edit", object: "the budget" },
    Event { actor: "Ben", action: "edit", object: "the plan" },
    Event { actor: "Cy", action: "lock", object: "the contract" },
    Event { actor: "Eli", action: "like", object: "the team photo" },
    Event { actor: "Ben", action: "edit", object: "the budget" },
    Event { actor: "Dana", action: "unlock", object: "the contract" },
    Event { actor: "Ana", action: "edit", object: "the plan" },
    Event { actor: "Ana", action: "edit", object: "the budget" },
    Event { actor: "Cy", action: "lock", object: "the contract" },
    Event { actor: "Flo", action: "like", object: "the team photo" },
    Event { actor: "Ben", action: "mention", object: "Dana" },
    Event { actor: "Eli", action: "mention", object: "Dana" },
  ]
}

fn main() {
  events = notifications()
  summary = activity.summarize(events, actions(), Options { reader: "Dana" })
  Console.print(summary.paragraph())
  for sentence in summary.sentences {
    Console.print("\n{sentence.text}")
    for position in sentence.events {
      event = events[position]
      Console.print("  {position}: {event.actor}, {event.action}, {event.object}")
    }
  }
}
