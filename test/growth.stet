// Fails if order-sensitive events take much longer to summarize than as many unrelated ones. It
// compares two times, so it holds on a slow machine too.

import activity { Action, Event, Wording }

const count = 120_000

// Work that grows with the square of `count` takes ten times as long or more.
const max_slowdown = 4

fn action(verb: Str, is_order_sensitive: Bool) -> Action {
  Action { verb: Wording { singular: verb, plural: verb }, is_order_sensitive }
}

fn event(action_id: Str, ticket: Int) -> Event {
  Event { actor: "Ana", action: action_id, object: "ticket {ticket}" }
}

fn time_for(events: [Event]) -> Duration {
  actions: Map<Text, Action> =
    Map.of_pairs([("like", action("liked", false)), ("close", action("closed", true))])
  start = Clock.monotonic()
  summary = activity.summarize(events, actions)
  time = Clock.monotonic() - start
  if summary.sentences.is_empty() { panic("nothing was told") }
  time
}

fn time_limit() -> Duration {
  time_for(List.filled_by(count, n => Event { ..event("close", n), actor: "user {n}" }))
    * max_slowdown
}

// A busy machine can slow any one run, so a slow one is tried again, against a fresh limit.
fn is_quick(events: [Event], limit: Duration) -> Bool {
  time_for(events) <= limit or time_for(events) <= time_limit() or time_for(events) <= time_limit()
}

fn main() -> u8 {
  events = List.filled_by(count, n => event(if n % 2 == 0 { "close" } else { "like" }, n / 2))
  if is_quick(events, time_limit()) { return 0 }
  Console.print("too slow: each ticket is closed and then liked")
  1
}
