// Summarizes 200,000 events with and without joining, prints the times, and fails if joining much
// more than doubles one. It compares two times, so it holds on a slow machine too.

import activity { Action, Event, Options, Wording }

const count = 200_000

// Joining should at most about double the time, and this leaves room for noise.
const max_percent = 250
const max_tries = 5

fn event(actor: Int, action: Str, object: Int) -> Event {
  Event { actor: "user {actor}", action, object: "ticket {object}" }
}

fn actions_in(events: [Event]) -> Map<Text, Action> {
  Map.of(events, each => {
    verb = Wording { singular: each.action, plural: each.action }
    is_order_sensitive = each.action == "close" or each.action == "reopen"
    (each.action, Action { verb, is_order_sensitive })
  })
}

fn time_for(events: [Event], actions: Map<Text, Action>, max_clauses: Int) -> Duration {
  start = Clock.monotonic()
  summary = activity.summarize(events, actions, Options { max_clauses })
  time = Clock.monotonic() - start
  told = summary.sentences.sum(sentence => sentence.events.size)
  if told + (summary.closing_count?.events.size else 0) != events.size { panic("events were lost") }
  time
}

// A busy machine can slow any one run, so a slow one is tried again.
fn is_quick(shape: Str, events: [Event], max_clauses: Int) -> Bool {
  actions = actions_in(events)
  for _ in 0..max_tries {
    plain = time_for(events, actions, 1)
    joined = time_for(events, actions, max_clauses)
    Console.print("{shape}: {plain.ms()} ms, and {joined.ms()} ms with {max_clauses} clauses")
    if joined * 100 <= plain * max_percent { return true }
  }

  false
}

fn check(shape: Str, event_at: fn(Int) -> Event) {
  events = List.filled_by(count, event_at)
  for max_clauses in [2, count] {
    if not is_quick(shape, events, max_clauses) { panic("joining is too slow") }
  }
}

fn change(turn: Int) -> Str {
  if turn % 2 == 0 { "close" } else { "reopen" }
}

fn main() {
  half = count / 2
  check("one ticket, one person", n => event(0, change(n), 0))
  check("one ticket, two people", n => event(n % 2, change(n), 0))
  check("one ticket, a person for each pair", n => event(n / 2, change(n), 0))
  check("one ticket, a crowd twice", n => event(n % half, change(n / half), 0))
  check("one person, each ticket in turn", n => event(0, change(n), n / 2))
  check("one person, all tickets twice", n => event(0, change(n / half), n % half))
  check("one person, two tickets throughout", n => event(0, change(n / 2), n % 2))
  check(
    "one person, cut off each time",
    n => event(0, if n % 2 == 0 { "close" } else { "like" }, 0),
  )
  check("one person, every action different", n => event(0, "action {n}", n % 7))
  check("one person, a few actions on all", n => event(0, "action {n % 4}", n * 7919 % count / 4))
  check("one busy person among many", n => event(n % 2 * n, "action {n}", n))
  check("nothing shared", n => event(n, "close", n))
}
