// What the scripts beside this file share. They time large inputs in an optimized build, which the
// tests in tests/ can't do, since their clock is simulated.

import activity { Action, Event, Options, Summary, Wording }

pub fn event(actor: Int, action: Str, object: Int) -> Event {
  Event { actor: "user {actor}", action, object: "ticket {object}" }
}

// Alternates between two actions that undo each other.
pub fn change(turn: Int) -> Str {
  if turn % 2 == 0 { "close" } else { "reopen" }
}

// Closing and reopening are order-sensitive, and so is any action such as "change 7".
fn actions_in(events: [Event]) -> Map<Text, Action> {
  Map.of(Set.of(events.map(each => each.action[..])).keys(), id => {
    is_order_sensitive = id == "close" or id == "reopen" or id.starts_with("change ")
    (id, Action { verb: Wording { singular: id, plural: id }, is_order_sensitive })
  })
}

// The arguments of one call to `summarize`.
pub data Call { events: [Event], options: Options = Options {} }

// Returns the summary and how long it took, and panics if it doesn't account for every event.
pub fn Call.timed(self) -> (Summary, Duration) {
  actions = actions_in(@events)
  start = Clock.monotonic()
  summary = activity.summarize(@events, actions, @options)
  time = Clock.monotonic() - start

  told = summary.sentences.sum(sentence => sentence.events.size)
  counted = summary.closing_count?.events.size else 0
  if told + counted != @events.size { panic("events were lost") }
  if told == 0 and not @options.skip_own_sentences { panic("nothing was told") }
  (summary, time)
}

// How long a call may take, as a percentage of another's time, so that it holds on a slow machine
// too. A busy machine can slow any one call, so both are tried again if it's over.
pub data Limit { max_percent: Int, max_tries: Int }

// Prints both times for each try, and panics if the call is over the limit in all of them.
pub fn Limit.check(self, label: Str, call: Call, baseline: Call) {
  for _ in 0..@max_tries {
    (_, base) = baseline.timed()
    (_, time) = call.timed()
    Console.print("{label}: {time.ms()} ms, against {base.ms()} ms")
    if time * 100 <= base * @max_percent { return }
  }

  panic("too slow")
}
