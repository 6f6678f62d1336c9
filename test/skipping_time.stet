// Summarizes 200,000 events with and without skipping the reader's sentences, prints the times, and
// fails if skipping is many times slower. It compares two times, so it holds on a slow machine too.

import activity { Action, Event, Options, Wording }

const count = 200_000
const reader = 0

// This leaves room for noise. Comparing each pair of sentences would be hundreds of times slower.
const max_ratio = 8
const max_tries = 3

fn event(actor: Int, action: Str, object: Int) -> Event {
  Event { actor: "user {actor}", action, object: "ticket {object}" }
}

fn time_for(events: [Event], options: Options) -> Duration {
  actions = Map.of(events, each => {
    verb = Wording { singular: each.action, plural: each.action }
    (each.action, Action { verb, is_order_sensitive: true })
  })

  start = Clock.monotonic()
  summary = activity.summarize(events, actions, options)
  time = Clock.monotonic() - start
  told = summary.sentences.sum(sentence => sentence.events.size)
  if told + (summary.closing_count?.events.size else 0) != events.size { panic("events were lost") }
  time
}

// A busy machine can slow any one run, so a slow one is tried again.
fn is_quick(shape: Str, events: [Event], max_sentences: Size) -> Bool {
  options = Options { reader: "user {reader}", max_sentences }
  with_skipping = Options { ..options, skip_own_sentences: true }
  for _ in 0..max_tries {
    plain = time_for(events, options)
    skipping = time_for(events, with_skipping)
    Console.print("{shape}, room for {max_sentences}: {plain.ms()} ms, {skipping.ms()} ms skipping")
    if skipping <= plain * max_ratio { return true }
  }

  false
}

fn check(shape: Str, event_at: fn(Int) -> Event, most_room: Size = count * 3 / 4) {
  events = List.filled_by(count, event_at)
  for max_sentences in [5, most_room] {
    if not is_quick(shape, events, max_sentences) { panic("skipping is too slow") }
  }
}

fn change(turn: Int) -> Str {
  if turn % 2 == 0 { "close" } else { "reopen" }
}

// Many people each close a ticket. The reader reopens them all, and then changes one over and over,
// so that each person's sentence needs all of the reader's.
fn answered_at_length(n: Int) -> Event {
  third = count / 3
  if n < third { return event(n + 1, "close", n) }
  if n < 2 * third { event(reader, "reopen", n - third) } else { event(reader, change(n), 0) }
}

fn main() {
  check("all the reader's", n => event(reader, change(n), 0))
  check("none the reader's", n => event(n + 1, "close", n))
  check("all but the first the reader's", n => event(if n == 0 { 1 } else { reader }, change(n), 0))
  check(
    "the reader answers each",
    n => event(if n % 2 == 0 { 1 } else { reader }, "action {n}", n / 2),
  )
  check(
    "the second half the reader's",
    n => event(if n < count / 2 { 1 } else { reader }, change(n), 0),
    count / 4,
  )

  // This shape's time grows with the room, as README.md says, so with much room it's only printed.
  check("the reader answers all at length", answered_at_length, 20)
  options = Options { reader: "user {reader}", max_sentences: 1000, skip_own_sentences: true }
  time = time_for(List.filled_by(count, answered_at_length), options)
  Console.print("the same, room for 1000: {time.ms()} ms skipping")
}
