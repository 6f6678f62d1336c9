// Summarizes 200,000 events with and without skipping the reader's sentences, prints the times, and
// fails if skipping is many times slower.

import activity { Event, Options }
import ./timing { Call, Limit, change, event }

const count = 200_000
const reader = 0

// This leaves room for noise. Comparing each pair of sentences would be hundreds of times slower.
const limit = Limit { max_percent: 800, max_tries: 3 }

fn check(shape: Str, event_at: fn(Int) -> Event, most_room: Size = count * 3 / 4) {
  events = List.filled_by(count, event_at)
  for max_sentences in [5, most_room] {
    options = Options { reader: "user {reader}", max_sentences }
    skipping = Call { events, options: Options { ..options, skip_own_sentences: true } }
    limit.check("{shape}, room for {max_sentences}", skipping, baseline: Call { events, options })
  }
}

// Many people each close a ticket. The reader reopens them all, and then changes one over and over,
// so that each person's sentence needs all of the reader's.
fn answered_at_length(n: Int) -> Event {
  third = count / 3
  if n < third { return event(n + 1, "close", n) }
  if n < 2 * third { event(reader, "reopen", n - third) } else { event(reader, change(n), 0) }
}

fn main() {
  check("all the reader's", n => event(reader, change(n), 0))
  check("none the reader's", n => event(n + 1, "close", n))
  check("all but the first the reader's", n => event(if n == 0 { 1 } else { reader }, change(n), 0))
  check(
    "the reader answers each",
    n => event(if n % 2 == 0 { 1 } else { reader }, "change {n}", n / 2),
  )
  check(
    "the second half the reader's",
    n => event(if n < count / 2 { 1 } else { reader }, change(n), 0),
    count / 4,
  )

  // This shape's time grows with the room, as README.md says, so with much room it's only printed.
  check("the reader answers all at length", answered_at_length, 20)
  options = Options { reader: "user {reader}", max_sentences: 1000, skip_own_sentences: true }
  events = List.filled_by(count, answered_at_length)
  (_, time) = Call { events, options }.timed()
  Console.print("the same, room for 1000: {time.ms()} ms")
}
