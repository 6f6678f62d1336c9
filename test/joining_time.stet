// Summarizes 200,000 events with and without joining, prints the times, and fails if joining much
// more than doubles one.

import activity { Event, Options }
import ./timing { Call, Limit, change, event }

const count = 200_000

// Joining should at most about double the time, and this leaves room for noise.
const limit = Limit { max_percent: 250, max_tries: 5 }

fn check(shape: Str, event_at: fn(Int) -> Event) {
  events = List.filled_by(count, event_at)
  for max_clauses in [2, count] {
    joining = Call { events, options: Options { max_clauses } }
    limit.check("{shape}, {max_clauses} clauses", joining, baseline: Call { events })
  }
}

fn main() {
  half = count / 2
  check("one ticket, one person", n => event(0, change(n), 0))
  check("one ticket, two people", n => event(n % 2, change(n), 0))
  check("one ticket, a person for each pair", n => event(n / 2, change(n), 0))
  check("one ticket, a crowd twice", n => event(n % half, change(n / half), 0))
  check("one person, each ticket in turn", n => event(0, change(n), n / 2))
  check("one person, all tickets twice", n => event(0, change(n / half), n % half))
  check("one person, two tickets throughout", n => event(0, change(n / 2), n % 2))
  check(
    "one person, cut off each time",
    n => event(0, if n % 2 == 0 { "close" } else { "like" }, 0),
  )
  check("one person, every action different", n => event(0, "action {n}", n % 7))
  check("one person, a few actions on all", n => event(0, "action {n % 4}", n * 7919 % count / 4))
  check("one busy person among many", n => event(n % 2 * n, "action {n}", n))
  check("nothing shared", n => event(n, "close", n))
}
