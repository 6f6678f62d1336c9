// Puts many tickets through every short workflow that closes them, and fails if one takes much
// longer to summarize than as many unrelated events.

import activity { Event }
import ./timing { Call, Limit, event }

const count = 120_000

// A workflow should take about as long as the unrelated events, and this leaves room for noise.
const limit = Limit { max_percent: 400, max_tries: 3 }

// A step follows the one before it on each ticket, or waits until that's been done to them all.
type Pace = at_once | next_pass | next_pass_backward

data Step { action_id: Text, pace: Pace }

// Returns every workflow with this many steps.
fn workflows(length: Size) -> List<List<Step>> {
  var found =
    ["close", "like"].map(action_id => List.filled(1, Step { action_id, pace: :next_pass }))
  steps = ["close", "like"].flat_map(action_id => Pace.all.map(pace => Step { action_id, pace }))
  for _ in 1..length {
    found = found.flat_map(start => steps.map(step => start + [step]))
  }

  found.filter(workflow => workflow.any(step => step.action_id == "close"))
}

fn events_for(workflow: [Step]) -> List<Event> {
  tickets = count / workflow.size
  var events = List<Event>(), rest = workflow
  while not rest.is_empty() {
    size = 1 + (rest[1..].find_where(step => step.pace is not :at_once) else rest.size - 1)
    for n in 0..tickets {
      ticket = if rest[0].pace is :next_pass_backward { tickets - 1 - n } else { n }
      for step in rest[..size] { events.push(event(0, step.action_id, ticket)) }
    }

    rest = rest[size..]
  }

  events
}

fn describe(workflow: [Step]) -> Text {
  workflow.map(step => "{step.action_id} ({step.pace.name})").join(", ")
}

fn main() {
  unrelated = List.filled_by(count, n => event(n, "close", n))
  for length in 1..=3 {
    for workflow in workflows(length) {
      events = events_for(workflow)
      limit.check(describe(workflow), Call { events }, baseline: Call { events: unrelated })
    }
  }
}
