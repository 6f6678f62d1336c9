// Puts many tickets through every short workflow that closes them, and fails if one takes much
// longer to summarize than as many unrelated events. It compares two times, so it holds on a slow
// machine too.

import activity { Action, Event, Wording }

const count = 120_000

// A workflow should take about as long as the unrelated events, and this leaves room for noise.
const max_slowdown = 4

// A step follows the one before it on each ticket, or waits until that's been done to them all.
type Pace = at_once | next_pass | next_pass_backward

data Step { action_id: Text, pace: Pace }

// Returns every workflow with this many steps.
fn workflows(length: Size) -> List<List<Step>> {
  var found =
    ["close", "like"].map(action_id => List.filled(1, Step { action_id, pace: :next_pass }))
  steps = ["close", "like"].flat_map(action_id => Pace.all.map(pace => Step { action_id, pace }))
  for _ in 1..length {
    found = found.flat_map(start => steps.map(step => start + [step]))
  }

  found.filter(workflow => workflow.any(step => step.action_id == "close"))
}

fn events_for(workflow: [Step]) -> List<Event> {
  tickets = count / workflow.size
  var events = List<Event>(), rest = workflow
  while not rest.is_empty() {
    size = 1 + (rest[1..].find_where(step => step.pace is not :at_once) else rest.size - 1)
    for n in 0..tickets {
      ticket = if rest[0].pace is :next_pass_backward { tickets - 1 - n } else { n }
      for step in rest[..size] { events.push(event(step.action_id, ticket)) }
    }

    rest = rest[size..]
  }

  events
}

fn action(verb: Str, is_order_sensitive: Bool) -> Action {
  Action { verb: Wording { singular: verb, plural: verb }, is_order_sensitive }
}

fn event(action_id: Str, ticket: Int) -> Event {
  Event { actor: "Ana", action: action_id, object: "ticket {ticket}" }
}

fn time_for(events: [Event]) -> Duration {
  actions: Map<Text, Action> =
    Map.of_pairs([("like", action("liked", false)), ("close", action("closed", true))])
  start = Clock.monotonic()
  summary = activity.summarize(events, actions)
  time = Clock.monotonic() - start
  if summary.sentences.is_empty() { panic("nothing was told") }
  time
}

fn time_limit() -> Duration {
  time_for(List.filled_by(count, n => Event { ..event("close", n), actor: "user {n}" }))
    * max_slowdown
}

// A busy machine can slow any one run, so a slow one is tried again, against a fresh limit.
fn is_quick(events: [Event], limit: Duration) -> Bool {
  time_for(events) <= limit or time_for(events) <= time_limit() or time_for(events) <= time_limit()
}

fn describe(workflow: [Step]) -> Text {
  workflow.map(step => "{step.action_id} ({step.pace.name})").join(", ")
}

fn main() -> u8 {
  limit = time_limit()
  for length in 1..=3 {
    for workflow in workflows(length) {
      if is_quick(events_for(workflow), limit) { continue }
      Console.print("too slow: {describe(workflow)}")
      return 1
    }
  }

  0
}
