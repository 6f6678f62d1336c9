// Summarizes about 100,000 events in each of the shapes that are hardest to group, and prints the
// times.

import activity { Event, Options }
import random
import ./timing { Call, event }

const count = 100_000

fn random_events(action_id: Str, actors: Size, objects: Size) -> List<Event> {
  var rng = random.new(1)
  List.filled_by(count, _ => event(rng.below(actors), action_id, rng.below(objects)))
}

// Every run starts before any ends, and each is cut off before the next one ends, so none can
// merge.
fn overlapping_runs() -> List<Event> {
  var events = List.filled_by(count / 3, object => event(0, "close", object))
  for object in 0..count / 3 {
    events.extend([event(0, "close", object), event(1, "like", object)])
  }

  events
}

// People in turn each close a random half of the objects. A crowd then closes the first two.
fn overlapping_batches(people: Size, crowd: Size) -> List<Event> {
  var rng = random.new(1), events = List<Event>()
  for actor in 0..people {
    for object in 0..2 * count / people {
      if rng.below(2) == 0 { events.push(event(actor, "close", object)) }
    }
  }

  for actor in people..people + crowd {
    events.extend([event(actor, "close", 0), event(actor, "close", 1)])
  }

  events
}

// One or two of three people close each object in turn.
fn queue() -> List<Event> {
  var rng = random.new(1), events = List<Event>()
  for object in 0..2 * count / 3 {
    actor = rng.below(3)
    events.push(event(actor, "close", object))
    if rng.below(2) == 0 { events.push(event((actor + 1) % 3, "close", object)) }
  }

  events
}

// In each round, a new person closes two objects, and another closes the second and a third. If
// they're chained, they then link each round to the one before, last first, and the person at the
// far end of that chain keeps acting.
fn rounds(is_chained: Bool) -> List<Event> {
  var events = List<Event>()
  for n in 0..count / 4 {
    for step in 0..4 {
      events.push(event(2 * n + step / 2, "close", 3 * n + (step + 1) / 2))
    }
  }

  if is_chained {
    for n in reverse 1..count / 4 { events.push(event(2 * n, "close", 3 * n - 1)) }
    events.append(List.filled(count / 4, events[count - 1]))
  }

  events
}

fn check(shape: Str, events: [Event], expected_sentences: Size? = none) {
  (summary, time) = Call { events, options: Options { max_sentences: events.size } }.timed()
  Console.print("{shape}: {summary.sentences.size} sentences in {time}")
  if summary.closing_count is not none { panic("events were only counted") }
  if expected_sentences is some(size) and summary.sentences.size != size {
    panic("expected {size} sentences")
  }
}

fn main() {
  for action_id in ["like", "close"] {
    check("{action_id}, one object", List.filled_by(count, n => event(n, action_id, 0)), 1)
    check("{action_id}, one actor", List.filled_by(count, n => event(0, action_id, n)), 1)
    check(
      "{action_id}, full grid",
      List.filled_by(count, n => event(n / 250, action_id, n % 250)),
      1,
    )
    check("{action_id}, nothing shared", List.filled_by(count, n => event(n, action_id, n)), count)
    check("{action_id}, sparse", random_events(action_id, 20_000, 20_000))
    check("{action_id}, dense", random_events(action_id, 300, 300))
    check("{action_id}, crowd", random_events(action_id, 12_000, 20))
    check("{action_id}, small team", random_events(action_id, 20, 12_500))
  }

  check(
    "taking turns",
    List.filled_by(count, n => event(0, if n % 2 == 0 { "close" } else { "like" }, 0)),
    count / 2 + 1,
  )
  check("overlapping runs", overlapping_runs(), count / 3 + 1)
  check("overlapping batches", overlapping_batches(8, 0), 8)
  check("overlapping batches, and then a crowd", overlapping_batches(20, 9000), 21)
  check("a queue", queue(), 6)
  check("many linked sets", rounds(false), count / 2)
  check("a long chain of links", rounds(true))
}
