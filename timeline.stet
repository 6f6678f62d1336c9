// Looks up what came just before and after an event on its object.

import ./activity { Event }

// For each event, the position of the one before it on its object, or else -1, and of the one after
// it, or else the number of events.
pub type Timeline { pub readonly previous: List<Int>, pub readonly next: List<Int> }
  claim @previous.size == @next.size and every earlier in @previous { earlier < @next.size }

pub fn Timeline.of(events: [Event]) -> Timeline {
  claim result.next.size == events.size

  previous = previous_on_object(events)
  var next: List<Int> = List.filled(events.size, events.size)
  for position, earlier in previous {
    if earlier >= 0 { next[earlier] = position }
  }

  Timeline { previous, next }
}

// Returns the last other event that comes just before one of these on its object, and the first
// that comes just after one.
pub fn Timeline.neighbors(self, positions: [Size]) -> (Int, Int) {
  proved require every position in positions { position < @next.size }

  own = Set.of(positions.map(position => Int(position)))
  var before = -1, after: Int = @next.size
  for position in positions {
    if not own.has(@previous[position]) { before = max(before, @previous[position]) }
    if not own.has(@next[position]) { after = min(after, @next[position]) }
  }

  (before, after)
}

// Returns, for each event, the position of the one before it on the same object, or else -1.
pub fn previous_on_object(events: [Event]) -> List<Int> {
  claim are_previous(result, events)

  var previous = List<Int>(), latest = Map<Str, Int>()
  for position, event in events {
    invariant previous.size == position
      and every at in 0..position { is_previous(previous[at], at, events) }
    invariant every object, at in latest { 0 <= at < position and events[at].object == object }
    invariant every at in 0..position { latest.get(events[at].object) is some(last) and at <= last }

    previous.push(replace(edit latest.get_or_insert(event.object, -1), position))
  }

  previous
}

pub spec fn are_previous(previous: [Int], events: [Event]) -> Bool {
  previous.size == events.size
    and every at in 0..events.size { is_previous(previous[at], at, events) }
}

pub spec fn is_previous(before: Int, position: Int, events: [Event]) -> Bool {
  -1 <= before < position < events.size
    and (before == -1 or events[before].object == events[position].object)
    and every other in before + 1..position { events[other].object != events[position].object }
}
