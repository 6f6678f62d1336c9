// Says what came before and after some events on their objects, and merges groups of
// order-sensitive events that follow each other there. runs.stet only merges groups that share no
// object.

import ./activity { Event }
import ./groups { are_positions }
import ./joining

// For each event, the position of the one before it on its object, or else -1, and of the one after
// it, or else the number of events.
pub type Timeline { pub readonly previous: List<Int>, pub readonly next: List<Int> }
  claim @previous.size == @next.size and every earlier in @previous { earlier < @next.size }

pub fn Timeline.of(events: [Event]) -> Timeline {
  claim result.next.size == events.size

  previous = joining.previous_on_object(events)
  var next: List<Int> = List.filled(events.size, events.size)
  for position, earlier in previous {
    if earlier >= 0 { next[earlier] = position }
  }

  Timeline { previous, next }
}

// Merges groups that share an object wherever one clause can tell them, earliest first. Each merge
// may make another possible, so there are only none left once a call changes nothing.
pub fn Timeline.merge_neighbors(
  self,
  take groups: List<List<Size>>,
  events: [Event],
) -> List<List<Size>> {
  proved require @next.size == events.size and are_positions(groups, events.size)
  claim are_positions(result, events.size)

  // Two such groups can only merge if each is the other's nearest neighbor, so they form chains. A
  // chain waits for the next event on its last group's objects.
  var chains = List<List<List<Size>>>(), waiting_for = Map<Int, Size>()
  groups.sort()
  for group in take groups {
    invariant every chain in chains { chain.size > 0 and are_positions(chain, events.size) }
    invariant every _, index in waiting_for { index < chains.size }

    (before, after) = @neighbors(group)
    waiting = group.filter_map(position => waiting_for.get(position))
    if waiting.first_where(index => chains[index][chains[index].size - 1].any(own => own == before))
        is some(index) {
      chains[index].push(group)
      waiting_for[after] = index
    } else {
      waiting_for[after] = chains.size
      chains.push([group])
    }
  }

  var merged = List<List<Size>>()
  for chain in chains {
    invariant are_positions(merged, events.size)

    var start = 0
    while start < chain.size {
      invariant are_positions(merged, events.size)
      decreases chain.size - start

      end = start + @count_to_merge(chain[start..], events)
      merged.push(chain[start..end].flat_map(group => group))
      start = end
    }
  }

  merged
}

// Returns how many of a chain's first groups to make one. It doubles its step while that works,
// since trying one more each time would take quadratic time.
fn Timeline.count_to_merge(self, chain: [List<Size>], events: [Event]) -> Size {
  proved require @next.size == events.size and chain.size > 0 and are_positions(chain, events.size)
  claim 1 <= result <= chain.size

  var count = 1, step = 1
  while step > 0 {
    decreases (chain.size - count, step)

    if step <= chain.size - count
        and @can_be_one(chain[..count + step].flat_map(group => group), events) {
      count += step
      step *= 2
    } else {
      step /= 2
    }
  }

  count
}

// Says whether one order-sensitive clause can tell just these events.
fn Timeline.can_be_one(self, positions: [Size], events: [Event]) -> Bool {
  proved require @next.size == events.size
    and every position in positions { position < events.size }

  if positions.any(position => events[position].action != events[positions[0]].action) {
    return false
  }

  (before, after) = @neighbors(positions)
  if not positions.all(position => before < position < after) { return false }

  // Apart from immediate repeats, each actor has to have done it to each object exactly once.
  own = Set.of(positions)
  firsts = positions.filter(position => {
    not (Size.of(@previous[position]) is some(earlier)
      and own.has(earlier)
      and events[earlier].actor == events[position].actor)
  })

  pairs = Set.of(firsts.map(position => (events[position].actor[..], events[position].object[..])))
  combinations: i128 =
    Set.of(pairs.map(pair => pair.0)).size * Set.of(pairs.map(pair => pair.1)).size
  pairs.size == firsts.size and pairs.size == combinations
}

// Returns the last other event that comes just before one of these on its object, and the first
// that comes just after one.
fn Timeline.neighbors(self, positions: [Size]) -> (Int, Int) {
  proved require every position in positions { position < @next.size }

  own = Set.of(positions.map(position => Int(position)))
  var before = -1, after: Int = @next.size
  for position in positions {
    if not own.has(@previous[position]) { before = max(before, @previous[position]) }
    if not own.has(@next[position]) { after = min(after, @next[position]) }
  }

  (before, after)
}
