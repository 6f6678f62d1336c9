// Merges groups of order-sensitive events until no two could be one, as rule 11 of NOTES.md asks.
// runs.stet merges groups that share no object, and this finds those that follow each other on one.

import ./activity { Action, Event }
import ./groups { are_positions, is_grouping }
import ./runs
import ./timeline { Timeline }

// Makes the proposed groups, and merges them until no two could be one.
pub fn fully_merged(
  take proposed: List<List<Size>>,
  timeline: Timeline,
  events: [Event],
  actions: Map<Text, Action>,
) -> List<List<Size>> {
  proved require every event in events { actions.has(event.action) }
  proved require are_positions(proposed, events.size) and timeline.next.size == events.size
  claim is_grouping(result, events, actions)

  loop {
    decreases proposed.size

    groups = runs.regroup(proposed, events, actions)
    merged = merge_neighbors(groups, timeline, events)

    // Stop when nothing merges. Counting `proposed` too is how the prover sees that this ends.
    if merged.size >= min(groups.size, proposed.size) { return groups }
    proposed = merged
  }
}

// Merges groups that share an object wherever one clause can tell them, earliest first. Each merge
// may make another possible, so there are only none left once a call changes nothing.
fn merge_neighbors(
  take groups: List<List<Size>>,
  timeline: Timeline,
  events: [Event],
) -> List<List<Size>> {
  proved require timeline.next.size == events.size and are_positions(groups, events.size)
  claim are_positions(result, events.size)

  // Two such groups can only merge if each is the other's nearest neighbor, so they form chains. A
  // chain waits for the next event on its last group's objects.
  var chains = List<List<List<Size>>>(), waiting_for = Map<Int, Size>()
  groups.sort()
  for group in take groups {
    invariant every chain in chains { chain.size > 0 and are_positions(chain, events.size) }
    invariant every _, index in waiting_for { index < chains.size }

    (before, after) = timeline.neighbors(group)
    waiting = group.filter_map(position => waiting_for.get(position))
    if waiting.first_where(index => chains[index][chains[index].size - 1].any(own => own == before))
        is some(index) {
      chains[index].push(group)
      waiting_for[after] = index
    } else {
      waiting_for[after] = chains.size
      chains.push([group])
    }
  }

  var merged = List<List<Size>>()
  for chain in chains {
    invariant are_positions(merged, events.size)

    var start = 0
    while start < chain.size {
      decreases chain.size - start

      end = start + count_to_merge(chain[start..], timeline, events)
      merged.push(chain[start..end].flat_map(group => group))
      start = end
    }
  }

  merged
}

// Returns how many of a chain's first groups to make one. It doubles its step while that works,
// since trying one more each time would take quadratic time.
fn count_to_merge(chain: [List<Size>], timeline: Timeline, events: [Event]) -> Size {
  proved require timeline.next.size == events.size
    and chain.size > 0
    and are_positions(chain, events.size)
  claim 1 <= result <= chain.size

  var count = 1, step = 1
  while step > 0 {
    decreases (chain.size - count, step)

    if step <= chain.size - count
        and can_be_one(chain[..count + step].flat_map(group => group), timeline, events) {
      count += step
      step *= 2
    } else {
      step /= 2
    }
  }

  count
}

// Says whether one order-sensitive clause can tell just these events.
fn can_be_one(positions: [Size], timeline: Timeline, events: [Event]) -> Bool {
  proved require timeline.next.size == events.size
    and every position in positions { position < events.size }

  if positions.any(position => events[position].action != events[positions[0]].action) {
    return false
  }

  (before, after) = timeline.neighbors(positions)
  if not positions.all(position => before < position < after) { return false }

  // Apart from immediate repeats, each actor has to have done it to each object exactly once.
  own = Set.of(positions)
  firsts = positions.filter(position => {
    not (Size.of(timeline.previous[position]) is some(earlier)
      and own.has(earlier)
      and events[earlier].actor == events[position].actor)
  })

  pairs = Set.of(firsts.map(position => (events[position].actor[..], events[position].object[..])))
  combinations: i128 =
    Set.of(pairs.map(pair => pair.0)).size * Set.of(pairs.map(pair => pair.1)).size
  pairs.size == firsts.size and pairs.size == combinations
}
