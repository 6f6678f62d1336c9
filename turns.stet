// Proposes grouping by turn wherever grouping by object breaks people's turns up.
//
// A turn is one person's events with one action, during which nothing else happens to their
// objects. A cluster is two or more turns that overlap, by following each other on objects.
//
// This only proposes groups, and runs.stet makes them. So a mistake here can't make a clause
// untrue.

import ./activity { Action, Event }
import ./group_index { GroupIndex }
import ./groups { are_positions }
import ./timeline { Timeline }

// Returns the same events as `by_object`, with each turn that it breaks up as a group of its own.
// Returns none if it breaks none up.
pub fn propose(
  by_object: [List<Size>],
  timeline: Timeline,
  events: [Event],
  actions: Map<Text, Action>,
) -> List<List<Size>>? {
  proved require every event in events { actions.has(event.action) }
  proved require are_positions(by_object, events.size) and timeline.next.size == events.size
  claim if result is some(groups) { are_positions(groups, events.size) }

  var proposed = copy by_object, has_turns = false
  for is_wanted in scopes_for(events, actions) {
    turns = broken_up(turns_in(is_wanted, timeline, events), proposed, timeline)
    if turns.is_empty() { continue }
    proposed = with_turns(proposed, turns, events.size)
    has_turns = true
  }

  if has_turns { proposed } else { none }
}

// A scope marks the events among which to look for turns. The first has all the order-sensitive
// ones. But if Ana also approved Z, an edit to Z ends her turn, and that mustn't break up her batch
// of other objects. So a second leaves out every object that has an event such as that edit.
fn scopes_for(events: [Event], actions: Map<Text, Action>) -> List<List<Bool>> {
  proved require every event in events { actions.has(event.action) }
  claim every scope in result { scope.size == events.size }

  is_change = events.map(event => actions[event.action].is_order_sensitive)
  var with_other_events = Set<Str>()
  for position, event in events {
    if not is_change[position] { with_other_events.add(event.object) }
  }

  has_only_changes = events.map(event => not with_other_events.has(event.object))
  if has_only_changes == is_change { [is_change] } else { [is_change, has_only_changes] }
}

// Returns the turns of each cluster that's spread over more groups than it has turns.
fn broken_up(turns: [List<Size>], groups: [List<Size>], timeline: Timeline) -> List<List<Size>> {
  proved require are_positions(turns, timeline.next.size)
    and are_positions(groups, timeline.next.size)
  claim are_positions(result, timeline.next.size)

  in_groups = GroupIndex.of(groups, timeline.next.size)
  var broken = List<List<Size>>()
  for cluster in clusters_of(turns, timeline) {
    spread_over = Set.of(cluster.flat_map(turn => turn.map(position => in_groups.find(position))))
    if spread_over.size > cluster.size { broken.extend(cluster) }
  }

  broken
}

// Takes the turns' events out of the groups, and adds each turn as a group.
fn with_turns(
  take groups: List<List<Size>>,
  take turns: List<List<Size>>,
  event_count: Size,
) -> List<List<Size>> {
  proved require are_positions(groups, event_count) and are_positions(turns, event_count)
  claim are_positions(result, event_count)

  in_turns = GroupIndex.of(turns, event_count)
  for edit group in groups { group.retain(position => in_turns.find(position) is none) }
  groups.retain(group => not group.is_empty())
  groups + turns
}

// Splits the wanted events into turns. A turn is only cut at a point where something else happens
// to an object that its person does the action to.
fn turns_in(is_wanted: [Bool], timeline: Timeline, events: [Event]) -> List<List<Size>> {
  proved require timeline.next.size == events.size and is_wanted.size == events.size
  claim are_positions(result, events.size)

  var turns = List<List<Size>>(), open = Map<(Str, Str), Deque<Size>>()
  for position, event in events {
    earlier = timeline.previous[position]
    follows_another = earlier >= 0 and events[earlier] != event

    // This event ends the turn that has the earlier one, if that's still open.
    if follows_another
        and is_wanted[earlier]
        and edit open.get((events[earlier].actor, events[earlier].action)) is some(turn)
        and turn.first() is some(first)
        and first <= earlier {
      end_before(position, edit turn, edit turns)
    }

    // And its own turn can't reach back past the earlier one.
    if not is_wanted[position] { continue }
    edit own = open.get_or_insert((event.actor, event.action), Deque())
    if follows_another { end_before(earlier, edit own, edit turns) }
    own.push_back(position)
  }

  for _, edit turn in open { end_before(events.size, edit turn, edit turns) }
  turns
}

// Makes a finished turn of an open one's events before `end`, if it has any.
fn end_before(end: Size, edit open: Deque<Size>, edit turns: List<List<Size>>) {
  var turn = List<Size>()
  while open.first() is some(position) and position < end {
    decreases open.size

    turn.push(position)
    open.pop_front()
  }

  if not turn.is_empty() { turns.push(turn) }
}

// A turn that overlaps no other is in no cluster.
fn clusters_of(turns: [List<Size>], timeline: Timeline) -> List<List<List<Size>>> {
  proved require are_positions(turns, timeline.next.size)
  claim every cluster in result { are_positions(cluster, timeline.next.size) }

  in_turns = GroupIndex.of(turns, timeline.next.size)
  var clusters = List<List<List<Size>>>(), is_seen = List.filled(turns.size, false)
  for start in 0..turns.size {
    if is_seen[start] { continue }
    is_seen[start] = true
    var cluster = List<List<Size>>(), waiting: List<Size> = [start]
    while waiting.pop() is some(index) {
      decreases waiting.size + is_seen.count(seen => not seen)

      cluster.push(turns[index])
      spec left = waiting.size + is_seen.count(seen => not seen)
      for neighbor in turns[index].flat_map(own => [timeline.previous[own], timeline.next[own]]) {
        invariant waiting.size + is_seen.count(seen => not seen) == left

        if in_turns.find(neighbor) is some(other) and not is_seen[other] {
          is_seen[other] = true
          waiting.push(other)
        }
      }
    }

    if cluster.size > 1 { clusters.push(cluster) }
  }

  clusters
}
