// Groups the events of order-sensitive actions, so that people's batches don't fall to pieces.
//
// runs.stet groups them by object, which makes a clause for each mix of people. Where that takes
// more clauses than those people took turns, this tries grouping by turn instead. A turn is one
// person's events with one action, during which nothing else happens to their objects.
//
// This only proposes groups, and runs.stet makes them. So a mistake here can't make a clause
// untrue.

import ./activity { Action, Event }
import ./groups { are_positions, is_grouping, labels_for }
import ./linking
import ./merging { fully_merged }
import ./runs
import ./timeline { Timeline }

// Splits the events of order-sensitive actions into groups, each of which is a rising list of
// positions.
pub fn find_groups(events: [Event], actions: Map<Text, Action>) -> List<List<Size>> {
  proved require every event in events { actions.has(event.action) }
  claim is_grouping(result, events, actions)
  claim linking.only_regroups_to_save(result, runs.find_groups(events, actions), events, actions)

  groups = runs.find_groups(events, actions)
  if groups.size <= 2 { return groups }  // That's no more than the fewest turns that can overlap.

  // A turn that's added to the proposal takes its events from the groups before it.
  timeline = Timeline.of(events)
  is_change = events.map(event => actions[event.action].is_order_sensitive)
  var proposed = groups
  proposed.append(broken_up(turns_in(is_change, timeline, events), proposed, timeline))

  // If Ana also approved Z, an edit to Z ends her turn, but it mustn't break up her batch of other
  // objects. So look again at just the objects whose events are all order-sensitive.
  var busy_objects = Set<Str>()
  for position, event in events {
    if not is_change[position] { busy_objects.add(event.object) }
  }

  is_quiet = events.map(event => not busy_objects.has(event.object))
  if is_quiet != is_change {
    proposed.append(broken_up(turns_in(is_quiet, timeline, events), proposed, timeline))
  }

  if proposed.size == groups.size { return groups }

  // The groups that turns were taken from may have other events too, and then they stay. So only a
  // whole linked set shows whether anything was saved.
  linking.choose(groups, fully_merged(proposed, timeline, events, actions), events, actions)
}

// Returns the overlapping turns that are spread over more groups than there are turns.
fn broken_up(turns: [List<Size>], groups: [List<Size>], timeline: Timeline) -> List<List<Size>> {
  proved require are_positions(turns, timeline.next.size)
    and are_positions(groups, timeline.next.size)
  claim are_positions(result, timeline.next.size)

  group_of = labels_for(groups, timeline.next.size)
  var broken = List<List<Size>>()
  for linked in overlapping(turns, timeline) {
    spread_over = Set.of(linked.flat_map(turn => turn.map(position => group_of[position])))
    if spread_over.size > linked.size { broken.extend(linked) }
  }

  broken
}

// Splits the wanted events into turns. A turn is only cut at a point where something else happens
// to an object that its person does the action to.
fn turns_in(is_wanted: [Bool], timeline: Timeline, events: [Event]) -> List<List<Size>> {
  proved require timeline.next.size == events.size and is_wanted.size == events.size
  claim are_positions(result, events.size)

  var turns = List<List<Size>>(), open = Map<(Str, Str), Deque<Size>>()
  for position, event in events {
    invariant every _, turn in open {
      every each in turn.items() { each < events.size }
    }

    earlier = timeline.previous[position]
    follows_another = earlier >= 0 and events[earlier] != event

    // This event ends the turn that has the earlier one, if that's still open.
    if follows_another
        and is_wanted[earlier]
        and edit open.get((events[earlier].actor, events[earlier].action)) is some(turn)
        and turn.first() is some(first)
        and first <= earlier {
      end_before(position, edit turn, edit turns)
    }

    // And its own turn can't reach back past the earlier one.
    if not is_wanted[position] { continue }
    edit own = open.get_or_insert((event.actor, event.action), Deque())
    if follows_another { end_before(earlier, edit own, edit turns) }
    own.push_back(position)
  }

  for _, edit turn in open { end_before(events.size, edit turn, edit turns) }
  turns
}

// Makes a finished turn of an open one's events before `end`, if it has any.
fn end_before(end: Size, edit open: Deque<Size>, edit turns: List<List<Size>>) {
  var turn = List<Size>()
  while open.first() is some(position) and position < end {
    decreases open.size

    turn.push(position)
    open.pop_front()
  }

  if not turn.is_empty() { turns.push(turn) }
}

// Returns each set of two or more turns that are linked by following each other on objects.
fn overlapping(turns: [List<Size>], timeline: Timeline) -> List<List<List<Size>>> {
  proved require are_positions(turns, timeline.next.size)
  claim every linked in result { are_positions(linked, timeline.next.size) }

  turn_of = labels_for(turns, timeline.next.size)
  var sets = List<List<List<Size>>>(), is_seen = List.filled(turns.size, false)
  for start in 0..turns.size {
    if is_seen[start] { continue }
    is_seen[start] = true
    var linked = List<List<Size>>(), waiting: List<Size> = [start]
    while waiting.pop() is some(index) {
      decreases waiting.size + is_seen.count(seen => not seen)

      linked.push(turns[index])
      spec left = waiting.size + is_seen.count(seen => not seen)
      for neighbor in turns[index].flat_map(own => [timeline.previous[own], timeline.next[own]]) {
        invariant waiting.size + is_seen.count(seen => not seen) == left

        if turn_of.get(neighbor) is some(other) and other >= 0 and not is_seen[other] {
          is_seen[other] = true
          waiting.push(other)
        }
      }
    }

    if linked.size > 1 { sets.push(linked) }
  }

  sets
}
