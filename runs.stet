// Makes groups of order-sensitive events that one clause can tell, by object or as proposed.
//
// A run is an object's consecutive events with one action, up to where somebody repeats it after
// somebody else. Runs with the same action and actors are merged, so long as nothing else happens
// to any of their objects from the first event to the last.

part proofs/runs

import ./activity { Action, Event }
import ./group_index { GroupIndex }
import ./groups { are_positions, has_event, is_group, is_grouping, times_in }
import ./max_tree { MaxTree }
import ./rules/honesty { takes_nothing_back }
import ./rules/terms { is_sensitive_at }

// The positions from first to last, including both.
type Span { first: Int, last: Int }

// One run, or several that were merged. `span` goes from its first event to its last, and `quiet`
// is the widest span around that in which nothing else happens to its objects.
type Run { positions: List<Size>, span: Span, quiet: Span }

// Only runs with the same action and the same actors can be merged.
type Kind = (Text, List<Text>)

// Returns the order-sensitive events in groups, each of which is a rising list of positions. The
// other events are left out, but can still come between these.
pub fn group_by_object(events: [Event], actions: Map<Text, Action>) -> List<List<Size>> {
  proved require every event in events { actions.has(event.action) }
  claim is_grouping(result, events, actions)

  runs = runs_in(events, (_, _) => true)
  kinds = sensitive_by_kind(runs, events, actions).into_list()
  var groups = List<List<Size>>()
  for index, (kind, alike) in kinds {
    invariant every position: Size {
      times_in(groups, position) == kinds[..index].sum(entry => times_in_runs(entry.1, position))
    }

    groups.append(groups_for(alike, proof_only(events), proof_only(kind)))
  }

  groups
}

// Makes the proposed groups, as far as one clause can tell each, so the result is sound whatever is
// proposed. It then merges those that share no object, as `group_by_object` does.
pub fn regroup(
  proposed: [List<Size>],
  events: [Event],
  actions: Map<Text, Action>,
) -> List<List<Size>> {
  proved require every event in events { actions.has(event.action) }
  proved require are_positions(proposed, events.size)
  claim is_grouping(result, events, actions)

  in_proposed = GroupIndex.of(proposed, events.size)
  runs = runs_in(events, (a, b) => in_proposed.find(a) == in_proposed.find(b))
  kinds = sensitive_by_kind(runs, events, actions).into_list()
  var groups = List<List<Size>>()
  for index, (kind, alike) in kinds {
    invariant every position: Size {
      times_in(groups, position) == kinds[..index].sum(entry => times_in_runs(entry.1, position))
    }

    as_proposed = merged_within(in_proposed, alike, proof_only(events), proof_only(kind))
    groups.append(groups_for(as_proposed, proof_only(events), proof_only(kind)))
  }

  groups
}

fn sensitive_by_kind(
  take runs: List<Run>,
  events: [Event],
  actions: Map<Text, Action>,
) -> Map<Kind, List<Run>> {
  proved require every event in events { actions.has(event.action) }
  proved require are_runs_of(runs, events)
  claim every kind, alike in result { are_of_kind(alike, events, kind) }
  claim every position: Size {
    times_in_kinds(result, position) == Int(is_sensitive_at(position, events, actions))
  }

  var runs_by_kind = Map<Kind, List<Run>>()
  spec all = runs
  for index, run in take runs {
    invariant every kind, alike in runs_by_kind { are_of_kind(alike, events, kind) }
    invariant every position: Size {
      times_in_kinds(runs_by_kind, position)
        == if is_sensitive_at(position, events, actions) {
          times_in_runs(all[..index], position)
        } else {
          0
        }
    }

    if not actions[events[run.span.first].action].is_order_sensitive { continue }
    runs_by_kind.get_or_insert(kind_of(run, events), []).push(run)
  }

  runs_by_kind
}

fn kind_of(run: Run, events: [Event]) -> Kind {
  proved require is_unmerged(run, events, events.size)
  claim is_of_kind(run, events, result)

  actors = Set.of(run.positions.map(position => events[position].actor)).into_list().sorted()
  (events[run.span.first].action, actors)
}

fn groups_for(
  runs: [Run],
  events: ProofOnly<List<Event>>,
  kind: ProofOnly<Kind>,
) -> List<List<Size>> {
  proved require are_of_kind(runs, events, kind)

  claim every group in result { is_group(group, events) }

  claim every position: Size { times_in(result, position) == times_in_runs(runs, position) }

  merged(runs, events, kind).map(run => run.positions.sorted())
}

// Merges the runs within each proposed group. They're given and returned in the order that they
// start.
fn merged_within(
  proposed: GroupIndex,
  runs: [Run],
  events: ProofOnly<List<Event>>,
  kind: ProofOnly<Kind>,
) -> List<Run> {
  proved require are_of_kind(runs, events, kind) and events.size <= 1 << 56
  claim are_of_kind(result, events, kind)
  claim every position: Size {
    times_in_runs(result, position) == times_in_runs(runs, position)
  }

  // Any that weren't proposed go last.
  by_group = runs.sorted_by(run => proposed.find(run.span.first) else proposed.group_count)
  var groups = List<Run>(), start = 0
  for index, run in by_group {
    invariant are_of_kind(groups, events, kind)
      and 0 <= start <= index
      and (index < by_group.size or start == index)
    invariant every position: Size {
      times_in_runs(groups, position) == times_in_runs(by_group[..start], position)
    }

    if by_group.get(index + 1) is some(next)
        and proposed.find(next.span.first) == proposed.find(run.span.first) {
      continue
    }

    groups.append(merged(by_group[start..index + 1], events, kind))
    start = index + 1
  }

  groups.sort_by(run => run.span.first)
  groups
}

// Returns the runs of every action, in the order that they start. A run also ends between two
// positions for which `may_share` is false.
fn runs_in(events: [Event], may_share: fn(Int, Int) -> Bool) -> List<Run> {
  claim are_runs_of(result, events)

  var runs = List<Run>(), latest_run = Map<Text, Size>()

  // Each is a run's index, and an actor in it whom somebody else has followed.
  var overtaken = Set<(Size, Text)>()
  for position, event in events {
    invariant every run in runs { is_unmerged(run, events, position) }
    invariant every object, index in latest_run {
      index < runs.size
        and events[runs[index].span.first].object == object
        and runs[index].quiet.last == events.size - 1
    }

    invariant every index, run in runs {
      run.quiet.last < position or latest_run.get(events[run.span.first].object) == index
    }

    invariant every done in 0..position {
      latest_run.get(events[done].object) is some(index) and done <= runs[index].span.last
    }

    invariant every other: Size { times_in_runs(runs, other) == Int(other < position) }
    invariant every index, run in runs { has_overtaken(overtaken, index, run, events) }

    var quiet = Span { first: 0, last: events.size - 1 }
    if latest_run.get(event.object) is some(index) {
      edit run = runs[index]
      last = events[run.span.last]
      if last.action == event.action
          and may_share(run.span.last, position)
          and not overtaken.has((index, event.actor)) {
        if last.actor != event.actor { overtaken.add((index, last.actor)) }
        run.positions.push(position)
        run.span.last = position
        continue
      }

      run.quiet.last = position - 1
      quiet.first = run.span.last + 1
    }

    latest_run[event.object] = runs.size
    runs.push(Run { positions: [position], span: Span { first: position, last: position }, quiet })
  }

  runs
}

// The runs are given in the order that they start. Takes them in the order that they end, and
// merges each into the latest group that it can join.
//
// A group is open until its quiet span ends. Each open group starts before the next one's quiet
// span does, or they'd have been merged. So a run only has to try one: the last whose quiet span
// has begun when the run starts.
fn merged(runs: [Run], events: ProofOnly<List<Event>>, kind: ProofOnly<Kind>) -> List<Run> {
  proved require are_of_kind(runs, events, kind)
  claim are_of_kind(result, events, kind)
  claim every position: Size {
    times_in_runs(result, position) == times_in_runs(runs, position)
  }

  // A group's slot stands for where its quiet span starts, and holds where that ends.
  var groups = List<Run>(), quiet_ends = MaxTree.new(runs.size), group_in = Map<Size, Size>()
  by_end = runs.sorted_by(run => run.span.last)
  for done, run in by_end {
    invariant are_of_kind(groups, events, kind)
    invariant every _, index in group_in { index < groups.size }
    invariant every position: Size {
      times_in_runs(groups, position) == times_in_runs(by_end[..done], position)
    }

    found = quiet_ends.find_last(slot_for(run.span.first, runs), run.span.last)
    latest = if found is some(slot) { group_in.get(slot) } else { none }
    index = join_or_start(run, latest, edit groups, events, kind)

    // A group that takes a run has a shorter quiet span, so it may have to move.
    if found is some(slot) and latest == index { quiet_ends.clear(slot) }
    quiet = groups[index].quiet
    new_slot = slot_for(quiet.first, runs)
    quiet_ends.set(new_slot, quiet.last)
    group_in[new_slot] = index
  }

  groups
}

// Puts a run in the chosen group if it can, and otherwise in a new one. Returns that group's index.
fn join_or_start(
  run: Run,
  chosen: Size?,
  edit groups: List<Run>,
  events: ProofOnly<List<Event>>,
  kind: ProofOnly<Kind>,
) -> Size {
  proved require is_of_kind(run, events, kind) and are_of_kind(groups, events, kind)
  proved require if chosen is some(index) { index < groups.size }
  claim are_of_kind(groups, events, kind)
  claim result < groups.size and old groups.size <= groups.size
  claim every position: Size {
    times_in_runs(groups, position)
      == times_in_runs(old groups, position) + run.positions.count_of(position)
  }

  if chosen is some(index) and can_merge(groups[index], run) {
    groups[index].absorb(run)
    return index
  }

  groups.push(run)
  groups.size - 1
}

// Counts the runs that start before a position, so that a few runs only need a few slots.
fn slot_for(position: Int, runs: [Run]) -> Size {
  runs.partition_point(run => run.span.first < position)
}

fn can_merge(a: Run, b: Run) -> Bool { a.quiet.covers(b.span) and b.quiet.covers(a.span) }

fn Run.absorb(edit self, other: Run) {
  @positions.extend(other.positions)
  @span = @span.hull(other.span)
  @quiet = @quiet.overlap(other.quiet)
}

fn Span.covers(self, other: Span) -> Bool { @first <= other.first and other.last <= @last }

fn Span.hull(self, other: Span) -> Span {
  Span { first: min(@first, other.first), last: max(@last, other.last) }
}

fn Span.overlap(self, other: Span) -> Span {
  Span { first: max(@first, other.first), last: min(@last, other.last) }
}
