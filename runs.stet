// Groups the events of order-sensitive actions.
//
// A run is an object's consecutive events with one action. Runs with the same action and actors are
// merged, so long as nothing else happens to any of their objects from the first event to the last.

part proofs/runs

import ./activity { Action, Event }
import ./groups { has_event, is_ascending, is_complete, is_sensitive_at, is_unbroken, times_in }

// The positions from first to last, including both.
type Span { first: Int, last: Int }

// One run, or several that were merged. `span` goes from its first event to its last, and `quiet`
// is the widest span around that in which nothing else happens to its objects.
type Run { positions: List<Size>, span: Span, quiet: Span }

// Only runs with the same action and the same actors can be merged.
type Kind = (Text, List<Text>)

// Splits the events of order-sensitive actions into groups, each of which is a rising list of
// positions. The other events are left out, but can still come between these.
pub fn find_groups(events: [Event], actions: Map<Text, Action>) -> List<List<Size>> {
  require events.all(event => actions.has(event.action))
  claim every group in result {
    is_complete(group, events) and is_unbroken(group, events) and is_ascending(group)
  }

  claim every position: Size {
    times_in(result, position) == Int(is_sensitive_at(position, events, actions))
  }

  var groups = List<List<Size>>()
  kinds = sensitive_runs_by_kind(events, actions).into_list()
  for index, (kind, runs) in kinds {
    invariant every position: Size {
      times_in(groups, position) == kinds[..index].sum(entry => times_in_runs(entry.1, position))
    }

    groups.append(groups_for(runs, proof_only(events), proof_only(kind)))
  }

  groups
}

fn sensitive_runs_by_kind(events: [Event], actions: Map<Text, Action>) -> Map<Kind, List<Run>> {
  proved require every event in events { actions.has(event.action) }
  claim every kind, runs in result { are_of_kind(runs, events, kind) }
  claim every position: Size {
    times_in_kinds(result, position) == Int(is_sensitive_at(position, events, actions))
  }

  var runs_by_kind = Map<Kind, List<Run>>()
  runs = runs_in(events)
  spec all = runs
  for index, run in take runs {
    invariant every kind, alike in runs_by_kind { are_of_kind(alike, events, kind) }
    invariant every position: Size {
      times_in_kinds(runs_by_kind, position)
        == if is_sensitive_at(position, events, actions) {
          times_in_runs(all[..index], position)
        } else {
          0
        }
    }

    if not actions[events[run.span.first].action].is_order_sensitive { continue }
    runs_by_kind.get_or_insert(kind_of(run, events), []).push(run)
  }

  runs_by_kind
}

fn kind_of(run: Run, events: [Event]) -> Kind {
  proved require is_single(run, events, events.size)
  claim is_of_kind(run, events, result)

  actors = Set.of(run.positions.map(position => events[position].actor)).into_list().sorted()
  (events[run.span.first].action, actors)
}

fn groups_for(
  runs: [Run],
  events: ProofOnly<List<Event>>,
  kind: ProofOnly<Kind>,
) -> List<List<Size>> {
  proved require are_of_kind(runs, events, kind)
  claim every group in result {
    is_complete(group, events) and is_unbroken(group, events) and is_ascending(group)
  }

  claim every position: Size { times_in(result, position) == times_in_runs(runs, position) }

  merged(runs, events, kind).map(run => run.positions.sorted())
}

// Returns the runs of every action, in the order that they start.
fn runs_in(events: [Event]) -> List<Run> {
  claim every run in result { is_single(run, events, events.size) }
  claim every position: Size {
    times_in_runs(result, position) == Int(position < events.size)
  }

  var runs = List<Run>(), latest_run = Map<Text, Size>()
  for position, event in events {
    invariant every run in runs { is_single(run, events, position) }
    invariant every object, index in latest_run {
      index < runs.size
        and events[runs[index].span.first].object == object
        and runs[index].quiet.last == events.size - 1
    }

    invariant every index, run in runs {
      run.quiet.last < position or latest_run.get(events[run.span.first].object) == index
    }

    invariant every done in 0..position {
      latest_run.get(events[done].object) is some(index) and done <= runs[index].span.last
    }

    invariant every other: Size { times_in_runs(runs, other) == Int(other < position) }

    var quiet = Span { first: 0, last: events.size - 1 }
    if latest_run.get(event.object) is some(index) {
      edit run = runs[index]
      if events[run.span.first].action == event.action {
        run.positions.push(position)
        run.span.last = position
        continue
      }

      run.quiet.last = position - 1
      quiet.first = run.span.last + 1
    }

    latest_run[event.object] = runs.size
    runs.push(Run { positions: [position], span: Span { first: position, last: position }, quiet })
  }

  runs
}

// Merges each run into the latest earlier one that it can join. They're in the order that they
// start.
fn merged(runs: [Run], events: ProofOnly<List<Event>>, kind: ProofOnly<Kind>) -> List<Run> {
  proved require are_of_kind(runs, events, kind)
  claim are_of_kind(result, events, kind)
  claim every position: Size {
    times_in_runs(result, position) == times_in_runs(runs, position)
  }

  var groups = List<Run>()
  for index, run in runs {
    invariant are_of_kind(groups, events, kind)
    invariant every position: Size {
      times_in_runs(groups, position) == times_in_runs(runs[..index], position)
    }

    // A group that starts before the run's quiet span can't take it.
    earliest = groups.partition_point(group => group.span.first < run.quiet.first)
    match groups[earliest..].find_last_where(group => can_merge(group, run)) {
      some(offset) => groups[earliest + offset].absorb(run)
      none => groups.push(run)
    }
  }

  groups
}

fn can_merge(a: Run, b: Run) -> Bool { a.quiet.covers(b.span) and b.quiet.covers(a.span) }

fn Run.absorb(edit self, other: Run) {
  @positions.extend(other.positions)
  @span = @span.hull(other.span)
  @quiet = @quiet.overlap(other.quiet)
}

fn Span.covers(self, other: Span) -> Bool { @first <= other.first and other.last <= @last }

fn Span.hull(self, other: Span) -> Span {
  Span { first: min(@first, other.first), last: max(@last, other.last) }
}

fn Span.overlap(self, other: Span) -> Span {
  Span { first: max(@first, other.first), last: min(@last, other.last) }
}
