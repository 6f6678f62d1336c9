// Groups the events of order-sensitive actions.
//
// A run is an object's consecutive events with one action. Runs with the same action and actors are
// merged, so long as nothing else happens to any of their objects from the first event to the last.

import ./activity { Action, Event }

// The positions from first to last, including both.
type Span { first: Int, last: Int }

// One run, or several that were merged. `span` goes from its first event to its last, and `quiet`
// is the widest span around that in which nothing else happens to its objects.
type Run { positions: List<Size>, span: Span, quiet: Span }

// Splits the events of order-sensitive actions into groups, each of which is a rising list of
// positions. The other events are left out, but can still come between these.
pub fn find_groups(events: [Event], actions: Map<Text, Action>) -> List<List<Size>> {
  require events.all(event => actions.has(event.action))

  var runs_by_kind = Map<(Text, List<Text>), List<Run>>()
  for run in take runs_in(events) {
    action = events[run.span.first].action
    if not actions[action].is_order_sensitive { continue }
    actors = Set.of(run.positions.map(position => events[position].actor)).into_list().sorted()
    runs_by_kind.get_or_insert((action, actors), []).push(run)
  }

  runs_by_kind.into_list().flat_map(((_, runs)) => merged(runs).map(run => run.positions.sorted()))
}

// Returns the runs of every action, in the order that they start.
fn runs_in(events: [Event]) -> List<Run> {
  var runs = List<Run>(), latest_run = Map<Text, Size>()
  for position, event in events {
    var quiet = Span { first: 0, last: events.size - 1 }
    if latest_run.get(event.object) is some(index) {
      edit run = runs[index]
      if events[run.span.first].action == event.action {
        run.positions.push(position)
        run.span.last = position
        continue
      }

      run.quiet.last = position - 1
      quiet.first = run.span.last + 1
    }

    latest_run[event.object] = runs.size
    runs.push(Run { positions: [position], span: Span { first: position, last: position }, quiet })
  }

  runs
}

// Merges each run into the latest earlier one that it can join. They're in the order that they
// start.
fn merged(runs: [Run]) -> List<Run> {
  var groups = List<Run>()
  for run in runs {
    // A group that starts before the run's quiet span can't take it.
    earliest = groups.partition_point(group => group.span.first < run.quiet.first)
    match groups[earliest..].find_last_where(group => can_merge(group, run)) {
      some(offset) => groups[earliest + offset].absorb(run)
      none => groups.push(run)
    }
  }

  groups
}

fn can_merge(a: Run, b: Run) -> Bool { a.quiet.covers(b.span) and b.quiet.covers(a.span) }

fn Run.absorb(edit self, other: Run) {
  @positions.extend(other.positions)
  @span = @span.hull(other.span)
  @quiet = @quiet.overlap(other.quiet)
}

fn Span.covers(self, other: Span) -> Bool { @first <= other.first and other.last <= @last }

fn Span.hull(self, other: Span) -> Span {
  Span { first: min(@first, other.first), last: max(@last, other.last) }
}

fn Span.overlap(self, other: Span) -> Span {
  Span { first: max(@first, other.first), last: min(@last, other.last) }
}
