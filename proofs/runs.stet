// The terms that the proofs in runs.stet use.

part of runs

spec fn times_in_runs(runs: [Run], position: Size) -> Int {
  runs.sum(run => run.positions.count_of(position))
}

// The run's spans are right, as far as the events before `end` can show.
spec fn has_right_spans(run: Run, events: [Event], end: Int) -> Bool {
  0 <= run.span.first <= run.span.last < end <= events.size
    and run.quiet.first <= run.span.first
    and run.span.last <= run.quiet.last
    and run.positions.has(run.span.first)
    and (every own in run.positions { run.span.first <= own <= run.span.last })
    and every own in run.positions {
      every position in 0..end {
        if run.quiet.first <= position <= run.quiet.last
            and events[position].object == events[own].object {
          run.positions.has(position)
        }
      }
    }
}

// A run that hasn't been merged has one action and one object.
spec fn is_unmerged(run: Run, events: [Event], end: Int) -> Bool {
  has_right_spans(run, events, end)
    and run.positions.has(run.span.last)
    and takes_nothing_back(run.positions, events)
    and every own in run.positions {
      events[own].action == events[run.span.first].action
        and events[own].object == events[run.span.first].object
    }
}

// Each event is in exactly one of these runs, and none has been merged.
spec fn are_runs_of(runs: [Run], events: [Event]) -> Bool {
  (every run in runs { is_unmerged(run, events, events.size) })
    and every position: Size { times_in_runs(runs, position) == Int(position < events.size) }
}

// The set has each of the run's actors whom somebody else followed in it.
spec fn has_overtaken(
  overtaken: Set<(Size, Text)>,
  index: Size,
  run: Run,
  events: [Event],
) -> Bool {
  every earlier in run.positions {
    every later in run.positions {
      if earlier < later < events.size and events[earlier].actor != events[later].actor {
        overtaken.has((index, events[earlier].actor))
      }
    }
  }
}

// The run has this action and just these actors, and each of them did it to each of its objects.
spec fn is_of_kind(run: Run, events: [Event], kind: Kind) -> Bool {
  has_right_spans(run, events, events.size)
    and takes_nothing_back(run.positions, events)
    and every own in run.positions {
      events[own].action == kind.0
        and kind.1.has(events[own].actor)
        and every actor in kind.1 { has_event(run.positions, events, actor, events[own].object) }
    }
}

spec fn are_of_kind(runs: [Run], events: [Event], kind: Kind) -> Bool {
  every run in runs { is_of_kind(run, events, kind) }
}

spec fn times_in_kinds(runs_by_kind: Map<Kind, List<Run>>, position: Size) -> Int {
  runs_by_kind.values().sum(runs => times_in_runs(runs, position))
}
