// States what makes a summary honest, and checks that one is.
//
// The grouping is a heuristic, and isn't proved. Instead each summary goes through `is_honest`,
// which is proved to accept only what the spec functions allow.

import ./activity { Action, Event, Sentence, Summary }

// Every combination that the sentence implies is a real event, and one that comes with it.
pub spec fn is_true(sentence: Sentence, events: [Event]) -> Bool {
  every actor in sentence.actors {
    every object in sentence.objects {
      any position in sentence.events {
        0 <= position < events.size
          and events[position].actor == actor
          and events[position].action == sentence.action
          and events[position].object == object
      }
    }
  }
}

// The sentence has events, and implies each of them.
pub spec fn describes_its_events(sentence: Sentence, events: [Event]) -> Bool {
  sentence.events.size > 0 and every position in sentence.events {
    0 <= position < events.size
      and sentence.actors.has(events[position].actor)
      and sentence.action == events[position].action
      and sentence.objects.has(events[position].object)
  }
}

// Whatever happens to the sentence's objects between two of its events is also one of its events.
pub spec fn is_uninterrupted(sentence: Sentence, events: [Event]) -> Bool {
  every earlier in sentence.events {
    every later in sentence.events {
      every position, event in events {
        if earlier < position < later and sentence.objects.has(event.object) {
          sentence.events.has(position)
        }
      }
    }
  }
}

// The three rules above, of which the last only applies to an order-sensitive action.
pub spec fn is_faithful(sentence: Sentence, events: [Event], actions: Map<Text, Action>) -> Bool {
  action = actions.get(sentence.action) else return false
  is_true(sentence, events)
    and describes_its_events(sentence, events)
    and (not action.is_order_sensitive or is_uninterrupted(sentence, events))
}

// The sentences and the closing count have each event exactly once, and nothing else.
pub spec fn covers_each_once(summary: Summary, event_count: Int) -> Bool {
  counted = if summary.closing_count is some(count) { count.events[..] } else { [] }
  is_permutation(
    summary.sentences.flat_map(sentence => sentence.events) + counted,
    range_list(0, event_count),
  )
}

pub fn is_honest(summary: Summary, events: [Event], actions: Map<Text, Action>) -> Bool {
  claim if result { covers_each_once(summary, events.size) }
  claim if result {
    every sentence in summary.sentences { is_faithful(sentence, events, actions) }
  }

  if not check_coverage(summary, events.size) { return false }
  timelines = timelines_of(events)
  for index, sentence in summary.sentences {
    // The prover finds this by itself, but takes far longer.
    invariant every checked in summary.sentences[..index] { is_faithful(checked, events, actions) }

    if not check_sentence(sentence, events, actions, timelines) { return false }
  }

  true
}

fn check_sentence(
  sentence: Sentence,
  events: [Event],
  actions: Map<Text, Action>,
  timelines: Timelines,
) -> Bool {
  proved require are_timelines(timelines, events, events.size)
  claim if result { is_faithful(sentence, events, actions) }

  action = actions.get(sentence.action) else return false
  check_events(sentence, events)
    and check_combinations(sentence, events)
    and (not action.is_order_sensitive or check_order(sentence, events, timelines))
}

fn check_coverage(summary: Summary, event_count: Size) -> Bool {
  claim if result { covers_each_once(summary, event_count) }

  var covered = summary.sentences.flat_map(sentence => sentence.events)
  if summary.closing_count is some(count) { covered.extend(count.events) }
  covered.sort()
  covered == List.filled_by(event_count, position => position)
}

fn check_events(sentence: Sentence, events: [Event]) -> Bool {
  claim result == describes_its_events(sentence, events)

  actors = Set.of(sentence.actors)
  objects = Set.of(sentence.objects)
  not sentence.events.is_empty() and sentence.events.all(position => {
    event = events.get(position) else return false
    actors.has(event.actor) and sentence.action == event.action and objects.has(event.object)
  })
}

fn check_combinations(sentence: Sentence, events: [Event]) -> Bool {
  proved require describes_its_events(sentence, events)
  claim if result { is_true(sentence, events) }

  happened =
    Set.of(sentence.events.map(position => (events[position].actor, events[position].object)))
  sentence.actors.all(actor => sentence.objects.all(object => happened.has((actor, object))))
}

// For each object, the positions of its events in rising order.
type Timelines = Map<Text, List<Size>>

spec fn are_timelines(timelines: Timelines, events: [Event], end: Int) -> Bool {
  (every position, event in events {
    if position < end {
      timelines.has(event.object) and timelines[event.object].has(position)
    }
  })
    and every _, timeline in timelines {
      (every position in timeline { position < end }) and every i in 0..timeline.size {
        every j in i..timeline.size { timeline[i] <= timeline[j] }
      }
    }
}

fn timelines_of(events: [Event]) -> Timelines {
  claim are_timelines(result, events, events.size)

  var timelines: Timelines = Map()
  for position, event in events {
    invariant are_timelines(timelines, events, position)

    timelines.get_or_insert(event.object, []).push(position)
  }

  timelines
}

fn check_order(sentence: Sentence, events: [Event], timelines: Timelines) -> Bool {
  proved require are_timelines(timelines, events, events.size)
  claim if result { is_uninterrupted(sentence, events) }

  first = sentence.events.min() else return true
  last = sentence.events.max() else return true
  own = Set.of(sentence.events)
  sentence.objects.all(object => {
    timeline = timelines.get(object) else return true
    has_all_between(own, timeline, first, last)
  })
}

fn has_all_between(own: Set<Size>, timeline: [Size], first: Size, last: Size) -> Bool {
  proved require every i in 0..timeline.size {
    every j in i..timeline.size { timeline[i] <= timeline[j] }
  }

  claim if result {
    every position in timeline {
      if first <= position <= last { own.has(position) }
    }
  }

  start = timeline.partition_point(position => position < first)
  end = timeline.partition_point(position => position <= last)
  for index in start..end {
    if not own.has(timeline[index]) { return false }
  }

  true
}
