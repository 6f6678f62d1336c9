part of activity

spec fn can_be_told(group: [Size], events: [Event], actions: Map<Text, Action>) -> Bool {
  is_complete(group, events)
    and is_ascending(group)
    and if is_sensitive_at(group[0], events, actions) { is_unbroken(group, events) }
}

// How many times the sentences have this position.
spec fn times_told(sentences: [Sentence], position: Size) -> Int {
  sentences.sum(sentence => sentence.events.count_of(position))
}

proof fn nothing_is_lost(
  all: [Sentence],
  left_out: [Sentence],
  summary: Summary,
  event_count: Size,
) {
  require is_permutation(summary.sentences + left_out, all)
  require every position: Size { times_told(all, position) == Int(position < event_count) }
  require if summary.closing_count is some(count) {
    every position: Size {
      count.events.count_of(position) == times_told(left_out, position)
    }
  } else {
    left_out.size == 0
  }

  claim rules.covers_each_once(summary, event_count)

  told = summary.sentences.flat_map(sentence => sentence.events)
  counted = if summary.closing_count is some(count) { count.events[..] } else { [] }
  prove every position: Size {
    (told + counted).count_of(position) == Int(position < event_count)
  } by {
    times_told_counts(summary.sentences, position)
    permutation_sum(
      summary.sentences + left_out,
      all,
      sentence => sentence.events.count_of(position),
    )
    prove times_told(summary.sentences, position) + times_told(left_out, position)
      == times_told(all, position)
  }

  has_each_position_once(told + counted, event_count)
}

proof fn times_told_counts(sentences: [Sentence], position: Size) {
  claim sentences.flat_map(sentence => sentence.events).count_of(position)
    == times_told(sentences, position)
}

proof fn range_has_each_once(end: Int, position: Int) {
  claim range_list(0, end).count_of(position) == Int(0 <= position < end)
}

proof fn has_each_position_once(positions: [Size], end: Size) {
  require every position: Size { positions.count_of(position) == Int(position < end) }

  claim is_permutation(positions, range_list(0, end))

  prove every position in positions + range_list(0, end) {
    positions.count_of(position) == range_list(0, end).count_of(position)
  } by {
    range_has_each_once(end, position)
  }
}

proof fn complete_group_is_true(sentence: Sentence, events: [Event]) {
  require is_complete(sentence.events, events)
    and sentence.action == events[sentence.events[0]].action
  require every actor in sentence.actors {
    any position in sentence.events { events[position].actor == actor }
  }

  require every object in sentence.objects {
    any position in sentence.events { events[position].object == object }
  }

  claim rules.is_true(sentence, events)

  prove every position in sentence.events { events[position].action == sentence.action }
  prove every actor in sentence.actors {
    every object in sentence.objects { groups.has_event(sentence.events, events, actor, object) }
  }
}
