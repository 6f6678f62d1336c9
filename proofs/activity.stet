// Carries what's proved of the sentences and the ranking over to the summary.

part of activity

import ../rules/terms

proof fn nothing_is_lost(
  all: [Sentence],
  left_out: [Sentence],
  summary: Summary,
  event_count: Size,
) {
  require is_permutation(summary.sentences + left_out, all)
  require every position: Size { times_told(all, position) == Int(position < event_count) }
  require if summary.closing_count is some(count) {
    every position: Size {
      count.events.count_of(position) == times_told(left_out, position)
    }
  } else {
    left_out.size == 0
  }

  claim honesty.covers_each_once(summary, event_count)

  told = summary.sentences.flat_map(sentence => sentence.events)
  counted = counted_in(summary)
  prove every position: Size {
    (told + counted).count_of(position) == Int(position < event_count)
  } by {
    times_told_counts(summary.sentences, position)
  }

  has_each_position_once(told + counted, event_count)
}

proof fn range_has_each_once(end: Int, position: Int) {
  claim range_list(0, end).count_of(position) == Int(0 <= position < end)
}

proof fn has_each_position_once(positions: [Size], end: Size) {
  require every position: Size { positions.count_of(position) == Int(position < end) }

  claim is_permutation(positions, range_list(0, end))

  prove every position in positions + range_list(0, end) {
    positions.count_of(position) == range_list(0, end).count_of(position)
  } by {
    range_has_each_once(end, position)
  }
}

spec fn all_hold_together(
  sentences: [Sentence],
  events: [Event],
  actions: Map<Text, Action>,
) -> Bool {
  every sentence in sentences {
    honesty.holds_together(sentence, events, actions) and is_ascending(sentence.events)
  }
}

// The sentence's actors did all its events.
spec fn has_its_actors(sentence: Sentence, events: [Event]) -> Bool {
  every position in sentence.events {
    position < events.size and sentence.actors.has(events[position].actor)
  }
}

proof fn actors_did_the_events(sentences: [Sentence], events: [Event], actions: Map<Text, Action>) {
  require every sentence in sentences { honesty.is_faithful(sentence, events, actions) }

  claim every sentence in sentences { has_its_actors(sentence, events) }
}

spec fn are_apart(a: Sentence, b: Sentence) -> Bool {
  every position in a.events { not b.events.has(position) }
}

// No event is told twice, so two sentences share none.
proof fn two_are_apart(sentences: [Sentence], i: Int, j: Int) {
  require 0 <= i < j < sentences.size
  require every position: Size { times_told(sentences, position) <= 1 }

  claim are_apart(sentences[i], sentences[j])
}

proof fn none_is_repeated(sentences: [Sentence]) {
  require every sentence in sentences { sentence.events.size > 0 }
  require every position: Size { times_told(sentences, position) <= 1 }

  claim ranking.are_distinct(sentences)

  prove every j in 0..sentences.size {
    every i in 0..j { sentences[i] != sentences[j] }
  } by {
    two_are_apart(sentences, i, j)
  }
}

// If the newer sentence had the earlier event on some object, it would interrupt the older one, or
// be interrupted by it. So it doesn't matter whether their first or last events are compared.
proof fn older_happened_before(
  older: Sentence,
  newer: Sentence,
  events: [Event],
  actions: Map<Text, Action>,
) {
  require all_hold_together([older, newer], events, actions) and are_apart(older, newer)
  require order.outranks(older, newer, actions)
    or order.outranks(newer, older, actions)
    or first_event(older) <= first_event(newer)
    or last_event(older) <= last_event(newer)

  claim order.happened_before(older.events, newer.events, events, actions)
}

proof fn own_changes_are_events(
  all: [Sentence],
  events: [Event],
  actions: Map<Text, Action>,
  skipped: Text?,
) {
  require all_hold_together(all, events, actions)
    and every sentence in all { has_its_actors(sentence, events) }

  claim ranking.can_skip_all(all, actions, skipped)
    or room.has_changed_something(skipped, events, actions)
}

proof fn ranking_is_fair(
  all: [Sentence],
  left_out: [Sentence],
  summary: Summary,
  events: [Event],
  actions: Map<Text, Action>,
  skipped: Text?,
) {
  spec told = summary.sentences

  require is_permutation(told + left_out, all)
  require every position: Size { times_told(all, position) <= 1 }
  require all_hold_together(told, events, actions) and all_hold_together(left_out, events, actions)
  require every sentence in left_out { has_its_actors(sentence, events) }
  require ranking.can_skip_all(all, actions, skipped)
    or room.has_changed_something(skipped, events, actions)
  require order.is_in_order(told, actions)
    and ranking.are_best(told, left_out, all, actions, skipped)
  require every position in counted_in(summary) {
    any sentence in left_out { sentence.events.has(position) }
  }

  claim room.counts_least_important(summary, events, actions, skipped)
  claim order.keeps_time_order(summary, events, actions)

  prove every j in 0..told.size {
    every i in 0..j {
      order.happened_before(told[i].events, told[j].events, events, actions)
    }
  } by {
    older_happened_before(told[i], told[j], events, actions)
  }

  prove every i in 0..told.size {
    every j in 0..left_out.size {
      order.happened_before(left_out[j].events, told[i].events, events, actions)
    }
  } by {
    two_are_apart(told + left_out, i, told.size + j)
    if room.may_undo(told[i], left_out[j], actions) {
      older_happened_before(left_out[j], told[i], events, actions)
    }
  }
}

proof fn spare_room_is_fair(
  all: [Sentence],
  left_out: [Sentence],
  summary: Summary,
  events: [Event],
  actions: Map<Text, Action>,
  skipped: Text?,
) {
  require all_hold_together(all, events, actions)
    and every sentence in left_out { all.has(sentence) }
  require every sentence in all { has_its_actors(sentence, events) }
  require every position in counted_in(summary) {
    any sentence in left_out { sentence.events.has(position) }
  }

  claim if not ranking.can_skip_all(all, actions, skipped)
      or (every sentence in left_out { room.is_own(sentence, skipped) }) {
    room.may_leave_room(summary, events, actions, skipped)
  }
}

proof fn clauses_are_kept(
  found: [Clause],
  all: [Sentence],
  told: [Sentence],
  left_out: [Sentence],
) {
  require are_clauses_of(found, all) and is_permutation(told + left_out, all)

  claim if left_out.size == 0 { are_clauses_of(found, told) }
}

// No event is told twice, so two clauses share none.
proof fn clauses_are_apart(clauses: [Clause], i: Int, j: Int) {
  require 0 <= i < j < clauses.size
  require every position: Size { times_in_clauses(clauses, position) <= 1 }

  claim every position in clauses[i].events { not clauses[j].events.has(position) }
}

// If the newer clause had the earlier event on some object, it would interrupt the older one.
proof fn older_clause_happened_before(
  actors: [Text],
  older: Clause,
  newer: Clause,
  events: [Event],
  actions: Map<Text, Action>,
) {
  require honesty.is_faithful_clause(actors, older, events, actions)
  require newer.events.size > 0
    and is_ascending(newer.events)
    and older.events[0] <= newer.events[0]
  require every position in older.events { not newer.events.has(position) }

  claim order.happened_before(older.events, newer.events, events, actions)

  prove every a in older.events {
    every b in newer.events {
      if order.may_undo_at(a, b, events, actions) {
        older.events[0] < b and honesty.is_uninterrupted(older.objects, older.events, events)
      }
    }
  }
}

proof fn sentence_keeps_time_order(
  sentence: Sentence,
  events: [Event],
  actions: Map<Text, Action>,
) {
  spec clauses = clauses_of(sentence)

  require honesty.is_faithful(sentence, events, actions) and order.is_oldest_first(sentence)
  require every position: Size { sentence.events.count_of(position) <= 1 }

  claim order.keeps_time_order_within(sentence, events, actions)

  prove every position: Size { times_in_clauses(clauses, position) <= 1 } by {
    clause_events_add_up(clauses, position)
  }

  prove every j in 0..clauses.size {
    every i in 0..j {
      order.happened_before(clauses[i].events, clauses[j].events, events, actions)
    }
  } by {
    clauses_are_apart(clauses, i, j)
    older_clause_happened_before(sentence.actors, clauses[i], clauses[j], events, actions)
  }
}

proof fn clauses_keep_time_order(
  sentences: [Sentence],
  events: [Event],
  actions: Map<Text, Action>,
  options: Options,
) {
  require every sentence in sentences { is_sound(sentence, events, actions, options) }
  require every position: Size { times_told(sentences, position) <= 1 }

  claim every sentence in sentences {
    order.keeps_time_order_within(sentence, events, actions)
  } by {
    sentence_keeps_time_order(sentence, events, actions)
  }
}

proof fn given_clauses_add_up(sentences: [Sentence], clause: Clause) {
  claim sentences.flat_map(sentence => clauses_of(sentence)).count_of(clause)
    == honesty.times_given(sentences, clause)

  if sentences.size > 0 {
    given_clauses_add_up(sentences[..sentences.size - 1], clause)
  }
}

proof fn told_groups_only_save(
  found: [Clause],
  told: [Sentence],
  by_object: [List<Size>],
  events: [Event],
  actions: Map<Text, Action>,
) {
  require links.only_regroups_to_save(
    found.map(clause => clause.events),
    by_object,
    events,
    actions,
  )

  claim if are_clauses_of(found, told) {
    links.only_regroups_to_save(honesty.groups_told(told), by_object, events, actions)
  }

  if are_clauses_of(found, told) {
    given = told.flat_map(sentence => clauses_of(sentence))
    prove every clause: Clause { given.count_of(clause) == honesty.times_given(told, clause) } by {
      given_clauses_add_up(told, clause)
    }

    prove is_permutation(given, found)
    linking.order_is_ignored(
      found.map(clause => clause.events),
      honesty.groups_told(told),
      by_object,
      events,
      actions,
    )
  }
}
