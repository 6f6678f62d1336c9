// States what makes a summary honest. `summarize` is proved to keep these rules.

import ./activity { Action, Clause, Event, Sentence, Summary }
import ./groups { is_ascending, is_sensitive_at }

pub spec fn clauses_of(sentence: Sentence) -> [Clause] {
  if sentence.joined.size > 0 { return sentence.joined }
  [Clause { action: sentence.action, objects: sentence.objects, events: sentence.events }]
}

pub spec fn have_same_ids(a: [Text], b: [Text]) -> Bool {
  (every id in a { b.has(id) }) and every id in b { a.has(id) }
}

// Every combination that the clause implies is a real event, and one that comes with it.
pub spec fn is_true(actors: [Text], clause: Clause, events: [Event]) -> Bool {
  every actor in actors {
    every object in clause.objects {
      any position in clause.events {
        0 <= position < events.size
          and events[position].actor == actor
          and events[position].action == clause.action
          and events[position].object == object
      }
    }
  }
}

// The clause has events, and implies each of them.
pub spec fn describes_its_events(actors: [Text], clause: Clause, events: [Event]) -> Bool {
  clause.events.size > 0 and every position in clause.events {
    0 <= position < events.size
      and actors.has(events[position].actor)
      and clause.action == events[position].action
      and clause.objects.has(events[position].object)
  }
}

// Whatever happens to the objects between two of these events is also one of them.
pub spec fn is_uninterrupted(objects: [Text], own: [Size], events: [Event]) -> Bool {
  every earlier in own {
    every later in own {
      every position, event in events {
        if earlier < position < later and objects.has(event.object) { own.has(position) }
      }
    }
  }
}

// No two of these events are one person's on an object, with somebody else's on it between them.
pub spec fn takes_nothing_back(own: [Size], events: [Event]) -> Bool {
  every earlier in own {
    every later in own {
      every position, event in events {
        if earlier < position < later < events.size
            and events[earlier].object == event.object
            and events[later].object == event.object
            and events[earlier].actor == events[later].actor {
          event.actor == events[later].actor
        }
      }
    }
  }
}

// The four rules above, of which the last two only apply to an order-sensitive action.
pub spec fn is_faithful_clause(
  actors: [Text],
  clause: Clause,
  events: [Event],
  actions: Map<Text, Action>,
) -> Bool {
  action = actions.get(clause.action) else return false
  is_true(actors, clause, events)
    and describes_its_events(actors, clause, events)
    and (not action.is_order_sensitive
      or (is_uninterrupted(clause.objects, clause.events, events)
        and takes_nothing_back(clause.events, events)))
}

// The sentence has its first clause's action and objects, and all its clauses' events.
pub spec fn is_made_of_its_clauses(sentence: Sentence) -> Bool {
  clauses = clauses_of(sentence)
  sentence.action == clauses[0].action
    and sentence.objects == clauses[0].objects
    and is_permutation(sentence.events, clauses.flat_map(clause => clause.events))
}

// The sentence's events are equally important, and all order-sensitive or none. If they are,
// they're on the sentence's objects, and nothing comes between them.
pub spec fn holds_together(
  sentence: Sentence,
  events: [Event],
  actions: Map<Text, Action>,
) -> Bool {
  action = actions.get(sentence.action) else return false
  sentence.events.size > 0
    and (every position in sentence.events {
      position < events.size
        and importance_at(position, events, actions) == action.importance
        and is_sensitive_at(position, events, actions) == action.is_order_sensitive
        and (not action.is_order_sensitive or sentence.objects.has(events[position].object))
    })
    and (not action.is_order_sensitive
      or is_uninterrupted(sentence.objects, sentence.events, events))
}

// Each clause is faithful, and they belong in one sentence.
pub spec fn is_faithful(sentence: Sentence, events: [Event], actions: Map<Text, Action>) -> Bool {
  action = actions.get(sentence.action) else return false
  is_made_of_its_clauses(sentence)
    and holds_together(sentence, events, actions)
    and every clause in clauses_of(sentence) {
      is_faithful_clause(sentence.actors, clause, events, actions)
        and (not action.is_order_sensitive or have_same_ids(clause.objects, sentence.objects))
    }
}

// Positions are in rising order, and the clauses are oldest first by first event.
pub spec fn is_oldest_first(sentence: Sentence) -> Bool {
  clauses = clauses_of(sentence)
  is_ascending(sentence.events)
    and (every clause in clauses { clause.events.size > 0 and is_ascending(clause.events) })
    and every j in 0..clauses.size {
      every i in 0..j { clauses[i].events[0] <= clauses[j].events[0] }
    }
}

// An order-sensitive sentence never gives one action twice in a row, as in "claimed and claimed".
pub spec fn varies_its_actions(sentence: Sentence, actions: Map<Text, Action>) -> Bool {
  clauses = clauses_of(sentence)
  action = actions.get(sentence.action) else return false
  not action.is_order_sensitive
    or every i in 1..clauses.size { clauses[i - 1].action != clauses[i].action }
}

// How many times the sentences tell this clause.
pub spec fn times_given(sentences: [Sentence], clause: Clause) -> Int {
  sentences.sum(sentence => clauses_of(sentence).count_of(clause))
}

// The events of each clause that the sentences tell.
pub spec fn groups_told(sentences: [Sentence]) -> [List<Size>] {
  sentences.flat_map(sentence => clauses_of(sentence)).map(clause => clause.events)
}

// The sentences and the closing count have each event exactly once, and nothing else.
pub spec fn covers_each_once(summary: Summary, event_count: Int) -> Bool {
  is_permutation(
    summary.sentences.flat_map(sentence => sentence.events) + counted_in(summary),
    range_list(0, event_count),
  )
}

spec fn importance_at(position: Size, events: [Event], actions: Map<Text, Action>) -> Int {
  event = events.get(position) else return 0
  actions.get(event.action)?.importance else 0
}

pub spec fn is_by(position: Size, actor: Text?, events: [Event]) -> Bool {
  position < events.size and actor == events[position].actor
}

// The reader is the sentence's only actor.
pub spec fn is_own(sentence: Sentence, reader: Text?) -> Bool {
  reader is some(id) and every actor in sentence.actors { actor == id }
}

pub spec fn has_changed_something(
  actor: Text?,
  events: [Event],
  actions: Map<Text, Action>,
) -> Bool {
  any position in 0..events.size {
    is_by(position, actor, events) and is_sensitive_at(position, events, actions)
  }
}

// With room to spare, only the skipped actor's events are counted. That needn't hold if they did
// something order-sensitive, since somebody else's change may not fit together with theirs.
// `ranking.wastes_no_room` covers that case too.
pub spec fn may_leave_room(
  summary: Summary,
  events: [Event],
  actions: Map<Text, Action>,
  skipped: Text?,
) -> Bool {
  (every position in counted_in(summary) { is_by(position, skipped, events) })
    or has_changed_something(skipped, events, actions)
}

// No event in the closing count is more important than one that's told, unless its actor is
// skipped, or it's a change that may not have fit with theirs. `ranking.gives_room_by_rank` says
// that it really didn't.
pub spec fn counts_least_important(
  summary: Summary,
  events: [Event],
  actions: Map<Text, Action>,
  skipped: Text?,
) -> Bool {
  every sentence in summary.sentences {
    every told in sentence.events {
      every counted in counted_in(summary) {
        importance_at(told, events, actions) >= importance_at(counted, events, actions)
          or is_by(counted, skipped, events)
          or (is_sensitive_at(counted, events, actions)
            and has_changed_something(skipped, events, actions))
      }
    }
  }
}

// One of these events may undo the other: they're order-sensitive, equally important and on one
// object.
pub spec fn may_undo_at(a: Size, b: Size, events: [Event], actions: Map<Text, Action>) -> Bool {
  is_sensitive_at(a, events, actions)
    and is_sensitive_at(b, events, actions)
    and events[a].object == events[b].object
    and importance_at(a, events, actions) == importance_at(b, events, actions)
}

// Wherever one event may undo another, all those of `earlier` happened before those of `later`.
pub spec fn happened_before(
  earlier: [Size],
  later: [Size],
  events: [Event],
  actions: Map<Text, Action>,
) -> Bool {
  every a in earlier {
    every b in later {
      if may_undo_at(a, b, events, actions) { a < b }
    }
  }
}

// An object's changes are told as they happened, and only the oldest of them are left to the
// closing count. So the last one that a reader is told is the one that stands.
pub spec fn keeps_time_order(
  summary: Summary,
  events: [Event],
  actions: Map<Text, Action>,
) -> Bool {
  every index, sentence in summary.sentences {
    happened_before(counted_in(summary), sentence.events, events, actions)
      and every before in 0..index {
        happened_before(summary.sentences[before].events, sentence.events, events, actions)
      }
  }
}

// The same goes for the clauses of one sentence.
pub spec fn keeps_time_order_within(
  sentence: Sentence,
  events: [Event],
  actions: Map<Text, Action>,
) -> Bool {
  clauses = clauses_of(sentence)
  every j in 0..clauses.size {
    every i in 0..j {
      happened_before(clauses[i].events, clauses[j].events, events, actions)
    }
  }
}

pub spec fn counted_in(summary: Summary) -> [Size] {
  if summary.closing_count is some(count) { count.events[..] } else { [] }
}
