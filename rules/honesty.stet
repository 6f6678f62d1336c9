// States what makes a summary honest: it implies nothing that didn't happen, and loses nothing.

import ../activity { Action, Clause, Event, Sentence, Summary }
import ./terms { clauses_of, counted_in, have_same_ids, importance_at, is_sensitive_at }

// Every combination that the clause implies is a real event, and one that comes with it.
pub spec fn is_true(actors: [Text], clause: Clause, events: [Event]) -> Bool {
  every actor in actors {
    every object in clause.objects {
      any position in clause.events {
        0 <= position < events.size
          and events[position].actor == actor
          and events[position].action == clause.action
          and events[position].object == object
      }
    }
  }
}

// The clause has events, and implies each of them.
pub spec fn describes_its_events(actors: [Text], clause: Clause, events: [Event]) -> Bool {
  clause.events.size > 0 and every position in clause.events {
    0 <= position < events.size
      and actors.has(events[position].actor)
      and clause.action == events[position].action
      and clause.objects.has(events[position].object)
  }
}

// Whatever happens to the objects between two of these events is also one of them.
pub spec fn is_uninterrupted(objects: [Text], own: [Size], events: [Event]) -> Bool {
  every earlier in own {
    every later in own {
      every position, event in events {
        if earlier < position < later and objects.has(event.object) { own.has(position) }
      }
    }
  }
}

// No two of these events are one person's on an object, with somebody else's on it between them.
pub spec fn takes_nothing_back(own: [Size], events: [Event]) -> Bool {
  every earlier in own {
    every later in own {
      every position, event in events {
        if earlier < position < later < events.size
            and events[earlier].object == event.object
            and events[later].object == event.object
            and events[earlier].actor == events[later].actor {
          event.actor == events[later].actor
        }
      }
    }
  }
}

// The four rules above, of which the last two only apply to an order-sensitive action.
pub spec fn is_faithful_clause(
  actors: [Text],
  clause: Clause,
  events: [Event],
  actions: Map<Text, Action>,
) -> Bool {
  action = actions.get(clause.action) else return false
  is_true(actors, clause, events)
    and describes_its_events(actors, clause, events)
    and (not action.is_order_sensitive
      or (is_uninterrupted(clause.objects, clause.events, events)
        and takes_nothing_back(clause.events, events)))
}

// The sentence has its first clause's action and objects, and all its clauses' events.
pub spec fn is_made_of_its_clauses(sentence: Sentence) -> Bool {
  clauses = clauses_of(sentence)
  sentence.action == clauses[0].action
    and sentence.objects == clauses[0].objects
    and is_permutation(sentence.events, clauses.flat_map(clause => clause.events))
}

// The sentence's events are equally important, and all order-sensitive or none. If they are,
// they're on the sentence's objects, and nothing comes between them.
pub spec fn holds_together(
  sentence: Sentence,
  events: [Event],
  actions: Map<Text, Action>,
) -> Bool {
  action = actions.get(sentence.action) else return false
  sentence.events.size > 0
    and (every position in sentence.events {
      position < events.size
        and importance_at(position, events, actions) == action.importance
        and is_sensitive_at(position, events, actions) == action.is_order_sensitive
        and (not action.is_order_sensitive or sentence.objects.has(events[position].object))
    })
    and (not action.is_order_sensitive
      or is_uninterrupted(sentence.objects, sentence.events, events))
}

// Each clause is faithful, and they belong in one sentence.
pub spec fn is_faithful(sentence: Sentence, events: [Event], actions: Map<Text, Action>) -> Bool {
  action = actions.get(sentence.action) else return false
  is_made_of_its_clauses(sentence)
    and holds_together(sentence, events, actions)
    and every clause in clauses_of(sentence) {
      is_faithful_clause(sentence.actors, clause, events, actions)
        and (not action.is_order_sensitive or have_same_ids(clause.objects, sentence.objects))
    }
}

// An order-sensitive sentence never gives one action twice in a row, as in "claimed and claimed".
pub spec fn varies_its_actions(sentence: Sentence, actions: Map<Text, Action>) -> Bool {
  clauses = clauses_of(sentence)
  action = actions.get(sentence.action) else return false
  not action.is_order_sensitive
    or every i in 1..clauses.size { clauses[i - 1].action != clauses[i].action }
}

// How many times the sentences tell this clause.
pub spec fn times_given(sentences: [Sentence], clause: Clause) -> Int {
  sentences.sum(sentence => clauses_of(sentence).count_of(clause))
}

// The events of each clause that the sentences tell.
pub spec fn groups_told(sentences: [Sentence]) -> [List<Size>] {
  sentences.flat_map(sentence => clauses_of(sentence)).map(clause => clause.events)
}

// The sentences and the closing count have each event exactly once, and nothing else.
pub spec fn covers_each_once(summary: Summary, event_count: Int) -> Bool {
  is_permutation(
    summary.sentences.flat_map(sentence => sentence.events) + counted_in(summary),
    range_list(0, event_count),
  )
}
