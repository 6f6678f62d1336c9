// States the order in which sentences are told and kept, and that changes are told as they
// happened.

import ../activity { Action, Event, Sentence, Summary }
import ./terms {
  clauses_of, counted_in, first_event, importance, importance_at, is_ascending, is_sensitive,
  is_sensitive_at, last_event,
}

// A sentence's rank is its importance, then whether it's order-sensitive, and if it isn't, how many
// combinations it tells.
pub spec fn outranks(a: Sentence, b: Sentence, actions: Map<Text, Action>) -> Bool {
  if importance(a, actions) != importance(b, actions) {
    return importance(a, actions) > importance(b, actions)
  }

  if is_sensitive(b, actions) { return false }
  is_sensitive(a, actions) or combinations(a) > combinations(b)
}

// The combinations of actor and object in all of a sentence's clauses.
pub spec fn combinations(sentence: Sentence) -> Int {
  opaque

  sentence.actors.size * object_count(sentence)
}

pub spec fn object_count(sentence: Sentence) -> Int {
  claim result >= 0

  clauses_of(sentence).sum(clause => clause.objects.size)
}

// A higher rank comes first, and sentences that tie are told oldest first.
pub spec fn is_in_order(sentences: [Sentence], actions: Map<Text, Action>) -> Bool {
  every i in 0..sentences.size {
    every j in i..sentences.size { goes_before(sentences[i], sentences[j], actions) }
  }
}

pub spec fn goes_before(a: Sentence, b: Sentence, actions: Map<Text, Action>) -> Bool {
  outranks(a, b, actions) or (not outranks(b, a, actions) and first_event(a) <= first_event(b))
}

// A higher rank is kept, and of sentences that tie, the one with the latest news.
pub spec fn is_kept_over(a: Sentence, b: Sentence, actions: Map<Text, Action>) -> Bool {
  outranks(a, b, actions) or (not outranks(b, a, actions) and last_event(a) >= last_event(b))
}

// Positions are in rising order, and the clauses are oldest first by first event.
pub spec fn is_oldest_first(sentence: Sentence) -> Bool {
  clauses = clauses_of(sentence)
  is_ascending(sentence.events)
    and (every clause in clauses { clause.events.size > 0 and is_ascending(clause.events) })
    and every j in 0..clauses.size {
      every i in 0..j { clauses[i].events[0] <= clauses[j].events[0] }
    }
}

// One of these events may undo the other: they're order-sensitive, equally important and on one
// object.
pub spec fn may_undo_at(a: Size, b: Size, events: [Event], actions: Map<Text, Action>) -> Bool {
  is_sensitive_at(a, events, actions)
    and is_sensitive_at(b, events, actions)
    and events[a].object == events[b].object
    and importance_at(a, events, actions) == importance_at(b, events, actions)
}

// Wherever one event may undo another, all those of `earlier` happened before those of `later`.
pub spec fn happened_before(
  earlier: [Size],
  later: [Size],
  events: [Event],
  actions: Map<Text, Action>,
) -> Bool {
  every a in earlier {
    every b in later {
      if may_undo_at(a, b, events, actions) { a < b }
    }
  }
}

// An object's changes are told as they happened, and only the oldest of them are left to the
// closing count. So the last one that a reader is told is the one that stands.
pub spec fn keeps_time_order(
  summary: Summary,
  events: [Event],
  actions: Map<Text, Action>,
) -> Bool {
  every index, sentence in summary.sentences {
    happened_before(counted_in(summary), sentence.events, events, actions)
      and every before in 0..index {
        happened_before(summary.sentences[before].events, sentence.events, events, actions)
      }
  }
}

// The same goes for the clauses of one sentence.
pub spec fn keeps_time_order_within(
  sentence: Sentence,
  events: [Event],
  actions: Map<Text, Action>,
) -> Bool {
  clauses = clauses_of(sentence)
  every j in 0..clauses.size {
    every i in 0..j {
      happened_before(clauses[i].events, clauses[j].events, events, actions)
    }
  }
}
