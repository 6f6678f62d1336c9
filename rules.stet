// States what makes a summary honest. `summarize` is proved to keep these rules.

import ./activity { Action, Clause, Event, Sentence, Summary }
import ./groups { is_sensitive_at }

pub spec fn clauses_of(sentence: Sentence) -> [Clause] {
  if sentence.joined.size > 0 { return sentence.joined }
  [Clause { action: sentence.action, objects: sentence.objects, events: sentence.events }]
}

pub spec fn have_same_ids(a: [Text], b: [Text]) -> Bool {
  (every id in a { b.has(id) }) and every id in b { a.has(id) }
}

// Every combination that the sentence implies is a real event, and one that comes with it.
pub spec fn is_true(sentence: Sentence, events: [Event]) -> Bool {
  every actor in sentence.actors {
    every object in sentence.objects {
      any position in sentence.events {
        0 <= position < events.size
          and events[position].actor == actor
          and events[position].action == sentence.action
          and events[position].object == object
      }
    }
  }
}

// The sentence has events, and implies each of them.
pub spec fn describes_its_events(sentence: Sentence, events: [Event]) -> Bool {
  sentence.events.size > 0 and every position in sentence.events {
    0 <= position < events.size
      and sentence.actors.has(events[position].actor)
      and sentence.action == events[position].action
      and sentence.objects.has(events[position].object)
  }
}

// Whatever happens to the sentence's objects between two of its events is also one of its events.
pub spec fn is_uninterrupted(sentence: Sentence, events: [Event]) -> Bool {
  every earlier in sentence.events {
    every later in sentence.events {
      every position, event in events {
        if earlier < position < later and sentence.objects.has(event.object) {
          sentence.events.has(position)
        }
      }
    }
  }
}

// The three rules above, of which the last only applies to an order-sensitive action.
pub spec fn is_faithful(sentence: Sentence, events: [Event], actions: Map<Text, Action>) -> Bool {
  action = actions.get(sentence.action) else return false
  is_true(sentence, events)
    and describes_its_events(sentence, events)
    and (not action.is_order_sensitive or is_uninterrupted(sentence, events))
}

// The sentences and the closing count have each event exactly once, and nothing else.
pub spec fn covers_each_once(summary: Summary, event_count: Int) -> Bool {
  is_permutation(
    summary.sentences.flat_map(sentence => sentence.events) + counted_in(summary),
    range_list(0, event_count),
  )
}

spec fn importance_at(position: Size, events: [Event], actions: Map<Text, Action>) -> Int {
  event = events.get(position) else return 0
  actions.get(event.action)?.importance else 0
}

// No event in the closing count is more important than one that's told.
pub spec fn counts_least_important(
  summary: Summary,
  events: [Event],
  actions: Map<Text, Action>,
) -> Bool {
  every sentence in summary.sentences {
    every told in sentence.events {
      every counted in counted_in(summary) {
        importance_at(told, events, actions) >= importance_at(counted, events, actions)
      }
    }
  }
}

// One of these events may undo the other: they're order-sensitive, equally important and on one
// object.
pub spec fn may_undo(a: Size, b: Size, events: [Event], actions: Map<Text, Action>) -> Bool {
  is_sensitive_at(a, events, actions)
    and is_sensitive_at(b, events, actions)
    and events[a].object == events[b].object
    and importance_at(a, events, actions) == importance_at(b, events, actions)
}

// Wherever one event may undo another, all those of `earlier` happened before those of `later`.
pub spec fn happened_before(
  earlier: [Size],
  later: [Size],
  events: [Event],
  actions: Map<Text, Action>,
) -> Bool {
  every a in earlier {
    every b in later {
      if may_undo(a, b, events, actions) { a < b }
    }
  }
}

// An object's changes are told as they happened, and only the oldest of them are left to the
// closing count. So the last one that a reader is told is the one that stands.
pub spec fn keeps_time_order(
  summary: Summary,
  events: [Event],
  actions: Map<Text, Action>,
) -> Bool {
  every index, sentence in summary.sentences {
    happened_before(counted_in(summary), sentence.events, events, actions)
      and every before in 0..index {
        happened_before(summary.sentences[before].events, sentence.events, events, actions)
      }
  }
}

pub spec fn counted_in(summary: Summary) -> [Size] {
  if summary.closing_count is some(count) { count.events[..] } else { [] }
}
