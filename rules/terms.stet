// The small terms that the rules share. One whose name ends in `_at` is about the event at a
// position.

import ../activity { Action, Clause, Event, Sentence, Summary }

pub spec fn clauses_of(sentence: Sentence) -> [Clause] {
  if sentence.joined.size > 0 { return sentence.joined }
  [Clause { action: sentence.action, objects: sentence.objects, events: sentence.events }]
}

pub spec fn counted_in(summary: Summary) -> [Size] {
  if summary.closing_count is some(count) { count.events[..] } else { [] }
}

pub spec fn have_same_ids(a: [Text], b: [Text]) -> Bool {
  (every id in a { b.has(id) }) and every id in b { a.has(id) }
}

pub spec fn is_ascending(positions: [Size]) -> Bool {
  every i in 0..positions.size {
    every j in i..positions.size { positions[i] <= positions[j] }
  }
}

pub spec fn importance_at(position: Size, events: [Event], actions: Map<Text, Action>) -> Int {
  event = events.get(position) else return 0
  actions.get(event.action)?.importance else 0
}

pub spec fn is_sensitive_at(position: Size, events: [Event], actions: Map<Text, Action>) -> Bool {
  position < events.size
    and actions.get(events[position].action) is some(action)
    and action.is_order_sensitive
}

pub spec fn importance(sentence: Sentence, actions: Map<Text, Action>) -> Int {
  actions.get(sentence.action)?.importance else 0
}

pub spec fn is_sensitive(sentence: Sentence, actions: Map<Text, Action>) -> Bool {
  actions.get(sentence.action)?.is_order_sensitive else false
}

pub spec fn first_event(sentence: Sentence) -> Int { sentence.events.first() else 0 }

pub spec fn last_event(sentence: Sentence) -> Int { sentence.events.last() else 0 }
