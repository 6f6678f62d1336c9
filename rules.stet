// States what makes a summary honest. `summarize` is proved to keep these rules.

import ./activity { Action, Event, Sentence, Summary }

// Every combination that the sentence implies is a real event, and one that comes with it.
pub spec fn is_true(sentence: Sentence, events: [Event]) -> Bool {
  every actor in sentence.actors {
    every object in sentence.objects {
      any position in sentence.events {
        0 <= position < events.size
          and events[position].actor == actor
          and events[position].action == sentence.action
          and events[position].object == object
      }
    }
  }
}

// The sentence has events, and implies each of them.
pub spec fn describes_its_events(sentence: Sentence, events: [Event]) -> Bool {
  sentence.events.size > 0 and every position in sentence.events {
    0 <= position < events.size
      and sentence.actors.has(events[position].actor)
      and sentence.action == events[position].action
      and sentence.objects.has(events[position].object)
  }
}

// Whatever happens to the sentence's objects between two of its events is also one of its events.
pub spec fn is_uninterrupted(sentence: Sentence, events: [Event]) -> Bool {
  every earlier in sentence.events {
    every later in sentence.events {
      every position, event in events {
        if earlier < position < later and sentence.objects.has(event.object) {
          sentence.events.has(position)
        }
      }
    }
  }
}

// The three rules above, of which the last only applies to an order-sensitive action.
pub spec fn is_faithful(sentence: Sentence, events: [Event], actions: Map<Text, Action>) -> Bool {
  action = actions.get(sentence.action) else return false
  is_true(sentence, events)
    and describes_its_events(sentence, events)
    and (not action.is_order_sensitive or is_uninterrupted(sentence, events))
}

// The sentences and the closing count have each event exactly once, and nothing else.
pub spec fn covers_each_once(summary: Summary, event_count: Int) -> Bool {
  counted = if summary.closing_count is some(count) { count.events[..] } else { [] }
  is_permutation(
    summary.sentences.flat_map(sentence => sentence.events) + counted,
    range_list(0, event_count),
  )
}
