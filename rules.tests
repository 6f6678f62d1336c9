// The proofs are only as good as the rules, so these try the rules on summaries made by hand.

import ./activity { ClosingCount }
import ./helpers { events_of, sample_actions }

// Takes a sentence such as "Ana+Ben edit plan".
fn sentence(words: Str, take events: List<Size>) -> Sentence {
  told = events_of(words)[0]
  Sentence {
    text: words,
    actors: told.actor.split('+').map(id => copy id),
    action: told.action,
    objects: told.object.split('+').map(id => copy id),
    events,
  }
}

spec fn accepts(history: Str, sentences: [Sentence], counted: [Size]) -> Bool {
  summary = Summary { sentences, closing_count: ClosingCount { text: "", events: counted } }
  events = events_of(history)
  covers_each_once(summary, events.size)
    and every sentence in sentences { is_faithful(sentence, events, sample_actions()) }
}

test "an implied combination has to have happened" {
  claim accepts("Ana edit a, Ben edit a", [sentence("Ana+Ben edit a", [0, 1])], [])
  claim not accepts("Ana edit a, Ben edit b", [sentence("Ana+Ben edit a+b", [0, 1])], [])
}

test "a sentence has to describe its events" {
  history = "Ana edit a, {each("Ben edit a", "Ana like a", "Ana edit b")}"
  claim not accepts(history, [sentence("Ana edit a", [0, 1])], [])
}

test "an event can't be lost, repeated or made up" {
  history = "Ana edit a, Ben like b"
  claim accepts(history, [sentence("Ana edit a", [0])], [1])
  claim not accepts(history, [sentence("Ana edit a", [0])], [])
  claim not accepts(history, [sentence("Ana edit a", [0])], [0, 1])
  claim not accepts(history, [sentence("Ana edit a", [0])], [2])
}

test "only an order-sensitive sentence minds an event in between" {
  claim accepts("Ana edit a, Cy like a, Ana edit a", [sentence("Ana edit a", [0, 2])], [1])
  claim accepts("Ana close a, Cy like b, Ana close a", [sentence("Ana close a", [0, 2])], [1])
  claim not accepts("Ana close a, Cy like a, Ana close a", [sentence("Ana close a", [0, 2])], [1])
}
