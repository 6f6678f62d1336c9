// The proofs are only as good as the rules, so these try the rules on summaries made by hand.

import activity { Clause, ClosingCount, Sentence, Summary }
import ../helpers { events_of, sample_actions }
import ../rules/honesty { covers_each_once, is_faithful, varies_its_actions }
import ../rules/order { keeps_time_order, keeps_time_order_within }
import ../rules/room { counts_least_important, has_all_it_needs }

// Takes a sentence such as "Ana+Ben edit plan".
fn sentence(words: Str, take events: List<Size>) -> Sentence {
  told = events_of(words)[0]
  Sentence {
    text: words,
    actors: told.actor.split('+').map(id => copy id),
    action: told.action,
    objects: told.object.split('+').map(id => copy id),
    events,
  }
}

fn summary_of(sentences: [Sentence], counted: [Size]) -> Summary {
  Summary { sentences, closing_count: ClosingCount { text: "", events: counted } }
}

spec fn accepts(history: Str, sentences: [Sentence], counted: [Size]) -> Bool {
  summary = summary_of(sentences, counted)
  events = events_of(history)
  covers_each_once(summary, events.size)
    and every sentence in sentences { is_faithful(sentence, events, sample_actions()) }
}

test "an implied combination has to have happened" {
  claim accepts("Ana edit a, Ben edit a", [sentence("Ana+Ben edit a", [0, 1])], [])
  claim not accepts("Ana edit a, Ben edit b", [sentence("Ana+Ben edit a+b", [0, 1])], [])
}

test "a sentence has to describe its events" {
  history = "Ana edit a, {each("Ben edit a", "Ana like a", "Ana edit b")}"
  claim not accepts(history, [sentence("Ana edit a", [0, 1])], [])
}

test "an event can't be lost, repeated or made up" {
  history = "Ana edit a, Ben like b"
  claim accepts(history, [sentence("Ana edit a", [0])], [1])
  claim not accepts(history, [sentence("Ana edit a", [0])], [])
  claim not accepts(history, [sentence("Ana edit a", [0])], [0, 1])
  claim not accepts(history, [sentence("Ana edit a", [0])], [2])
}

test "only an order-sensitive sentence minds an event in between" {
  claim accepts("Ana edit a, Cy like a, Ana edit a", [sentence("Ana edit a", [0, 2])], [1])
  claim accepts("Ana close a, Cy like b, Ana close a", [sentence("Ana close a", [0, 2])], [1])
  claim not accepts("Ana close a, Cy like a, Ana close a", [sentence("Ana close a", [0, 2])], [1])
}

test "only an order-sensitive sentence minds a repeat that takes something back" {
  closed = sentence("Ana+Ben close a", [0, 1, 2])
  claim accepts("Ana edit a, Ben edit a, Ana edit a", [sentence("Ana+Ben edit a", [0, 1, 2])], [])
  claim accepts("Ana close a, Ana close a, Ben close a", [closed], [])
  claim not accepts("Ana close a, Ben close a, Ana close a", [closed], [])
}

test "a more important event can't be left to the closing count" {
  events = events_of("Ana edit a, Ben mention Cy")
  actions = sample_actions()
  claim counts_least_important(
    summary_of([sentence("Ben mention Cy", [1])], [0]),
    events,
    actions,
    none,
  )
  claim not counts_least_important(
    summary_of([sentence("Ana edit a", [0])], [1]),
    events,
    actions,
    none,
  )
}

test "only the skipped actor's more important event may be counted" {
  events = events_of("Ana edit a, Ben mention Cy")
  summary = summary_of([sentence("Ana edit a", [0])], [1])
  claim counts_least_important(summary, events, sample_actions(), "Ben")
  claim not counts_least_important(summary, events, sample_actions(), "Ana")
  claim not counts_least_important(summary, events, sample_actions(), "Cy")
}

test "a more important change may be counted too, if the skipped actor made one" {
  var actions = sample_actions()
  for id in ["close", "reopen"] { actions[id].importance = 1 }
  summary = summary_of([sentence("Ana edit a", [0])], [1, 2])
  claim counts_least_important(
    summary,
    events_of("Ana edit a, Ben close b, Di reopen b"),
    actions,
    "Di",
  )
  history = "Ana edit a, {each("Ben close b, Di edit b", "Ben mention b, Di reopen b")}"
  claim not counts_least_important(summary, events_of(history), actions, "Di")
}

test "a change can't be told after, or in place of, one that undid it" {
  events = events_of("Ana close a, Ben reopen a")
  actions = sample_actions()
  closed = sentence("Ana close a", [0])
  reopened = sentence("Ben reopen a", [1])
  claim keeps_time_order(summary_of([closed, reopened], []), events, actions)
  claim keeps_time_order(summary_of([reopened], [0]), events, actions)
  claim not keeps_time_order(summary_of([reopened, closed], []), events, actions)
  claim not keeps_time_order(summary_of([closed], [1]), events, actions)
}

// Tells the clauses of these sentences in one, which has the first one's actors.
fn joined(singles: [Sentence], take events: List<Size>) -> Sentence {
  clauses = singles.map(single => Clause {
    action: single.action,
    objects: single.objects,
    events: single.events,
  })

  Sentence { ..singles[0], events, joined: clauses }
}

test "every clause of a sentence has to be true of its actors" {
  both = joined([sentence("Ana edit a", [0]), sentence("Ana like b", [1])], [0, 1])
  claim accepts("Ana edit a, Ana like b", [both], [])
  claim not accepts("Ana edit a, Ben like b", [both], [])
  claim not accepts("Ana edit a, Ana like a", [both], [])
}

test "a sentence's events have to be its clauses'" {
  history = "Ana edit a, Ana like b"
  singles = [sentence("Ana edit a", [0]), sentence("Ana like b", [1])]
  claim not accepts(history, [joined(singles, [0])], [1])
}

test "clauses of another importance, or only one of which is order-sensitive, can't be joined" {
  second = "Ana {each("mention", "close")} a"
  both = joined([sentence("Ana edit a", [0]), sentence(second, [1])], [0, 1])
  claim not accepts("Ana edit a, {second}", [both], [])
}

test "order-sensitive clauses can't be joined across an event, or on other objects" {
  closed = sentence("Ana close a", [0])
  both = joined([closed, sentence("Ana reopen a", [2])], [0, 2])
  claim accepts("Ana close a, Cy like b, Ana reopen a", [both], [1])
  claim not accepts("Ana close a, Cy like a, Ana reopen a", [both], [1])
  apart = joined([closed, sentence("Ana reopen b", [1])], [0, 1])
  claim not accepts("Ana close a, Ana reopen b", [apart], [])
}

test "a change can't be told after one that undid it, within a sentence" {
  events = events_of("Ana close a, Ana reopen a")
  closed = sentence("Ana close a", [0])
  reopened = sentence("Ana reopen a", [1])
  claim keeps_time_order_within(joined([closed, reopened], [0, 1]), events, sample_actions())
  claim not keeps_time_order_within(joined([reopened, closed], [0, 1]), events, sample_actions())
}

test "a sentence can give a change twice, but not twice in a row" {
  closed = sentence("Ana close a", [0])
  reopened = sentence("Ana reopen a", [1])
  again = sentence("Ana close a", [2])
  claim varies_its_actions(joined([closed, reopened, again], [0, 1, 2]), sample_actions())
  claim not varies_its_actions(joined([closed, again], [0, 2]), sample_actions())
}

test "a change needs the one that undid it, and nothing else" {
  closed = sentence("Ben close a", [0])
  reopened = sentence("Di reopen a", [1])
  edited = sentence("Cy edit z", [2])
  history: List<Sentence> = [copy closed, copy reopened, copy edited]
  claim not has_all_it_needs([closed, edited], history, sample_actions())
  claim has_all_it_needs([reopened], history, sample_actions())
  claim has_all_it_needs([closed, reopened], history, sample_actions())
}
