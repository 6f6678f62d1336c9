// Examples of people taking turns at order-sensitive actions.

import activity { Action, Event, Options, Summary }
import ../helpers { events_of, verb }

const actions: Map<Text, Action> = Map.of_pairs([
  ("edit", Action { verb: verb("edited") }),
  ("approve", Action { verb: verb("approved"), is_order_sensitive: true }),
  ("claim", Action { verb: verb("claimed"), is_order_sensitive: true }),
  ("close", Action { verb: verb("closed"), is_order_sensitive: true }),
  ("reopen", Action { verb: verb("reopened"), is_order_sensitive: true }),
])

fn summary_of(history: Str, options: Options = Options {}) -> Summary {
  activity.summarize(events_of(history), actions, options)
}

fn told(history: Str, options: Options = Options {}) -> Text {
  summary_of(history, options).paragraph()
}

test "taking something back starts a new clause" {
  summary = summary_of("Ana claim A, Ben claim A, Ana claim A")
  expect summary.paragraph() == "Ana and Ben claimed A. Ana claimed A."
  expect summary.sentences.map(sentence => sentence.events) == [[0, 1], [2]]
}

test "a repeat is merged if nobody came between, or if its order doesn't matter" {
  expect told("Ana claim A, Ana claim A, Ben claim A") == "Ana and Ben claimed A."
  expect told("Ana claim A, Ben claim A, Ben claim A") == "Ana and Ben claimed A."
  expect told("Ana claim A, Ben claim B, Ana claim A") == "Ana claimed A. Ben claimed B."
  expect told("Ana edit A, Ben edit A, Ana edit A") == "Ana and Ben edited A."
}

test "the reader is named first, even if they acted last" {
  expect told("Ana claim A, Ben claim A", Options { reader: "Ben" }) == "You and Ana claimed A."
}

test "joining never gives one action twice in a row" {
  options = Options { max_clauses: 3 }
  twice = "Ana claim A, Ben claim A, Ana claim A, Ben claim A"
  summary = summary_of(twice, options)
  expect summary.paragraph() == "Ana and Ben claimed A. Ana and Ben claimed A."
  expect summary.sentences.map(sentence => sentence.events) == [[0, 1], [2, 3]]
  expect told("{twice}, Ana close A, Ben close A", options)
    == "Ana and Ben claimed A. Ana and Ben claimed and closed A."
  expect told("Ana close A, Ana reopen A, Ana close A", options)
    == "Ana closed, reopened and closed A."
}
