// Examples of people taking turns at order-sensitive actions.

import activity { Event, Options }
import random
import ../helpers { Feed, events_of }

const feed = Feed {}

test "taking something back starts a new clause" {
  summary = feed.summary_of("Ana claim A, Ben claim A, Ana claim A")
  expect summary.paragraph() == "Ana and Ben claimed A. Ana claimed A."
  expect summary.sentences.map(sentence => sentence.events) == [[0, 1], [2]]
}

test "a repeat is merged if nobody came between, or if its order doesn't matter" {
  expect feed.told("Ana claim A, Ana claim A, Ben claim A") == "Ana and Ben claimed A."
  expect feed.told("Ana claim A, Ben claim A, Ben claim A") == "Ana and Ben claimed A."
  expect feed.told("Ana claim A, Ben claim B, Ana claim A") == "Ana claimed A. Ben claimed B."
  expect feed.told("Ana edit A, Ben edit A, Ana edit A") == "Ana and Ben edited A."
}

test "the reader is named first, even if they acted last" {
  expect feed.told("Ana claim A, Ben claim A", Options { reader: "Ben" })
    == "You and Ana claimed A."
}

test "joining never gives one action twice in a row" {
  options = Options { max_clauses: 3 }
  twice = "Ana claim A, Ben claim A, Ana claim A, Ben claim A"
  summary = feed.summary_of(twice, options)
  expect summary.paragraph() == "Ana and Ben claimed A. Ana and Ben claimed A."
  expect summary.sentences.map(sentence => sentence.events) == [[0, 1], [2, 3]]
  expect feed.told("{twice}, Ana close A, Ben close A", options)
    == "Ana and Ben claimed A. Ana and Ben claimed and closed A."
  expect feed.told("Ana close A, Ana reopen A, Ana close A", options)
    == "Ana closed, reopened and closed A."
}

test "an order-sensitive edit shows whether it came before or after an approval" {
  var strict = feed.actions
  strict["edit"].is_order_sensitive = true
  expect activity.summarize(events_of("Ana edit A, Ben approve A"), strict).paragraph()
    == "Ana edited A. Ben approved A."
  expect activity.summarize(events_of("Ben approve A, Ana edit A"), strict).paragraph()
    == "Ben approved A. Ana edited A."
}

// Takes turns such as "Ana approve AB, Ben approve AC", where each letter is an object.
fn in_turns(turns: Str) -> List<Event> {
  events_of(turns)
    .flat_map(turn => turn.object.char_list().map(letter => Event { ..turn, object: "{letter}" }))
}

fn told_in_full(events: [Event]) -> Text {
  activity.summarize(events, feed.actions, Options { max_names: 4 }).paragraph()
}

const batches = "Ana approve ABCD, Ben approve ABEF, Cy approve ACEG"

const by_person =
  "Ana approved A, B, C and D. Ben approved A, B, E and F. Cy approved A, C, E and G."

test "overlapping batches are told by person" {
  expect told_in_full(in_turns(batches)) == by_person
}

test "what happens meanwhile to another object doesn't break the batches up" {
  events = in_turns(batches).flat_map(event => [event] + events_of("Eli edit Z"))
  expect told_in_full(events) == "{by_person} Eli edited Z."
}

test "edits to an object that one of the people approved too don't break the batches up" {
  events = events_of("Ana approve Z")
    + in_turns(batches).flat_map(event => [event] + events_of("Eli edit Z"))
  expect told_in_full(events) == "Ana approved Z. {by_person} Eli edited Z."
}

test "other objects are still told together where that takes fewer clauses" {
  grid = "Ana approve X, Ben approve XY, Cy approve Y, Ana approve Y, Cy approve X"
  expect told_in_full(in_turns("{batches}, {grid}"))
    == "{by_person} Ana, Ben and Cy approved X and Y."
}

test "an edit to a batch's objects ends the turn" {
  expect told_in_full(in_turns("Ana approve AB, Eli edit AB, Ana approve CD, Ben approve CE"))
    == "Ana approved A and B. Ana approved C and D. Ben approved C and E. Eli edited A and B."
}

test "somebody's two turns on an object are told apart to keep to a clause a turn" {
  expect told_in_full(in_turns("Ana close AB, Ben reopen B, Ana close AB"))
    == "Ana closed A and B. Ben reopened B. Ana closed A and B."
}

test "eight people's batches take at most eight sentences" {
  var rng = random.new(1), events = List<Event>()
  for person in 0..8 {
    var documents = List.filled_by(1000, n => "document {n}")
    rng.shuffle(edit documents)
    events.append(documents[..500].map(object => Event {
      actor: "user {person}",
      action: "approve",
      object,
    }))
  }

  summary = activity.summarize(events, feed.actions, Options { max_sentences: events.size })
  expect summary.sentences.size <= 8 and summary.closing_count is none
}

test "equal batches are still one clause" {
  expect told_in_full(in_turns("Ana approve AB, Ben approve AB")) == "Ana and Ben approved A and B."
  expect told_in_full(in_turns("{batches}, Di approve GECA"))
    == by_person.replace("Cy", "Cy and Di")
}

// Takes each request's reviewers, as in "Ben, Ana Ben". The requests are P1, P2 and so on.
fn queue(reviewers: Str) -> List<Event> {
  var events = List<Event>()
  for index, names in reviewers.split(',').list() {
    for actor in names.words() {
      events.push(Event { actor, action: "approve", object: "P{index + 1}" })
    }
  }

  events
}

test "a queue of reviews is told by object" {
  events =
    queue("Ben, Ana Ben, Ana, Ana Ben, Ben, Ana, Ana Ben, Ben, Ana, Ana Ben, Ben, Ana, Ana Ben")
  expect activity.summarize(events, feed.actions).paragraph()
    == "Ben approved P1, P5 and 2 others. Ana and Ben approved P2, P4 and 3 others. "
      + "Ana approved P3, P6 and 2 others."
}

test "three reviewers' queue takes at most six sentences, in any order" (seed: u64) {
  var rng = random.new(seed)
  reviewers = List.filled_by(100, _ => {
    var names = ["Ana", "Ben", "Cy"]
    rng.shuffle(edit names)
    names[..1 + rng.below(2)].join(" ")
  })

  var events = queue(reviewers.join(", "))
  if each(false, true) { rng.shuffle(edit events) }
  summary = activity.summarize(events, feed.actions, Options { max_sentences: events.size })
  expect summary.sentences.size <= 6
}

fn rounds(count: Size) -> List<Event> {
  var events = List<Event>()
  for n in 1..=count {
    events.append(
      events_of("Ana approve A{n}, Ana approve B{n}, Ben approve B{n}, Ben approve C{n}")
    )
  }

  events
}

const ten_rounds = "Ana approved A1, A2 and 8 others. Ana and Ben approved B1, B2 and 8 others. "
  + "Ben approved C1, C2 and 8 others."

test "one round of overlapping turns is told by turn, and more are told by object" {
  expect told_in_full(rounds(1)) == "Ana approved A1 and B1. Ben approved B1 and C1."
  expect told_in_full(rounds(2))
    == "Ana approved A1 and A2. Ana and Ben approved B1 and B2. Ben approved C1 and C2."
  expect activity.summarize(rounds(10), feed.actions).paragraph() == ten_rounds
}

test "a tie is told by object" {
  expect told_in_full(in_turns("Ana approve AB, Ben approve BC, Ana approve D, Ben approve D"))
    == "Ana approved A. Ana and Ben approved B and D. Ben approved C."
}

test "each linked set is judged by itself" {
  events = rounds(10) + in_turns("Cy approve DEFG, Di approve DEHI, Eli approve DFHJ")
  expect activity.summarize(events, feed.actions, Options { max_sentences: 6 }).paragraph()
    == "{ten_rounds} Cy approved D, E and 2 others. Di approved D, E and 2 others. "
      + "Eli approved D, F and 2 others."
}

const round = "Ana approve A, Ana approve B, Ben approve B, Ben approve C"

test "a turn can be joined with the same person's next one" {
  history = "{round}, Ben merge B, Ben merge C"
  expect feed.told(history) == "Ana approved A and B. Ben approved B and C. Ben merged B and C."
  expect feed.told(history, Options { max_clauses: 3 })
    == "Ana approved A and B. Ben approved and merged B and C."
}

test "the reader's turn is skipped if it came first" {
  options = Options { reader: "Ana", skip_own_sentences: true }
  expect feed.told(round, options) == "Ben approved B and C. And 2 more updates."
  expect feed.counted(round, options) == [0, 1]
}

test "the reader's turn is told with the turn that it follows, or neither is" {
  options = Options { reader: "Ben", skip_own_sentences: true }
  expect feed.told(round, options) == "Ana approved A and B. You approved B and C."
  expect feed.told(round, Options { ..options, max_sentences: 1 }) == "4 updates."
}

test "the earliest turn is the first to be left out" {
  summary = activity.summarize(in_turns(batches), feed.actions, Options { max_sentences: 2 })
  expect summary.paragraph()
    == "Ben approved A, B and 2 others. Cy approved A, C and 2 others. And 4 more updates."
  expect summary.closing_count?.events == [0, 1, 2, 3]
}
