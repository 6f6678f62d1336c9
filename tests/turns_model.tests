// Judges how people's turns and linked sets are told, by rules 12 and 13 of NOTES.md. It shares no
// code with the package, apart from asking runs.stet what "by object" gives.

import activity { Event, Options, summarize }
import random
import ../helpers { groups_by_object, sample_actions }
import ./model { expect_rules_hold, is_sensitive }
import ./model_helpers { every_event, for_every_history }

fn are_linked(a: Event, b: Event) -> Bool {
  a.object == b.object or (a.actor == b.actor and a.action == b.action)
}

// Returns the positions of each linked set's events, in rising order.
fn linked_sets(events: [Event]) -> List<List<Size>> {
  var sets = List<List<Size>>()
  for position, event in events {
    if not is_sensitive(event.action) { continue }
    touched = sets.filter(set => set.any(other => are_linked(events[other], event)))
    sets.retain(set => not touched.has(set))
    sets.push(touched.flat_map(set => set).sorted() + [position])
  }

  sets
}

// Returns the events of each clause that tells any of the linked ones, given room for all.
fn clauses_for(linked: [Size], events: [Event]) -> List<List<Size>> {
  summary = summarize(events, sample_actions(), Options { max_sentences: events.size })
  summary.sentences
    .map(sentence => sentence.events)
    .filter(clause => clause.any(position => linked.has(position)))
    .sorted()
}

// Rule 13. A new turn starts wherever a linked set's person or action changes.
fn expect_a_clause_a_linked_turn(events: [Event]) {
  for linked in linked_sets(events) {
    own = linked.map(position => events[position])
    if events.count(event => own.any(each => each.object == event.object)) > own.size { continue }
    turns = own.chunks_by(event => (event.actor, event.action)).size
    expect clauses_for(linked, events).size <= turns
  }
}

fn is_document(id: Str) -> Bool { id.starts_with("document") }

fn count_clauses_on_documents(events: [Event]) -> Int {
  summary = summarize(events, sample_actions(), Options { max_sentences: events.size })
  summary.sentences.count(sentence => sentence.objects.any(id => is_document(id)))
}

// Says whether some documents are linked to other things, in a set that's told all by object.
fn are_documents_told_by_object_with_others(events: [Event]) -> Bool {
  by_object = groups_by_object(events)
  linked_sets(events).any(linked => {
    0 < linked.count(position => is_document(events[position].object)) < linked.size
      and clauses_for(linked, events).all(clause => by_object.has(clause))
  })
}

fn expect_all_rules_hold(events: [Event]) {
  expect_rules_hold(events, events.size)
  expect_a_clause_a_linked_turn(events)
}

const team: List<Text> = ["ana", "ben", "cy"]

// Each turn is one person's action on a batch of things. People may have several turns, and a batch
// may have a thing twice.
fn random_turns(people: [Text], thing: Str, edit rng: random.Rng) -> List<List<Event>> {
  things = 2 + rng.below(7)
  has_two_actions = rng.below(2) == 0
  List.filled_by(2 + rng.below(7), _ => {
    actor = people[rng.below(people.size)]
    action = if has_two_actions and rng.below(3) == 0 { "reopen" } else { "close" }
    List.filled_by(1 + rng.below(6), _ => Event {
      actor,
      action,
      object: "{thing}{rng.below(things)}",
    })
  })
}

// Mixes two histories, and keeps the order of each.
fn mixed(a: [Event], b: [Event], edit rng: random.Rng) -> List<Event> {
  var events = copy a
  places = List.filled_by(b.size, _ => rng.below(a.size + 1)).sorted()
  for index, event in b { events.insert(places[index] + index, event) }
  events
}

// Two teams take several rounds of turns, on new things each time. A few stray events may link the
// teams, or edit their things.
fn random_rounds(edit rng: random.Rng) -> List<Event> {
  var events = List<Event>()
  for round in 0..2 + rng.below(4) {
    people: List<Text> = if rng.below(3) == 0 { ["di", "eli"] } else { team }
    more = random_turns(people, "round{round}_", edit rng).flat_map(turn => turn)
    events = if rng.below(3) == 0 { mixed(events, more, edit rng) } else { events + more }
  }

  strays = List.filled_by(rng.below(3), _ => Event {
    actor: "di",
    action: if rng.below(2) == 0 { "close" } else { "edit" },
    object: events[rng.below(events.size)].object,
  })

  mixed(events, strays, edit rng)
}

test "turns take no more clauses than there were turns" (seed: u64) {
  var rng = random.new(seed)
  for _ in 0..10 {
    turns = random_turns(team, "document", edit rng)
    events = turns.flat_map(turn => turn)
    expect_all_rules_hold(events)
    expect count_clauses_on_documents(events) <= turns.size
  }
}

test "turns take no more clauses whatever other people do to other things" (seed: u64) {
  var rng = random.new(seed)
  var meanwhile = random_turns(["di", "eli"], "ticket", edit rng).flat_map(turn => turn)
  if rng.below(2) == 0 { rng.shuffle(edit meanwhile) }
  turns = random_turns(team, "document", edit rng)
  events = mixed(turns.flat_map(turn => turn), meanwhile, edit rng)
  expect_all_rules_hold(events)
  expect count_clauses_on_documents(events) <= turns.size
}

test "turns linked to other things take a clause each at most, or go by object" (seed: u64) {
  var rng = random.new(seed)
  var meanwhile = random_turns(team, "ticket", edit rng).flat_map(turn => turn)
  for index, edit event in meanwhile { event.object = "ticket{index}" }
  turns = random_turns(team, "document", edit rng)
  events = mixed(turns.flat_map(turn => turn), meanwhile, edit rng)
  expect_all_rules_hold(events)
  expect count_clauses_on_documents(events) <= turns.size
    or are_documents_told_by_object_with_others(events)
}

// These batches all overlap, since one that overlaps no other is always told by object.
test "turns linked to edited things take a clause each at most, or go by object" (seed: u64) {
  var rng = random.new(seed)
  var turns = random_turns(team, "document", edit rng)
  for index, edit turn in turns {
    if index < 2 {
      for edit event in turn { event.actor = team[index] }
    }

    turn.insert(rng.below(turn.size + 1), Event { ..turn[0], object: "document0" })
  }

  changes = random_turns(team, "ticket", edit rng).flat_map(turn => turn)
  var meanwhile = changes + changes.map(event => Event { ..event, action: "edit" })
  rng.shuffle(edit meanwhile)
  events = mixed(turns.flat_map(turn => turn), meanwhile, edit rng)
  expect_all_rules_hold(events)
  expect count_clauses_on_documents(events) <= turns.size
    or are_documents_told_by_object_with_others(events)
}

// Rule 13 doesn't limit the clauses here, since something else happens to the documents.
test "summaries stay honest if documents are edited between the turns" (seed: u64) {
  var rng = random.new(seed)
  events = random_turns(team, "document", edit rng).flat_map(turn => {
    turn + [Event { actor: "di", action: "edit", object: "document{rng.below(9)}" }]
  })

  expect_rules_hold(events, events.size)
}

test "a whole linked set takes no more clauses than it has turns" (seed: u64) {
  var rng = random.new(seed)
  events = random_rounds(edit rng)
  expect_all_rules_hold(events)
}

test "no linked set takes more clauses than turns, in any six closings of three things" {
  kinds = every_event(["ana", "ben"], ["close"], ["plan", "budget", "ana"])
  for_every_history(kinds, 6, events => expect_a_clause_a_linked_turn(events))
}

test "a linked set is told the same whatever happens to other objects" (seed: u64) {
  var rng = random.new(seed)
  events = random_rounds(edit rng)
  for linked in linked_sets(events) {
    objects = linked.map(position => events[position].object)
    alone = events.map(event => {
      if objects.has(event.object) {
        event
      } else {
        Event { actor: "di", action: "like", object: "notes" }
      }
    })

    expect clauses_for(linked, events) == clauses_for(linked, alone)
  }
}

// With one action and no repeats, grouping by object makes a clause for each mix of people.
test "a linked set takes a clause for each mix of people, unless it takes fewer" (seed: u64) {
  var rng = random.new(seed)
  events = Set.of(random_rounds(edit rng).map(event => Event { ..event, action: "close" })).keys()
  for linked in linked_sets(events) {
    by_object = linked.group_by(position => {
      events
        .filter(event => event.object == events[position].object)
        .map(event => event.actor)
        .sorted()
    })

    clauses = clauses_for(linked, events)
    expect clauses.size < by_object.size or clauses == by_object.values()
  }
}
