// Judges summaries by the rules in NOTES.md, in the plainest way. It shares no code with the
// package, apart from asking runs.stet what "by object" gives.

import activity { Event, Options, Sentence, Summary, Wording, summarize }
import random
import ../helpers { groups_by_object, sample_actions }
import ./model_helpers { best_last, every_event, for_every_history, rank }

// With few of each, generated events often overlap. Ana is both an actor and an object.
type Who = ana | ben | cy | di
type Did = edit_it | like | finish | mention | close | reopen
type What = plan | budget | ana | notes

fn event_for(who: Who, did: Did, what: What) -> Event {
  Event { actor: who.name, action: did.name.trim_suffix("_it"), object: what.name }
}

fn is_sensitive(action: Str) -> Bool { action == "close" or action == "reopen" }

fn importance(action: Str) -> Int {
  if action == "mention" { 1 } else { 0 }
}

// Says whether one sentence could honestly tell just these events.
fn can_be_one_sentence(events: [Event], positions: [Size]) -> Bool {
  own = positions.map(position => events[position])
  for a in own {
    for b in own {
      if not own.has(Event { actor: a.actor, action: own[0].action, object: b.object }) {
        return false
      }

      if a.action != b.action { return false }
    }
  }

  if not is_sensitive(own[0].action) { return true }
  for position, event in events {
    is_between = positions.any(p => p < position) and positions.any(p => p > position)
    is_on_same_object = own.any(each => each.object == event.object)
    if is_between and is_on_same_object and not positions.has(position) { return false }
    rivals =
      positions.filter(p => events[p].object == event.object and events[p].actor != event.actor)
    if rivals.any(a => rivals.any(b => a < position < b and events[a] == events[b])) {
      return false
    }
  }

  true
}

// Splits "a, b and c" into its parts.
fn parts_of(list: Str) -> List<Text> {
  (start, last) = list.cut_text(" and ")
  var parts = start.split_text(", ").map(part => copy part)
  if last is some(part) { parts.push(part) } else { expect parts.size == 1 }
  parts
}

// Reads a list such as "you, ana and 2 others" as a person would, and compares it with the ids.
fn expect_list_matches(list: Str, ids: [Text], pronoun: Str, others: Str, options: Options) {
  var parts = parts_of(list), unread = copy ids
  expect parts.size == min(ids.size, options.max_names)
  if ids.find_where(id => options.reader == id) is some(index) {
    expect parts.remove(0) == pronoun
    unread.remove(index)
  }

  for part in parts {
    (number, noun) = part.cut(' ')
    if number.to_int() is some(count) {
      expect count == unread.size and count >= 2 and noun == others
      unread.clear()
    } else {
      id = unread.remove(0)
      expect part == if options.names is some(names) { names[id] } else { id }
    }
  }

  expect unread.is_empty()
}

fn expect_text_matches(sentence: Sentence, options: Options) {
  action = sample_actions()[sentence.action]
  is_by_reader = sentence.actors.all(actor => options.reader == actor)
  is_singular = sentence.actors.size == 1 and not is_by_reader
  verb = if is_singular { action.verb.singular } else { action.verb.plural }
  ending = if sentence.action == "finish" { " as done." } else { "." }
  (who, rest) = sentence.text.cut_text(" {verb} ")
  what = (rest else panic("no verb")).strip_suffix(ending) else panic("no ending")
  pronoun = if is_by_reader { "yourself" } else { "you" }
  expect_list_matches(who, sentence.actors, "You", "others", options)
  expect_list_matches(what, sentence.objects, pronoun, action.other_objects, options)
}

fn expect_honest(events: [Event], sentence: Sentence) {
  expect can_be_one_sentence(events, sentence.events) and sentence.events.is_sorted()
  var actors = List<Text>(), objects = List<Text>()
  for position in sentence.events {
    expect events[position].action == sentence.action
    actors.push_unique(events[position].actor)
    objects.push_unique(events[position].object)
  }

  expect sentence.actors == actors and sentence.objects == objects
}

fn expect_covered_once(events: [Event], summary: Summary, options: Options) {
  var covered = summary.sentences.flat_map(sentence => sentence.events)
  if summary.closing_count is some(count) {
    size = count.events.size
    noun = if size == 1 { options.event_noun.singular } else { options.event_noun.plural }
    expect size > 0 and count.events.is_sorted()
    expect count.text.replace(",", "")
      == if summary.sentences.is_empty() { "{size} {noun}." } else { "And {size} more {noun}." }
    covered.extend(count.events)
  }

  expect covered.sorted() == List.filled_by(events.size, position => position)
}

// A limit only takes sentences away: those of the lowest rank, and among those, the ones
// whose news ends earliest.
fn expect_best_are_kept(events: [Event], summary: Summary, options: Options) {
  all = summarize(events, sample_actions(), Options {
    ..options,
    max_sentences: events.size,
  }).sentences

  best = best_last(all, events)
  expect summary.sentences
    == all.filter(sentence => best.last_items(options.max_sentences).has(sentence))
}

fn expect_good_pair(events: [Event], earlier: Sentence, later: Sentence) {
  expect importance(earlier.action) >= importance(later.action)
  expect rank(earlier, events) >= rank(later, events)
  expect rank(earlier, events) != rank(later, events) or earlier.events[0] < later.events[0]
  expect not can_be_one_sentence(events, earlier.events + later.events)
  if not (is_sensitive(earlier.action) and is_sensitive(later.action)) { return }
  for a in earlier.events {
    for b in later.events { expect events[a].object != events[b].object or a < b }
  }
}

fn expect_fair_to_leave_out(events: [Event], sentence: Sentence, left_out: Size) {
  event = events[left_out]
  expect importance(sentence.action) >= importance(event.action)
  if is_sensitive(sentence.action) and is_sensitive(event.action) {
    expect sentence.events.all(told => events[told].object != event.object or told > left_out)
  }
}

fn expect_rules_hold(events: [Event], max_sentences: Size) {
  expect_rules_hold_with(events, Options { reader: "ana", max_sentences, max_names: 9 })
}

fn expect_rules_hold_with(events: [Event], options: Options) {
  summary = summarize(events, sample_actions(), options)
  expect_covered_once(events, summary, options)
  expect summary.sentences.size <= options.max_sentences
  expect summary.closing_count is none or summary.sentences.size == options.max_sentences
  if summary.closing_count is not none { expect_best_are_kept(events, summary, options) }
  for index, sentence in summary.sentences {
    expect_honest(events, sentence)
    expect_text_matches(sentence, options)
    for later in summary.sentences[index + 1..] { expect_good_pair(events, sentence, later) }
    if summary.closing_count is some(count) {
      for position in count.events { expect_fair_to_leave_out(events, sentence, position) }
    }
  }
}

test "the rules hold for any events and any limit" (steps: List<(Who, Did, What)>, limit: Size) {
  events = steps.map(((who, did, what)) => event_for(who, did, what))
  expect_rules_hold(events, limit)
  expect_rules_hold(events, events.size)
}

// Ana and Di have the same name, and Cy's name is Ben's id.
fn display_names() -> Map<Text, Text> {
  Map.of_pairs([
    ("ana", "Ana B."),
    ("ben", "Benoît"),
    ("cy", "ben"),
    ("di", "Ana B."),
    ("plan", "the plan"),
    ("budget", "the budget"),
    ("notes", "your notes"),
  ])
}

type FewSentences = Int where 0 <= it <= 12
type FewNames = Int where 2 <= it <= 4
type Style { reader: Who?, has_names: Bool, max_sentences: FewSentences, max_names: FewNames }

test "the rules hold for any reader, names and limits" (
  steps: List<(Who, Did, What)>,
  style: Style,
) {
  options = Options {
    reader: style.reader.map(who => copy who.name),
    names: if style.has_names { display_names() } else { none },
    max_sentences: style.max_sentences,
    max_names: style.max_names,
    event_noun: Wording { singular: "reply", plural: "replies" },
  }

  expect_rules_hold_with(steps.map(((who, did, what)) => event_for(who, did, what)), options)
}

// The same people are the actors and the objects, so the reader may be in both lists, one or
// neither.
test "lists of every length are told right, wherever the reader is in them" {
  people = List.filled_by(7, n => "user{n}")
  names = Map.of(people, id => (id, id.upper_ascii()))
  for actors in 1..=6 {
    for objects in 1..=6 {
      events = people[..actors].flat_map(actor => {
        people[..objects].map(object => Event { actor, action: "edit", object })
      })

      for reader in people {
        for max_names in 2..=5 {
          expect_rules_hold_with(events, Options { reader, names, max_names })
        }
      }
    }
  }
}

test "the rules hold when nearly everything is order-sensitive" (steps: List<(Bool, u8, What)>) {
  events = steps.map(((is_ana, roll, what)) => {
    event_for(if is_ana { :ana } else { :ben }, if roll % 5 == 4 { :reopen } else { :close }, what)
  })

  expect_rules_hold(events, events.size)
}

// Runs start, end and are cut off in every order, with several groups open at once.
test "the rules hold when one person closes many things, some of them repeatedly" {
  var rng = random.new(1)
  for _ in 0..2000 {
    things = 2 + rng.below(9)
    events = List.filled_by(3 * things, _ => Event {
      actor: "ben",
      action: if rng.below(3) == 0 { "like" } else { "close" },
      object: "thing{rng.below(things)}",
    })

    expect_rules_hold(events, events.size)
  }
}

test "on one object, a new clause starts just where somebody takes it back" {
  for_every_history(every_event(["ana", "ben", "cy"], ["close"], ["plan"]), 6, events => {
    var clauses = List<List<Size>>()
    for position in 0..events.size {
      if edit clauses.last() is some(clause) and can_be_one_sentence(events, clause + [position]) {
        clause.push(position)
      } else {
        clauses.push([position])
      }
    }

    expect summarize(events, sample_actions()).sentences.map(sentence => sentence.events) == clauses
  })
}

test "the rules hold for every way that three people can edit four things" {
  for pattern in 0..1 << 12 {
    var events = List<Event>()
    for cell in 0..12 {
      if ((pattern >> cell) & 1) == 1 {
        events.push(event_for(Who.all[cell / 4], :edit_it, What.all[cell % 4]))
      }
    }

    expect_rules_hold(events, 12)
  }
}

test "the rules hold for every history of four events among two people and two things" {
  kinds = every_event(["ana", "ben"], ["like", "close", "reopen"], ["plan", "budget"])
  for_every_history(kinds, 4, events => expect_rules_hold(events, 4))
}

// Each turn is one person's action on a batch of things. People may have several turns, and a batch
// may have a thing twice.
fn random_turns(people: [Text], thing: Str, edit rng: random.Rng) -> List<List<Event>> {
  things = 2 + rng.below(7)
  has_two_actions = rng.below(2) == 0
  List.filled_by(2 + rng.below(7), _ => {
    actor = people[rng.below(people.size)]
    action = if has_two_actions and rng.below(3) == 0 { "reopen" } else { "close" }
    List.filled_by(1 + rng.below(6), _ => Event {
      actor,
      action,
      object: "{thing}{rng.below(things)}",
    })
  })
}

// Mixes two histories, and keeps the order of each.
fn mixed(a: [Event], b: [Event], edit rng: random.Rng) -> List<Event> {
  var events = copy a
  places = List.filled_by(b.size, _ => rng.below(a.size + 1)).sorted()
  for index, event in b { events.insert(places[index] + index, event) }
  events
}

// The turns are taken on documents, and whatever happens meanwhile is to something else. They only
// take more clauses if they're linked to that, and the whole linked set is told by object.
fn expect_a_clause_a_turn(turns: [List<Event>], meanwhile: [Event], edit rng: random.Rng) {
  events = mixed(turns.flat_map(turn => turn), meanwhile, edit rng)
  expect_rules_hold(events, events.size)
  expect_a_clause_a_linked_turn(events)
  summary = summarize(events, sample_actions(), Options { max_sentences: events.size })
  count = summary.sentences.count(each => each.objects.any(id => id.starts_with("document")))
  if count <= turns.size { return }

  by_object = groups_by_object(events)
  expect linked_sets(events).any(linked => {
    0 < linked.count(position => events[position].object.starts_with("document")) < linked.size
      and clauses_for(linked, events).all(clause => by_object.has(clause))
  })
}

const team: List<Text> = ["ana", "ben", "cy"]

test "turns take no more clauses than there were turns" (seed: u64) {
  var rng = random.new(seed)
  for _ in 0..10 {
    expect_a_clause_a_turn(random_turns(team, "document", edit rng), [], edit rng)
  }
}

test "that holds whatever other people do to other things, in turns or not" (seed: u64) {
  var rng = random.new(seed)
  var meanwhile = random_turns(["di", "eli"], "ticket", edit rng).flat_map(turn => turn)
  if rng.below(2) == 0 { rng.shuffle(edit meanwhile) }
  expect_a_clause_a_turn(random_turns(team, "document", edit rng), meanwhile, edit rng)
}

test "it holds, or all goes by object, if the same people do the same to other things" (seed: u64) {
  var rng = random.new(seed)
  var meanwhile = random_turns(team, "ticket", edit rng).flat_map(turn => turn)
  for index, edit event in meanwhile { event.object = "ticket{index}" }
  expect_a_clause_a_turn(random_turns(team, "document", edit rng), meanwhile, edit rng)
}

// These batches all overlap, since one that overlaps no other is always told by object.
test "the same goes if they do anything to other things that are also edited" (seed: u64) {
  var rng = random.new(seed)
  var turns = random_turns(team, "document", edit rng)
  for index, edit turn in turns {
    if index < 2 {
      for edit event in turn { event.actor = team[index] }
    }

    turn.insert(rng.below(turn.size + 1), Event { ..turn[0], object: "document0" })
  }

  changes = random_turns(team, "ticket", edit rng).flat_map(turn => turn)
  var meanwhile = changes + changes.map(event => Event { ..event, action: "edit" })
  rng.shuffle(edit meanwhile)
  expect_a_clause_a_turn(turns, meanwhile, edit rng)
}

// Rule 13 doesn't limit the clauses here, since something else happens to the documents.
test "the other rules hold if documents are edited between the turns" (seed: u64) {
  var rng = random.new(seed)
  events = random_turns(team, "document", edit rng).flat_map(turn => {
    turn + [Event { actor: "di", action: "edit", object: "document{rng.below(9)}" }]
  })

  expect_rules_hold(events, events.size)
}

fn are_linked(a: Event, b: Event) -> Bool {
  a.object == b.object or (a.actor == b.actor and a.action == b.action)
}

// Returns the positions of each linked set's events, in rising order.
fn linked_sets(events: [Event]) -> List<List<Size>> {
  var sets = List<List<Size>>()
  for position, event in events {
    if not is_sensitive(event.action) { continue }
    touched = sets.filter(set => set.any(other => are_linked(events[other], event)))
    sets.retain(set => not touched.has(set))
    sets.push(touched.flat_map(set => set).sorted() + [position])
  }

  sets
}

// Returns the events of each clause that tells any of the linked ones, given room for all.
fn clauses_for(linked: [Size], events: [Event]) -> List<List<Size>> {
  summary = summarize(events, sample_actions(), Options { max_sentences: events.size })
  summary.sentences
    .map(sentence => sentence.events)
    .filter(clause => clause.any(position => linked.has(position)))
    .sorted()
}

// Rule 13. A new turn starts wherever a linked set's person or action changes.
fn expect_a_clause_a_linked_turn(events: [Event]) {
  for linked in linked_sets(events) {
    own = linked.map(position => events[position])
    if events.count(event => own.any(each => each.object == event.object)) > own.size { continue }
    turns = own.chunks_by(event => (event.actor, event.action)).size
    expect clauses_for(linked, events).size <= turns
  }
}

// Two teams take several rounds of turns, on new things each time. A few stray events may link the
// teams, or edit their things.
fn random_rounds(edit rng: random.Rng) -> List<Event> {
  var events = List<Event>()
  for round in 0..2 + rng.below(4) {
    people: List<Text> = if rng.below(3) == 0 { ["di", "eli"] } else { team }
    more = random_turns(people, "round{round}_", edit rng).flat_map(turn => turn)
    events = if rng.below(3) == 0 { mixed(events, more, edit rng) } else { events + more }
  }

  strays = List.filled_by(rng.below(3), _ => Event {
    actor: "di",
    action: if rng.below(2) == 0 { "close" } else { "edit" },
    object: events[rng.below(events.size)].object,
  })

  mixed(events, strays, edit rng)
}

test "a whole linked set takes no more clauses than it has turns" (seed: u64) {
  var rng = random.new(seed)
  events = random_rounds(edit rng)
  expect_a_clause_a_linked_turn(events)
  expect_rules_hold(events, events.size)
}

test "that holds for every history of six closings by two people among three things" {
  kinds = every_event(["ana", "ben"], ["close"], ["plan", "budget", "ana"])
  for_every_history(kinds, 6, events => expect_a_clause_a_linked_turn(events))
}

test "a linked set is told the same whatever happens to other objects" (seed: u64) {
  var rng = random.new(seed)
  events = random_rounds(edit rng)
  for linked in linked_sets(events) {
    objects = linked.map(position => events[position].object)
    alone = events.map(event => {
      if objects.has(event.object) { event } else { event_for(:di, :like, :notes) }
    })

    expect clauses_for(linked, events) == clauses_for(linked, alone)
  }
}

// With one action and no repeats, grouping by object makes a clause for each mix of people.
test "a linked set takes a clause for each mix of people, unless it takes fewer" (seed: u64) {
  var rng = random.new(seed)
  events = Set.of(random_rounds(edit rng).map(event => Event { ..event, action: "close" })).keys()
  for linked in linked_sets(events) {
    by_object = linked.group_by(position => {
      events
        .filter(event => event.object == events[position].object)
        .map(event => event.actor)
        .sorted()
    })

    clauses = clauses_for(linked, events)
    expect clauses.size < by_object.size or clauses == by_object.values()
  }
}
