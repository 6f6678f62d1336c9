// Judges summaries by the rules in NOTES.md, in the plainest way. It shares no code with the
// package. turns_model.tests judges turns and linked sets.

import activity { Event, Options, Sentence, Summary, Wording, summarize }
import random
import ../helpers { sample_actions }
import ./model_helpers { best_last, every_event, for_every_history, rank }

// With few of each, generated events often overlap. Ana is both an actor and an object.
type Who = ana | ben | cy | di
type Did = edit_it | like | finish | mention | close | reopen
type What = plan | budget | ana | notes

fn event_for(who: Who, did: Did, what: What) -> Event {
  Event { actor: who.name, action: did.name.trim_suffix("_it"), object: what.name }
}

pub fn is_sensitive(action: Str) -> Bool { action == "close" or action == "reopen" }

fn importance(action: Str) -> Int {
  if action == "mention" { 1 } else { 0 }
}

// Says whether one sentence could honestly tell just these events.
fn can_be_one_sentence(events: [Event], positions: [Size]) -> Bool {
  own = positions.map(position => events[position])
  for a in own {
    for b in own {
      if not own.has(Event { actor: a.actor, action: own[0].action, object: b.object }) {
        return false
      }

      if a.action != b.action { return false }
    }
  }

  if not is_sensitive(own[0].action) { return true }
  for position, event in events {
    is_between = positions.any(p => p < position) and positions.any(p => p > position)
    is_on_same_object = own.any(each => each.object == event.object)
    if is_between and is_on_same_object and not positions.has(position) { return false }
    rivals =
      positions.filter(p => events[p].object == event.object and events[p].actor != event.actor)
    if rivals.any(a => rivals.any(b => a < position < b and events[a] == events[b])) {
      return false
    }
  }

  true
}

// Splits "a, b and c" into its parts.
fn parts_of(list: Str) -> List<Text> {
  (start, last) = list.cut_text(" and ")
  var parts = start.split_text(", ").map(part => copy part)
  if last is some(part) { parts.push(part) } else { expect parts.size == 1 }
  parts
}

// Reads a list such as "you, ana and 2 others" as a person would, and compares it with the ids.
fn expect_list_matches(list: Str, ids: [Text], pronoun: Str, others: Str, options: Options) {
  var parts = parts_of(list), unread = copy ids
  expect parts.size == min(ids.size, options.max_names)
  if ids.find_where(id => options.reader == id) is some(index) {
    expect parts.remove(0) == pronoun
    unread.remove(index)
  }

  for part in parts {
    (number, noun) = part.cut(' ')
    if number.to_int() is some(count) {
      expect count == unread.size and count >= 2 and noun == others
      unread.clear()
    } else {
      id = unread.remove(0)
      expect part == if options.names is some(names) { names[id] } else { id }
    }
  }

  expect unread.is_empty()
}

fn expect_text_matches(sentence: Sentence, options: Options) {
  action = sample_actions()[sentence.action]
  is_by_reader = sentence.actors.all(actor => options.reader == actor)
  is_singular = sentence.actors.size == 1 and not is_by_reader
  verb = if is_singular { action.verb.singular } else { action.verb.plural }
  ending = if sentence.action == "finish" { " as done." } else { "." }
  (who, rest) = sentence.text.cut_text(" {verb} ")
  what = (rest else panic("no verb")).strip_suffix(ending) else panic("no ending")
  pronoun = if is_by_reader { "yourself" } else { "you" }
  expect_list_matches(who, sentence.actors, "You", "others", options)
  expect_list_matches(what, sentence.objects, pronoun, action.other_objects, options)
}

fn expect_honest(events: [Event], sentence: Sentence) {
  expect can_be_one_sentence(events, sentence.events) and sentence.events.is_sorted()
  var actors = List<Text>(), objects = List<Text>()
  for position in sentence.events {
    expect events[position].action == sentence.action
    actors.push_unique(events[position].actor)
    objects.push_unique(events[position].object)
  }

  expect sentence.actors == actors and sentence.objects == objects
}

fn expect_covered_once(events: [Event], summary: Summary, options: Options) {
  var covered = summary.sentences.flat_map(sentence => sentence.events)
  if summary.closing_count is some(count) {
    size = count.events.size
    noun = if size == 1 { options.event_noun.singular } else { options.event_noun.plural }
    expect size > 0 and count.events.is_sorted()
    expect count.text.replace(",", "")
      == if summary.sentences.is_empty() { "{size} {noun}." } else { "And {size} more {noun}." }
    covered.extend(count.events)
  }

  expect covered.sorted() == List.filled_by(events.size, position => position)
}

// A limit only takes sentences away: those of the lowest rank, and among those, the ones
// whose news ends earliest.
fn expect_best_are_kept(events: [Event], summary: Summary, options: Options) {
  all = summarize(events, sample_actions(), Options {
    ..options,
    max_sentences: events.size,
  }).sentences

  best = best_last(all, events)
  expect summary.sentences
    == all.filter(sentence => best.last_items(options.max_sentences).has(sentence))
}

fn expect_good_pair(events: [Event], earlier: Sentence, later: Sentence) {
  expect importance(earlier.action) >= importance(later.action)
  expect rank(earlier, events) >= rank(later, events)
  expect rank(earlier, events) != rank(later, events) or earlier.events[0] < later.events[0]
  expect not can_be_one_sentence(events, earlier.events + later.events)
  if not (is_sensitive(earlier.action) and is_sensitive(later.action)) { return }
  for a in earlier.events {
    for b in later.events { expect events[a].object != events[b].object or a < b }
  }
}

fn expect_fair_to_leave_out(events: [Event], sentence: Sentence, left_out: Size) {
  event = events[left_out]
  expect importance(sentence.action) >= importance(event.action)
  if is_sensitive(sentence.action) and is_sensitive(event.action) {
    expect sentence.events.all(told => events[told].object != event.object or told > left_out)
  }
}

pub fn expect_rules_hold(events: [Event], max_sentences: Size) {
  expect_rules_hold_with(events, Options { reader: "ana", max_sentences, max_names: 9 })
}

fn expect_rules_hold_with(events: [Event], options: Options) {
  summary = summarize(events, sample_actions(), options)
  expect_covered_once(events, summary, options)
  expect summary.sentences.size <= options.max_sentences
  expect summary.closing_count is none or summary.sentences.size == options.max_sentences
  if summary.closing_count is not none { expect_best_are_kept(events, summary, options) }
  for index, sentence in summary.sentences {
    expect_honest(events, sentence)
    expect_text_matches(sentence, options)
    for later in summary.sentences[index + 1..] { expect_good_pair(events, sentence, later) }
    if summary.closing_count is some(count) {
      for position in count.events { expect_fair_to_leave_out(events, sentence, position) }
    }
  }
}

test "the rules hold for any events and any limit" (steps: List<(Who, Did, What)>, limit: Size) {
  events = steps.map(((who, did, what)) => event_for(who, did, what))
  expect_rules_hold(events, limit)
  expect_rules_hold(events, events.size)
}

// Ana and Di have the same name, and Cy's name is Ben's id.
fn display_names() -> Map<Text, Text> {
  Map.of_pairs([
    ("ana", "Ana B."),
    ("ben", "Benoît"),
    ("cy", "ben"),
    ("di", "Ana B."),
    ("plan", "the plan"),
    ("budget", "the budget"),
    ("notes", "your notes"),
  ])
}

type FewSentences = Int where 0 <= it <= 12
type FewNames = Int where 2 <= it <= 4
type Style { reader: Who?, has_names: Bool, max_sentences: FewSentences, max_names: FewNames }

test "the rules hold for any reader, names and limits" (
  steps: List<(Who, Did, What)>,
  style: Style,
) {
  options = Options {
    reader: style.reader.map(who => copy who.name),
    names: if style.has_names { display_names() } else { none },
    max_sentences: style.max_sentences,
    max_names: style.max_names,
    event_noun: Wording { singular: "reply", plural: "replies" },
  }

  expect_rules_hold_with(steps.map(((who, did, what)) => event_for(who, did, what)), options)
}

// The same people are the actors and the objects, so the reader may be in both lists, one or
// neither.
test "lists of every length are told right, wherever the reader is in them" {
  people = List.filled_by(7, n => "user{n}")
  names = Map.of(people, id => (id, id.upper_ascii()))
  for actors in 1..=6 {
    for objects in 1..=6 {
      events = people[..actors].flat_map(actor => {
        people[..objects].map(object => Event { actor, action: "edit", object })
      })

      for reader in people {
        for max_names in 2..=5 {
          expect_rules_hold_with(events, Options { reader, names, max_names })
        }
      }
    }
  }
}

test "the rules hold when nearly everything is order-sensitive" (steps: List<(Bool, u8, What)>) {
  events = steps.map(((is_ana, roll, what)) => {
    event_for(if is_ana { :ana } else { :ben }, if roll % 5 == 4 { :reopen } else { :close }, what)
  })

  expect_rules_hold(events, events.size)
}

// Runs start, end and are cut off in every order, with several groups open at once.
test "the rules hold when one person closes many things, some of them repeatedly" {
  var rng = random.new(1)
  for _ in 0..2000 {
    things = 2 + rng.below(9)
    events = List.filled_by(3 * things, _ => Event {
      actor: "ben",
      action: if rng.below(3) == 0 { "like" } else { "close" },
      object: "thing{rng.below(things)}",
    })

    expect_rules_hold(events, events.size)
  }
}

test "on one object, a new clause starts just where somebody takes it back" {
  for_every_history(every_event(["ana", "ben", "cy"], ["close"], ["plan"]), 6, events => {
    var clauses = List<List<Size>>()
    for position in 0..events.size {
      if edit clauses.last() is some(clause) and can_be_one_sentence(events, clause + [position]) {
        clause.push(position)
      } else {
        clauses.push([position])
      }
    }

    expect summarize(events, sample_actions()).sentences.map(sentence => sentence.events) == clauses
  })
}

test "the rules hold for every way that three people can edit four things" {
  for pattern in 0..1 << 12 {
    var events = List<Event>()
    for cell in 0..12 {
      if ((pattern >> cell) & 1) == 1 {
        events.push(event_for(Who.all[cell / 4], :edit_it, What.all[cell % 4]))
      }
    }

    expect_rules_hold(events, 12)
  }
}

test "the rules hold for every history of four events among two people and two things" {
  kinds = every_event(["ana", "ben"], ["like", "close", "reopen"], ["plan", "budget"])
  for_every_history(kinds, 4, events => expect_rules_hold(events, 4))
}
