// Joins clauses by the words of NOTES.md, in the plainest way, and compares whole summaries. It
// starts from the package's unjoined sentences, which model.tests judges, and shares nothing else.

import activity { Clause, Event, Options, Sentence, summarize }
import random
import ./model_helpers { all_actions, best_last, every_event, for_every_history, rank }

fn are_same(a: [Text], b: [Text]) -> Bool { a.sorted() == b.sorted() }

fn may_join(single: Sentence, bundle: [Sentence], events: [Event]) -> Bool {
  action = all_actions[single.action]
  for other in bundle {
    if not are_same(single.actors, other.actors)
        or action.importance != all_actions[other.action].importance
        or action.is_order_sensitive != all_actions[other.action].is_order_sensitive
        or (action.is_order_sensitive and not are_same(single.objects, other.objects)) {
      return false
    }
  }

  in_order = (bundle + [single]).sorted_by(each => each.events[0])
  if in_order.chunks_by(each => each.action).size < in_order.size { return false }
  if not action.is_order_sensitive { return true }
  own = (bundle.flat_map(other => other.events) + single.events).sorted()
  for position in own[0]..own[own.size - 1] {
    if single.objects.has(events[position].object) and not own.has(position) { return false }
  }

  true
}

fn series(items: [Text], before_last: Str) -> Text {
  var text = ""
  for index, item in items {
    if index > 0 {
      text.add(if index == items.size - 1 { before_last } else { ", " })
    }

    text.add(item)
  }

  text
}

fn list_of(ids: [Text], pronoun: Str, others: Str, options: Options) -> Text {
  var names = ids.sorted_by(id => options.reader != id)
  if options.reader == names[0] { names[0] = pronoun }
  if names.size > options.max_names {
    names.truncate(options.max_names - 1)
    names.push("{ids.size - names.size} {others}")
  }

  series(names, " and ")
}

fn text_for(actors: [Text], clauses: [Clause], options: Options) -> Text {
  var parts = List<List<Clause>>()
  for clause in clauses {
    if edit parts.last() is some(part)
        and part.all(other => are_same(other.objects, clause.objects))
        and (part + [clause]).all(each => all_actions[each.action].ending == "") {
      part.push(clause)
    } else {
      parts.push([clause])
    }
  }

  is_by_reader = actors.all(actor => options.reader == actor)
  texts = parts.map(part => {
    verbs = part.map(clause => {
      forms = all_actions[clause.action].verb
      if is_by_reader or actors.size > 1 { forms.plural } else { forms.singular }
    })

    action = all_actions[part[0].action]
    pronoun = if is_by_reader { "yourself" } else { "you" }
    objects = list_of(part[0].objects, pronoun, action.other_objects, options)
    copy "{series(verbs, " and ")} {objects} {action.ending}".trim_end()
  })

  "{list_of(actors, "You", "others", options)} {series(texts, ", and ")}."
}

fn sentence_for(bundle: [Sentence], events: [Event], options: Options) -> Sentence {
  clauses = bundle.flat_map(single => single.clauses()).sorted_by(clause => clause.events[0])
  var actors = List<Text>(), own = List<Size>()
  for position, event in events {
    if not clauses.any(clause => clause.events.has(position)) { continue }
    actors.push_unique(event.actor)
    own.push(position)
  }

  Sentence {
    text: text_for(actors, clauses, options),
    actors,
    action: clauses[0].action,
    objects: clauses[0].objects,
    events: own,
    joined: if clauses.size > 1 { clauses } else { [] },
  }
}

fn expected_sentences(singles: [Sentence], events: [Event], options: Options) -> List<Sentence> {
  var bundles = List<List<Sentence>>()
  for single in singles {
    index = bundles.find_where(bundle => {
      bundle.size < options.max_clauses and may_join(single, bundle, events)
    })

    if index is some(found) { bundles[found].push(single) } else { bundles.push([single]) }
  }

  all = bundles.map(bundle => sentence_for(bundle, events, options))
  kept = best_last(all, events).last_items(options.max_sentences)
  kept.sorted_by(sentence => (rank(sentence, events), -sentence.events[0])).reversed()
}

// These are the rules that must always hold, checked without the model.
fn expect_no_harm(sentences: [Sentence], singles: [Sentence], events: [Event]) {
  clauses = sentences.flat_map(sentence => sentence.clauses())
  expect clauses.sorted_by(clause => clause.events[0])
    == singles.flat_map(single => single.clauses()).sorted_by(clause => clause.events[0])
  for sentence in sentences {
    for index, clause in sentence.clauses() {
      expect index == 0 or sentence.clauses()[index - 1].action != clause.action
      for actor in sentence.actors {
        expect clause.objects.all(object => events.has(Event {
          actor,
          action: clause.action,
          object,
        }))
      }
    }
  }

  var last_told = Map<(Text, Int), Int>()
  for position in clauses.flat_map(clause => clause.events) {
    action = all_actions[events[position].action]
    if not action.is_order_sensitive { continue }
    key = (events[position].object, action.importance)
    expect position > (last_told.get(key) else -1)
    last_told[key] = position
  }
}

fn expect_matches_model(events: [Event], options: Options) {
  with_room = Options { ..options, max_sentences: events.size }
  singles = summarize(events, all_actions, Options { ..with_room, max_clauses: 1 }).sentences
  sentences = summarize(events, all_actions, with_room).sentences
  expect sentences == expected_sentences(singles, events, with_room)
  expect_no_harm(sentences, singles, events)

  summary = summarize(events, all_actions, options)
  expect summary.sentences == expected_sentences(singles, events, options)
  left_out = sentences.filter(sentence => not summary.sentences.has(sentence))
  expect (summary.closing_count?.events else [])
    == left_out.flat_map(sentence => sentence.events).sorted()
}

const people: List<Text> = ["ana", "ben", "cy"]
const things: List<Text> = ["plan", "ana", "budget", "notes"]

// Picks some of the ids, in any order.
fn some_of(ids: [Text], edit rng: random.Rng) -> List<Text> {
  var picked = copy ids
  rng.shuffle(edit picked)
  picked.truncate(1 + rng.below(ids.size))
  picked
}

// Unrelated events seldom have the same actors and objects. So this makes sittings, in which some
// people do several things to some objects, and then moves a few events to come between others.
fn random_history(edit rng: random.Rng) -> List<Event> {
  action_ids = some_of(all_actions.keys(), edit rng)
  var events = List<Event>()
  for _ in 0..=rng.below(4) {
    actors = some_of(people[..1 + rng.below(people.size)], edit rng)
    objects = some_of(things, edit rng)
    for _ in 0..=rng.below(4) {
      action = action_ids[rng.below(action_ids.size)]
      var step = actors.flat_map(actor => objects.map(object => Event { actor, action, object }))
      rng.shuffle(edit step)
      events.append(step)
    }
  }

  for _ in 0..rng.below(4) { events.swap(rng.below(events.size), rng.below(events.size)) }
  events
}

test "joining matches the model for any sittings and limits" (seed: u64) {
  var rng = random.new(seed)
  for _ in 0..10 {
    options = Options {
      reader: if rng.below(2) == 0 { "ana" } else { none },
      max_sentences: rng.below(5),
      max_names: 2 + rng.below(3),
      max_clauses: if rng.below(5) == 0 { Int.max_value() } else { 1 + rng.below(4) },
    }

    expect_matches_model(random_history(edit rng), options)
  }
}

test "joining matches the model for every history of four events on two things" {
  kinds = every_event(["ben"], ["close"], ["plan", "ana"])
    + every_event(["ana"], ["like", "close", "reopen"], ["plan", "ana"])
  options = Options { max_sentences: 1, max_clauses: 3 }
  for_every_history(kinds, 4, events => expect_matches_model(events, options))
}

test "joining matches the model for no events" {
  expect_matches_model([], Options { max_clauses: 3 })
}
