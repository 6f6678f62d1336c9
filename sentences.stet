// Builds the sentences that tell the clauses, and the closing count.
//
// Each clause first becomes a single, which is a sentence of just that clause. joining.stet then
// decides which singles share a sentence, and phrases.stet gives the words.

part proofs/sentences

import ./activity { Action, Clause, ClosingCount, Event, Options, Sentence }
import ./clauses {
  clause_events_add_up, find_clauses, has_ids_of_its_events, is_clause, times_in_clauses,
}
import ./joining
import ./phrases
import ./ranking
import ./rules/english
import ./rules/honesty
import ./rules/order
import ./rules/terms { clauses_of, have_same_ids, importance, is_ascending, is_sensitive }

// Tells every event, in no particular order.
pub fn find_sentences(
  events: [Event],
  actions: Map<Text, Action>,
  options: Options,
) -> List<Sentence> {
  proved require can_tell(events, actions, options)
  claim terminates
  claim never panics
  claim every sentence in result { is_sound(sentence, events, actions, options) }
  claim every position: Size { times_told(result, position) == Int(position < events.size) }
  claim are_clauses_of(find_clauses(events, actions), result)

  singles = singles_for(find_clauses(events, actions), events, actions, options)
  join_clauses(singles, events, actions, options)
}

fn singles_for(
  take clauses: List<Clause>,
  events: [Event],
  actions: Map<Text, Action>,
  options: Options,
) -> List<Sentence> {
  proved require can_tell(events, actions, options)
  proved require every clause in clauses { is_clause(clause, events, actions) }
  claim every single in result { is_single(single, events, actions, options) }
  claim are_clauses_of(old clauses, result)
  claim every position: Size {
    times_told(result, position) == times_in_clauses(old clauses, position)
  }

  var singles = List<Sentence>()
  for done, clause in take clauses {
    invariant every single in singles { is_single(single, events, actions, options) }
    invariant singles.size == done
      and every i in 0..done { clause_of(singles[i]) == (old clauses)[i] }

    singles.push(single_for(clause, events, actions, options))
  }

  proof singles_tell_their_clauses(singles)
  singles
}

fn single_for(
  take clause: Clause,
  events: [Event],
  actions: Map<Text, Action>,
  options: Options,
) -> Sentence {
  proved require can_tell(events, actions, options) and is_clause(clause, events, actions)
  claim is_single(result, events, actions, options) and clause_of(result) == old clause

  actors = actors_in(clause.events, events)
  proof clause_is_faithful(actors, clause, events, actions)
  text = phrases.sentence(actors, [clause], actions, options)
  Sentence { text, actors, action: clause.action, objects: clause.objects, events: clause.events }
}

fn actors_in(positions: [Size], events: [Event]) -> List<Text> {
  proved require every position in positions { position < events.size }
  claim are_actors_of(result, positions, events)

  Set.of(positions.map(position => events[position].actor)).into_list()
}

fn join_clauses(
  take singles: List<Sentence>,
  events: [Event],
  actions: Map<Text, Action>,
  options: Options,
) -> List<Sentence> {
  proved require can_tell(events, actions, options)
  proved require every single in singles { is_single(single, events, actions, options) }
  claim every sentence in result { is_sound(sentence, events, actions, options) }
  claim tell_the_same(result, old singles)

  if options.max_clauses == 1 { return singles }
  ranking.put_in_order(edit singles, actions)
  spec in_order = singles
  bundles = joining.find_bundles(singles, events, actions, options.max_clauses)
  spec all = bundles
  proof bundles_have_singles(all, in_order, old singles)
  var sentences = List<Sentence>()
  for done, bundle in take bundles {
    // Each bundle so far has a sound sentence, which tells just what the bundle did.
    invariant every sentence in sentences { is_sound(sentence, events, actions, options) }
    invariant sentences.size == done
      and every i in 0..done { tell_the_same([sentences[i]], all[i]) }

    sentences.push(sentence_for(bundle, events, actions, options))
  }

  proof bundles_are_all_told(sentences, all, old singles)
  sentences
}

fn sentence_for(
  take bundle: List<Sentence>,
  events: [Event],
  actions: Map<Text, Action>,
  options: Options,
) -> Sentence {
  proved require can_tell(events, actions, options)
  proved require every single in bundle { is_single(single, events, actions, options) }
  proved require joining.is_bundle(bundle, events, actions) and bundle.size <= options.max_clauses
  claim is_sound(result, events, actions, options) and tell_the_same([result], old bundle)

  if bundle.size == 1 { return bundle.remove(0) }
  clauses = clauses_by_age(bundle)
  positions = events_in(clauses)
  proof bundle_can_be_worded(old bundle, clauses, positions, events, actions, options)
  actors = actors_in(positions, events)
  proof actors_can_be_listed(actors, positions, events, actions, options)
  sentence = Sentence {
    text: phrases.sentence(actors, clauses, actions, options),
    actors,
    action: clauses[0].action,
    objects: clauses[0].objects,
    events: positions,
    joined: clauses,
  }

  proof joined_is_sound(sentence, old bundle, events, actions, options)
  proof joined_tells_bundle(sentence, old bundle)
  sentence
}

fn clauses_by_age(take singles: List<Sentence>) -> List<Clause> {
  proved require every single in singles { single.events.size > 0 }
  claim are_sorted_clauses_of(result, old singles)

  var clauses = List<Clause>()
  for done, single in take singles {
    invariant clauses.size == done
      and every i in 0..done { clauses[i] == clause_of((old singles)[i]) }

    clauses.push(Clause { action: single.action, objects: single.objects, events: single.events })
  }

  prove clauses == (old singles).map(single => clause_of(single))
  clauses.sort_by(clause => clause.events[0])
  clauses
}

fn events_in(clauses: [Clause]) -> List<Size> {
  claim are_events_in(result, clauses)

  positions = clauses.flat_map(clause => clause.events).sorted()
  proof sorting_keeps_clause_events(positions, clauses)
  positions
}

pub fn closing_count_for(
  left_out: [Sentence],
  is_after_sentences: Bool,
  options: Options,
) -> ClosingCount? {
  claim (result is none) == left_out.is_empty()
  claim if result is some(count) {
    count.text == english.count_text(count.events.size, is_after_sentences, options)
  }

  claim if result is some(count) {
    is_ascending(count.events) and are_events_of(count.events, left_out)
  }

  if left_out.is_empty() { return none }
  events = left_out.flat_map(sentence => sentence.events).sorted()
  proof sorting_keeps_events(events, left_out)
  ClosingCount { text: phrases.closing_count(events.size, is_after_sentences, options), events }
}
