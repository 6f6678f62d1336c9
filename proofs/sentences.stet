// Carries what's proved of the clauses over to the sentences that tell them.

part of sentences

import ../rules/terms

pub spec fn can_tell(events: [Event], actions: Map<Text, Action>, options: Options) -> Bool {
  every event in events {
    actions.has(event.action)
      and english.has_name(event.actor, options)
      and english.has_name(event.object, options)
  }
}

// How many times the sentences have this position.
pub spec fn times_told(sentences: [Sentence], position: Size) -> Int {
  sentences.sum(sentence => sentence.events.count_of(position))
}

// These are the events of these sentences, in any order.
pub spec fn are_events_of(positions: [Size], sentences: [Sentence]) -> Bool {
  (every position: Size {
    positions.count_of(position) == times_told(sentences, position)
  })
    and (every position in positions {
      any sentence in sentences { sentence.events.has(position) }
    })
    and every sentence in sentences { sentence.events.size == 0 or positions.size > 0 }
}

spec fn are_actors_of(actors: [Text], positions: [Size], events: [Event]) -> Bool {
  actors.all_distinct(id => id)
    and (every position in positions {
      position < events.size and actors.has(events[position].actor)
    })
    and every actor in actors {
      any position in positions { events[position].actor == actor }
    }
}

spec fn clause_of(single: Sentence) -> Clause {
  Clause { action: single.action, objects: single.objects, events: single.events }
}

spec fn is_single(
  single: Sentence,
  events: [Event],
  actions: Map<Text, Action>,
  options: Options,
) -> Bool {
  single.joined.size == 0
    and is_ascending(single.events)
    and has_ids_of_its_events(clause_of(single), events)
    and are_actors_of(single.actors, single.events, events)
    and honesty.is_faithful_clause(single.actors, clause_of(single), events, actions)
    and single.text == english.sentence_text(single.actors, [clause_of(single)], actions, options)
}

// All that `summarize` needs of a sentence by itself.
pub spec fn is_sound(
  sentence: Sentence,
  events: [Event],
  actions: Map<Text, Action>,
  options: Options,
) -> Bool {
  honesty.is_faithful(sentence, events, actions)
    and order.is_oldest_first(sentence)
    and honesty.varies_its_actions(sentence, actions)
    and clauses_of(sentence).size <= options.max_clauses
    and english.is_worded(sentence, actions, options)
    and ranking.can_rank(sentence, actions)
}

// The two lists have the same events and the same clauses.
spec fn tell_the_same(a: [Sentence], b: [Sentence]) -> Bool {
  (every position: Size { times_told(a, position) == times_told(b, position) })
    and every clause: Clause {
      honesty.times_given(a, clause) == honesty.times_given(b, clause)
    }
}

pub spec fn are_clauses_of(clauses: [Clause], sentences: [Sentence]) -> Bool {
  every clause: Clause {
    honesty.times_given(sentences, clause) == clauses.count_of(clause)
  }
}

spec fn are_sorted_clauses_of(clauses: [Clause], singles: [Sentence]) -> Bool {
  clauses.size == singles.size
    and is_permutation(clauses, singles.map(single => clause_of(single)))
    and (every clause in clauses { clause.events.size > 0 })
    and every j in 0..clauses.size {
      every i in 0..j { clauses[i].events[0] <= clauses[j].events[0] }
    }
}

spec fn are_events_in(positions: [Size], clauses: [Clause]) -> Bool {
  is_ascending(positions)
    and is_permutation(positions, clauses.flat_map(clause => clause.events))
    and positions.size == clauses.sum(clause => clause.events.size)
    and (every position: Size {
      positions.count_of(position) == times_in_clauses(clauses, position)
    })
    and (every position in positions {
      any clause in clauses { clause.events.has(position) }
    })
    and every clause in clauses {
      every position in clause.events { positions.has(position) }
    }
}

proof fn clause_is_faithful(
  actors: [Text],
  clause: Clause,
  events: [Event],
  actions: Map<Text, Action>,
) {
  require is_clause(clause, events, actions) and are_actors_of(actors, clause.events, events)
  require actions.has(clause.action)

  claim honesty.is_faithful_clause(actors, clause, events, actions)

  prove honesty.is_true(actors, clause, events)
}

proof fn sorting_keeps_clause_events(positions: [Size], clauses: [Clause]) {
  spec joined = clauses.flat_map(clause => clause.events)

  require is_permutation(positions, joined) and is_ascending(positions)

  claim are_events_in(positions, clauses)

  prove every position: Size {
    joined.count_of(position) == times_in_clauses(clauses, position)
  } by {
    clause_events_add_up(clauses, position)
  }

  clause_sizes_add_up(clauses)
}

proof fn clause_sizes_add_up(clauses: [Clause]) {
  claim clauses.flat_map(clause => clause.events).size == clauses.sum(clause => clause.events.size)
}

proof fn bundles_have_singles(
  bundles: [List<Sentence>],
  in_order: [Sentence],
  singles: [Sentence],
) {
  require is_permutation(bundles.flat_map(bundle => bundle), in_order)
    and is_permutation(in_order, singles)

  claim is_permutation(bundles.flat_map(bundle => bundle), singles)
  claim every bundle in bundles {
    every single in bundle { singles.has(single) }
  }
}

proof fn bundles_are_all_told(
  sentences: [Sentence],
  bundles: [List<Sentence>],
  singles: [Sentence],
) {
  spec joined = bundles.flat_map(bundle => bundle)

  require is_permutation(joined, singles) and sentences.size == bundles.size
  require every i in 0..bundles.size { tell_the_same([sentences[i]], bundles[i]) }

  claim tell_the_same(sentences, singles)

  prove every position: Size {
    times_told(sentences, position) == times_told(singles, position)
  } by {
    sum_by_pieces(joined, bundles, single => single.events.count_of(position))
  }

  prove every clause: Clause {
    honesty.times_given(sentences, clause) == honesty.times_given(singles, clause)
  } by {
    sum_by_pieces(joined, bundles, single => clauses_of(single).count_of(clause))
    prove every i in 0..bundles.size {
      clauses_of(sentences[i]).count_of(clause) == honesty.times_given(bundles[i], clause)
    }
  }
}

// Sorting leaves each clause the clause of some single, and each single's clause among them.
proof fn clauses_match_singles(clauses: [Clause], bundle: [Sentence]) {
  require are_sorted_clauses_of(clauses, bundle)

  claim every clause in clauses {
    any single in bundle { clause == clause_of(single) }
  }

  claim every single in bundle { clauses.has(clause_of(single)) }
}

proof fn bundle_can_be_worded(
  bundle: [Sentence],
  clauses: [Clause],
  positions: [Size],
  events: [Event],
  actions: Map<Text, Action>,
  options: Options,
) {
  require can_tell(events, actions, options) and bundle.size > 0
  require every single in bundle { is_single(single, events, actions, options) }
  require are_sorted_clauses_of(clauses, bundle) and are_events_in(positions, clauses)

  claim positions.size > 0 and every position in positions { position < events.size }
  claim phrases.can_word(clauses, actions, options)
}

proof fn actors_can_be_listed(
  actors: [Text],
  positions: [Size],
  events: [Event],
  actions: Map<Text, Action>,
  options: Options,
) {
  require can_tell(events, actions, options)
    and positions.size > 0
    and are_actors_of(actors, positions, events)

  claim phrases.can_list(actors, options)
}

// The sentence has the bundle's clauses, and takes its other fields from them.
spec fn is_built_from(sentence: Sentence, bundle: [Sentence]) -> Bool {
  bundle.size > 0
    and are_sorted_clauses_of(sentence.joined, bundle)
    and are_events_in(sentence.events, sentence.joined)
    and sentence.action == sentence.joined[0].action
    and sentence.objects == sentence.joined[0].objects
}

proof fn joined_has_events_of(sentence: Sentence, bundle: [Sentence]) {
  require is_built_from(sentence, bundle)

  claim every position in sentence.events {
    any single in bundle { single.events.has(position) }
  }

  claim every single in bundle {
    every position in single.events { sentence.events.has(position) }
  }

  claim any single in bundle {
    single.action == sentence.action and single.objects == sentence.objects
  }
}

proof fn joined_holds_together(
  sentence: Sentence,
  bundle: [Sentence],
  events: [Event],
  actions: Map<Text, Action>,
) {
  require is_built_from(sentence, bundle) and joining.is_bundle(bundle, events, actions)
  require every single in bundle { has_ids_of_its_events(clause_of(single), events) }

  claim honesty.holds_together(sentence, events, actions)
  claim if is_sensitive(sentence, actions) {
    every single in bundle { have_same_ids(single.objects, sentence.objects) }
  }

  joined_has_events_of(sentence, bundle)
  prove actions.has(sentence.action)
  prove importance(sentence, actions) == importance(bundle[0], actions)
  prove is_sensitive(sentence, actions) == is_sensitive(bundle[0], actions)
  prove sentence.events.has(bundle[0].events[0])
  if is_sensitive(sentence, actions) {
    prove have_same_ids(sentence.objects, bundle[0].objects)
    prove honesty.is_uninterrupted(sentence.objects, sentence.events, events)
  }
}

proof fn joined_has_actors_of(sentence: Sentence, bundle: [Sentence], events: [Event]) {
  require is_built_from(sentence, bundle)
    and are_actors_of(sentence.actors, sentence.events, events)
  require every single in bundle {
    are_actors_of(single.actors, single.events, events)
      and have_same_ids(single.actors, bundle[0].actors)
  }

  claim every single in bundle { have_same_ids(single.actors, sentence.actors) }

  joined_has_events_of(sentence, bundle)
  prove every actor in sentence.actors { bundle[0].actors.has(actor) }
}

proof fn order_of_actors_is_ignored(
  a: [Text],
  b: [Text],
  clause: Clause,
  events: [Event],
  actions: Map<Text, Action>,
) {
  require have_same_ids(a, b) and honesty.is_faithful_clause(a, clause, events, actions)

  claim honesty.is_faithful_clause(b, clause, events, actions)
}

// An order-sensitive bundle is already oldest first, so sorting leaves its neighbors as they are.
proof fn joined_is_varied(clauses: [Clause], bundle: [Sentence]) {
  require are_sorted_clauses_of(clauses, bundle) and joining.is_varied(bundle)

  claim every i in 1..clauses.size { clauses[i - 1].action != clauses[i].action }

  permutation_sorted(
    bundle.map(single => clause_of(single)),
    clauses,
    (a, b) => (a.events.first() else 0) < (b.events.first() else 0),
  )
}

proof fn joined_is_sound(
  sentence: Sentence,
  bundle: [Sentence],
  events: [Event],
  actions: Map<Text, Action>,
  options: Options,
) {
  require is_built_from(sentence, bundle)
    and are_actors_of(sentence.actors, sentence.events, events)
  require joining.is_bundle(bundle, events, actions) and bundle.size <= options.max_clauses
  require every single in bundle { is_single(single, events, actions, options) }
  require sentence.text == english.sentence_text(sentence.actors, sentence.joined, actions, options)

  claim is_sound(sentence, events, actions, options)

  joined_holds_together(sentence, bundle, events, actions)
  joined_has_actors_of(sentence, bundle, events)
  clauses_match_singles(sentence.joined, bundle)
  if is_sensitive(sentence, actions) { joined_is_varied(sentence.joined, bundle) }
  prove every single in bundle {
    honesty.is_faithful_clause(sentence.actors, clause_of(single), events, actions)
  } by {
    order_of_actors_is_ignored(single.actors, sentence.actors, clause_of(single), events, actions)
  }

  prove every clause in sentence.joined {
    honesty.is_faithful_clause(sentence.actors, clause, events, actions)
      and has_ids_of_its_events(clause, events)
      and is_ascending(clause.events)
  }

  sum_le(sentence.joined, clause => clause.objects.size, clause => clause.events.size)
}

proof fn joined_tells_bundle(sentence: Sentence, bundle: [Sentence]) {
  require is_built_from(sentence, bundle) and every single in bundle { single.joined.size == 0 }

  claim tell_the_same([sentence], bundle)

  singles_tell_their_clauses(bundle)
  prove every position: Size {
    times_told([sentence], position) == times_told(bundle, position)
  } by {
    permutation_sum(
      sentence.joined,
      bundle.map(single => clause_of(single)),
      clause => clause.events.count_of(position),
    )
  }
}

proof fn singles_tell_their_clauses(singles: [Sentence]) {
  spec clauses = singles.map(single => clause_of(single))

  require every single in singles { single.joined.size == 0 }

  claim are_clauses_of(clauses, singles)
  claim every position: Size {
    times_told(singles, position) == times_in_clauses(clauses, position)
  }
}

proof fn sorting_keeps_events(positions: [Size], sentences: [Sentence]) {
  spec joined = sentences.flat_map(sentence => sentence.events)

  require is_permutation(positions, joined)

  claim are_events_of(positions, sentences)

  prove every position: Size {
    positions.count_of(position) == times_told(sentences, position)
  } by {
    times_told_counts(sentences, position)
  }
}

pub proof fn times_told_counts(sentences: [Sentence], position: Size) {
  claim sentences.flat_map(sentence => sentence.events).count_of(position)
    == times_told(sentences, position)
}
