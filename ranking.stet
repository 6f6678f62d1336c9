// Chooses which sentences are told, and in what order.

part proofs/ranking

import ./activity { Action, Sentence }
import ./rules { clauses_of, is_own }
import ./skipping

pub spec fn importance(sentence: Sentence, actions: Map<Text, Action>) -> Int {
  actions.get(sentence.action)?.importance else 0
}

pub spec fn is_most_important_first(sentences: [Sentence], actions: Map<Text, Action>) -> Bool {
  every i in 0..sentences.size {
    every j in i..sentences.size {
      importance(sentences[i], actions) >= importance(sentences[j], actions)
    }
  }
}

// What NOTES.md orders sentences by: importance, then being order-sensitive, and for the others how
// many combinations they tell.
pub spec fn outranks(a: Sentence, b: Sentence, actions: Map<Text, Action>) -> Bool {
  if importance(a, actions) != importance(b, actions) {
    return importance(a, actions) > importance(b, actions)
  }

  if is_sensitive(b, actions) { return false }
  is_sensitive(a, actions) or combinations(a) > combinations(b)
}

// The combinations of actor and object in all of a sentence's clauses.
pub spec fn combinations(sentence: Sentence) -> Int {
  opaque

  sentence.actors.size * object_count(sentence)
}

pub spec fn object_count(sentence: Sentence) -> Int {
  claim result >= 0

  clauses_of(sentence).sum(clause => clause.objects.size)
}

pub spec fn is_sensitive(sentence: Sentence, actions: Map<Text, Action>) -> Bool {
  actions.get(sentence.action)?.is_order_sensitive else false
}

pub spec fn first_event(sentence: Sentence) -> Int { sentence.events.first() else 0 }

// A higher rank comes first, and sentences that tie are told oldest first.
pub spec fn is_in_order(sentences: [Sentence], actions: Map<Text, Action>) -> Bool {
  every i in 0..sentences.size {
    every j in i..sentences.size { goes_before(sentences[i], sentences[j], actions) }
  }
}

pub spec fn goes_before(a: Sentence, b: Sentence, actions: Map<Text, Action>) -> Bool {
  outranks(a, b, actions) or (not outranks(b, a, actions) and first_event(a) <= first_event(b))
}

pub spec fn last_event(sentence: Sentence) -> Int { sentence.events.last() else 0 }

// A higher rank is kept, and of sentences that tie, the one with the latest news.
pub spec fn is_kept_over(a: Sentence, b: Sentence, actions: Map<Text, Action>) -> Bool {
  outranks(a, b, actions) or (not outranks(b, a, actions) and last_event(a) >= last_event(b))
}

pub spec fn is_worst_first(sentences: [Sentence], actions: Map<Text, Action>) -> Bool {
  every j in 0..sentences.size {
    every i in 0..j { is_kept_over(sentences[j], sentences[i], actions) }
  }
}

// The later of these may undo the earlier: they're order-sensitive, equally important and share an
// object.
pub spec fn may_undo(a: Sentence, b: Sentence, actions: Map<Text, Action>) -> Bool {
  is_sensitive(a, actions)
    and is_sensitive(b, actions)
    and importance(a, actions) == importance(b, actions)
    and any object in a.objects { b.objects.has(object) }
}

// With each sentence, the choice has every later one of `all` that may undo it.
pub spec fn has_all_it_needs(
  choice: [Sentence],
  all: [Sentence],
  actions: Map<Text, Action>,
) -> Bool {
  every earlier in choice {
    every later in all {
      if may_undo(earlier, later, actions) and last_event(earlier) <= last_event(later) {
        choice.has(later)
      }
    }
  }
}

// However you choose sentences that include the wanted ones and all that they need, it takes more
// than the limit.
pub spec fn cannot_fit(
  wanted: [Sentence],
  all: [Sentence],
  actions: Map<Text, Action>,
  limit: Size,
) -> Bool {
  every choice: List<Sentence> {
    if (every sentence in wanted { choice.has(sentence) })
        and has_all_it_needs(choice, all, actions) {
      choice.size > limit
    }
  }
}

// Somebody else's sentence is only left out if it can't be added to those that are told.
pub spec fn wastes_no_room(
  told: [Sentence],
  all: [Sentence],
  actions: Map<Text, Action>,
  limit: Size,
  skipped: Text?,
) -> Bool {
  every sentence in all {
    told.has(sentence)
      or is_own(sentence, skipped)
      or cannot_fit(told + [sentence], all, actions, limit)
  }
}

pub spec fn better_news(
  sentence: Sentence,
  told: [Sentence],
  actions: Map<Text, Action>,
  skipped: Text?,
) -> [Sentence] {
  told.filter(kept => not is_own(kept, skipped) and is_kept_over(kept, sentence, actions))
}

// Worse news never costs a sentence its place: it's only left out if there's no way to fit it with
// just the better news that's told.
pub spec fn gives_room_by_rank(
  told: [Sentence],
  all: [Sentence],
  actions: Map<Text, Action>,
  limit: Size,
  skipped: Text?,
) -> Bool {
  every sentence in all {
    told.has(sentence)
      or is_own(sentence, skipped)
      or cannot_fit(better_news(sentence, told, actions, skipped) + [sentence], all, actions, limit)
  }
}

// Only a change can need more room than its own, and only if the skipped actor made one too.
pub spec fn may_be_passed_over(
  sentence: Sentence,
  all: [Sentence],
  actions: Map<Text, Action>,
  skipped: Text?,
) -> Bool {
  is_sensitive(sentence, actions) and not can_skip_all(all, actions, skipped)
}

// A better sentence is only left out if it undoes nothing that's told, and is either the skipped
// actor's own or one that may be passed over.
pub spec fn are_best(
  told: [Sentence],
  left_out: [Sentence],
  all: [Sentence],
  actions: Map<Text, Action>,
  skipped: Text?,
) -> Bool {
  every kept in told {
    every other in left_out {
      is_kept_over(kept, other, actions)
        or (not may_undo(kept, other, actions)
          and (is_own(other, skipped) or may_be_passed_over(other, all, actions, skipped)))
    }
  }
}

// The best that fit are told, apart from the skipped actor's own. If nobody is skipped, that's all.
pub spec fn tells_best(told: [Sentence], sorted: [Sentence], limit: Size, skipped: Text?) -> Bool {
  best = sorted[max(sorted.size - limit, 0)..]
  (every sentence in best { is_own(sentence, skipped) or told.has(sentence) })
    and if skipped is none {
      every sentence in told { best.has(sentence) }
    }
}

// A sentence of the skipped actor's own is only told if it may undo an older one that's told.
pub spec fn skips_own(told: [Sentence], actions: Map<Text, Action>, skipped: Text?) -> Bool {
  every sentence in told {
    if is_own(sentence, skipped) {
      any other in told {
        other != sentence
          and last_event(other) <= last_event(sentence)
          and may_undo(other, sentence, actions)
      }
    }
  }
}

// None of the skipped actor's own sentences can undo anything.
pub spec fn can_skip_all(
  sentences: [Sentence],
  actions: Map<Text, Action>,
  skipped: Text?,
) -> Bool {
  every sentence in sentences {
    not (is_own(sentence, skipped) and is_sensitive(sentence, actions))
  }
}

pub spec fn are_distinct(sentences: [Sentence]) -> Bool {
  sentences.all_distinct(sentence => sentence)
}

// Returns the most important sentences in the order to tell them, and then those that were left
// out. If an actor is `skipped`, their own sentences give way as skipping.stet says.
pub fn choose(
  take sentences: List<Sentence>,
  actions: Map<Text, Action>,
  limit: Size,
  skipped: Text?,
) -> (List<Sentence>, List<Sentence>) {
  proved require every sentence in sentences { can_rank(sentence, actions) }
  claim result.0.size <= limit
  claim if skipped is none { result.0.size == min(limit, old sentences.size) }
  claim result.0.size + result.1.size == old sentences.size
  claim is_permutation(result.0 + result.1, old sentences)
  claim every told in result.0 { (old sentences).has(told) }
  claim every left_out in result.1 { (old sentences).has(left_out) }
  claim is_in_order(result.0, actions)
  claim are_best(result.0, result.1, old sentences, actions, skipped)
  claim if are_distinct(old sentences) and skipped is not none {
    wastes_no_room(result.0, old sentences, actions, limit, skipped)
      and gives_room_by_rank(result.0, old sentences, actions, limit, skipped)
  }

  claim if are_distinct(old sentences) { skips_own(result.0, actions, skipped) }
  claim if can_skip_all(old sentences, actions, skipped) {
    result.0.size == limit or every left_out in result.1 { is_own(left_out, skipped) }
  }

  claim is_most_important_first(result.0, actions)
  claim every told in result.0 {
    every left_out in result.1 {
      importance(told, actions) >= importance(left_out, actions)
        or is_own(left_out, skipped)
        or may_be_passed_over(left_out, old sentences, actions, skipped)
    }
  }

  claim tells_best(result.0, worst_first(old sentences, actions), limit, skipped)

  // Of sentences that tie, those that end latest are kept, so "closed" doesn't crowd out a later
  // "reopened".
  sentences = worst_first(sentences, actions)
  spec sorted = sentences
  var kept = if skipped is some(reader) {
    skipping.split_off_told(edit sentences, actions, limit, reader)
  } else {
    sentences.split_off(max(sentences.size - limit, 0))
  }

  // But they're told oldest first, as a reader would assume.
  spec unordered = kept
  put_in_order(edit kept, actions)
  proof ranked_room_is_not_wasted(kept, sorted, unordered, old sentences, actions, limit, skipped)
  (kept, sentences)
}

pub fn worst_first(take sentences: List<Sentence>, actions: Map<Text, Action>) -> List<Sentence> {
  proved require every sentence in sentences { can_rank(sentence, actions) }
  claim is_permutation(result, old sentences) and result.size == old sentences.size
  claim is_worst_first(result, actions)

  spec all = sentences
  sentences.sort_by(sentence => {
    // The sort only weighs the sentences that it was given, so each of them can be ranked.
    prove all.has(sentence)
    (weight(sentence, actions), sentence.events[sentence.events.size - 1])
  })

  sentences
}

// Puts sentences in the order to tell them.
pub fn put_in_order(edit sentences: List<Sentence>, actions: Map<Text, Action>) {
  proved require every sentence in sentences { can_rank(sentence, actions) }
  claim is_permutation(sentences, old sentences) and sentences.size == old sentences.size
  claim every sentence in sentences { (old sentences).has(sentence) }
  claim is_in_order(sentences, actions)

  sentences.sort_by(sentence => (weight(sentence, actions), -sentence.events[0]))
  prove every j in 0..sentences.size {
    every i in 0..=j { goes_before(sentences[j], sentences[i], actions) }
  }

  sentences.reverse()
}

// The limit on the objects shows that a sentence's weight can't overflow.
pub spec fn can_rank(sentence: Sentence, actions: Map<Text, Action>) -> Bool {
  sentence.events.size > 0
    and actions.has(sentence.action)
    and object_count(sentence) <= sentence.events.size
}

// Greater is more important. An order-sensitive sentence's size doesn't count, since that could put
// a large later change ahead of a small earlier one.
fn weight(sentence: Sentence, actions: Map<Text, Action>) -> (Int, Bool, i128) {
  proved require can_rank(sentence, actions)
  claim result.0 == importance(sentence, actions) and result.1 == is_sensitive(sentence, actions)
  claim result.2 == if result.1 { 0 } else { combinations(sentence) }

  action = actions[sentence.action]
  objects = count_objects(sentence)
  size: i128 = if action.is_order_sensitive { 0 } else { sentence.actors.size * objects }
  (action.importance, action.is_order_sensitive, size)
}

fn count_objects(sentence: Sentence) -> Size {
  proved require object_count(sentence) <= sentence.events.size
  claim result == object_count(sentence)

  if sentence.joined.is_empty() { return sentence.objects.size }
  var count = 0
  for done, clause in sentence.joined {
    invariant count == sentence.joined[..done].sum(each => each.objects.size)

    count += clause.objects.size
  }

  count
}
