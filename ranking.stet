// Chooses which sentences are told, and in what order. rules/room.stet and rules/order.stet state
// the rules that it keeps.

part proofs/ranking

import ./activity { Action, Sentence }
import ./rules/order { combinations, is_in_order, is_kept_over, object_count }
import ./rules/room {
  better_news, cannot_fit, gives_room_by_rank, is_own, may_undo, skips_own, tells_best,
  wastes_no_room,
}
import ./rules/terms { importance, is_sensitive }
import ./skipping

// Returns the most important sentences in the order to tell them, and then those that were left
// out. If an actor is `skipped`, their own sentences give way as skipping.stet says.
pub fn choose(
  take sentences: List<Sentence>,
  actions: Map<Text, Action>,
  limit: Size,
  skipped: Text?,
) -> (List<Sentence>, List<Sentence>) {
  proved require every sentence in sentences { can_rank(sentence, actions) }
  claim result.0.size <= limit
  claim if skipped is none { result.0.size == min(limit, old sentences.size) }
  claim result.0.size + result.1.size == old sentences.size
  claim is_permutation(result.0 + result.1, old sentences)
  claim every told in result.0 { (old sentences).has(told) }
  claim every left_out in result.1 { (old sentences).has(left_out) }
  claim is_in_order(result.0, actions)
  claim are_best(result.0, result.1, old sentences, actions, skipped)
  claim if are_distinct(old sentences) and skipped is not none {
    wastes_no_room(result.0, old sentences, actions, limit, skipped)
      and gives_room_by_rank(result.0, old sentences, actions, limit, skipped)
  }

  claim if are_distinct(old sentences) { skips_own(result.0, actions, skipped) }
  claim if can_skip_all(old sentences, actions, skipped) {
    result.0.size == limit or every left_out in result.1 { is_own(left_out, skipped) }
  }

  claim every told in result.0 {
    every left_out in result.1 {
      importance(told, actions) >= importance(left_out, actions)
        or is_own(left_out, skipped)
        or may_be_passed_over(left_out, old sentences, actions, skipped)
    }
  }

  claim tells_best(result.0, worst_first(old sentences, actions), limit, skipped)

  // Of sentences that tie, those that end latest are kept, so "closed" doesn't crowd out a later
  // "reopened".
  sentences = worst_first(sentences, actions)
  spec sorted = sentences
  var kept = if skipped is some(reader) {
    skipping.split_off_told(edit sentences, actions, limit, reader)
  } else {
    sentences.split_off(max(sentences.size - limit, 0))
  }

  // But they're told oldest first, as a reader would assume.
  spec unordered = kept
  put_in_order(edit kept, actions)
  proof ranked_room_is_not_wasted(kept, sorted, unordered, old sentences, actions, limit, skipped)
  (kept, sentences)
}

pub fn worst_first(take sentences: List<Sentence>, actions: Map<Text, Action>) -> List<Sentence> {
  proved require every sentence in sentences { can_rank(sentence, actions) }
  claim is_permutation(result, old sentences) and result.size == old sentences.size
  claim is_worst_first(result, actions)

  spec all = sentences
  sentences.sort_by(sentence => {
    // The sort only weighs the sentences that it was given, so each of them can be ranked.
    prove all.has(sentence)
    (weight(sentence, actions), sentence.events[sentence.events.size - 1])
  })

  sentences
}

// Puts sentences in the order to tell them.
pub fn put_in_order(edit sentences: List<Sentence>, actions: Map<Text, Action>) {
  proved require every sentence in sentences { can_rank(sentence, actions) }
  claim is_permutation(sentences, old sentences) and sentences.size == old sentences.size
  claim every sentence in sentences { (old sentences).has(sentence) }
  claim is_in_order(sentences, actions)

  sentences.sort_by(sentence => (weight(sentence, actions), -sentence.events[0]))
  sentences.reverse()
}

// Greater is more important. An order-sensitive sentence's size doesn't count, since that could put
// a large later change ahead of a small earlier one.
fn weight(sentence: Sentence, actions: Map<Text, Action>) -> (Int, Bool, i128) {
  proved require can_rank(sentence, actions)
  claim result.0 == importance(sentence, actions) and result.1 == is_sensitive(sentence, actions)
  claim result.2 == if result.1 { 0 } else { combinations(sentence) }

  action = actions[sentence.action]
  objects = count_objects(sentence)
  size: i128 = if action.is_order_sensitive { 0 } else { sentence.actors.size * objects }
  (action.importance, action.is_order_sensitive, size)
}

fn count_objects(sentence: Sentence) -> Size {
  proved require object_count(sentence) <= sentence.events.size
  claim result == object_count(sentence)

  if sentence.joined.is_empty() { return sentence.objects.size }
  var count = 0
  for done, clause in sentence.joined {
    invariant count == sentence.joined[..done].sum(each => each.objects.size)

    count += clause.objects.size
  }

  count
}
