// Chooses which sentences are told, and in what order.

import ./activity { Action, Sentence }

spec fn importance(sentence: Sentence, actions: Map<Text, Action>) -> Int {
  actions.get(sentence.action)?.importance else 0
}

pub spec fn is_most_important_first(sentences: [Sentence], actions: Map<Text, Action>) -> Bool {
  every i in 0..sentences.size {
    every j in i..sentences.size {
      importance(sentences[i], actions) >= importance(sentences[j], actions)
    }
  }
}

// Returns the most important sentences in the order to tell them, and then those that were left
// out.
pub fn choose(
  take sentences: List<Sentence>,
  actions: Map<Text, Action>,
  limit: Size,
) -> (List<Sentence>, List<Sentence>) {
  claim result.0.size == min(limit, old sentences.size)
  claim result.0.size + result.1.size == old sentences.size
  claim is_permutation(result.0 + result.1, old sentences)
  claim every told in result.0 { (old sentences).has(told) }
  claim is_most_important_first(result.0, actions)
  claim every told in result.0 {
    every left_out in result.1 { importance(told, actions) >= importance(left_out, actions) }
  }

  // Of sentences that tie, the newest are kept, so "closed" doesn't crowd out a later "reopened".
  sentences.sort_by(sentence => (weight(sentence, actions), sentence.events[0]))
  var kept = sentences.split_off(max(sentences.size - limit, 0))

  // But they're told oldest first, as a reader would assume.
  kept.sort_by(sentence => (weight(sentence, actions), -sentence.events[0]))
  kept.reverse()
  (kept, sentences)
}

// Greater is more important. An order-sensitive sentence's size doesn't count, since that could put
// a large later change ahead of a small earlier one.
fn weight(sentence: Sentence, actions: Map<Text, Action>) -> (Int, Bool, Int) {
  action = actions[sentence.action]
  size = if action.is_order_sensitive { 0 } else { sentence.actors.size * sentence.objects.size }
  (action.importance, action.is_order_sensitive, size)
}
