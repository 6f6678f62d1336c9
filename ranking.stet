// Chooses which sentences are told, and in what order.

import ./activity { Action, Sentence }

// Returns the most important sentences in the order to tell them, and then those that were left
// out.
pub fn choose(
  take sentences: List<Sentence>,
  actions: Map<Text, Action>,
  limit: Size,
) -> (List<Sentence>, List<Sentence>) {
  // Of sentences that tie, the newest are kept, so "closed" doesn't crowd out a later "reopened".
  sentences.sort_by(sentence => (weight(sentence, actions), sentence.events[0]))
  var told = sentences.split_off(max(sentences.size - limit, 0))

  // But they're told oldest first, as a reader would assume.
  told.sort_by(sentence => (weight(sentence, actions), -sentence.events[0]))
  told.reverse()
  (told, sentences)
}

// Greater is more important. An order-sensitive sentence's size doesn't count, since that could put
// a large later change ahead of a small earlier one.
fn weight(sentence: Sentence, actions: Map<Text, Action>) -> (Int, Bool, Int) {
  action = actions[sentence.action]
  size = if action.is_order_sensitive { 0 } else { sentence.actors.size * sentence.objects.size }
  (action.importance, action.is_order_sensitive, size)
}
