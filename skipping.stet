// Skips the reader's own sentences, and gives their room to other people's.
//
// It can't skip them all. If Ben closed the plan and the reader reopened it, "Ben closed the plan"
// by itself would end on a change that no longer stands. So a reader's change is still told if it
// follows one that's told.

import ./activity { Action, Sentence }

// Removes and returns the sentences to tell, from a list that's sorted worst first.
pub fn split_off_told(
  edit sentences: List<Sentence>,
  actions: Map<Text, Action>,
  limit: Size,
  reader: Str,
) -> List<Sentence> {
  proved require every sentence in sentences { actions.has(sentence.action) }

  best = sentences.split_off(find_cut(sentences, actions, limit, reader))
  is_told = mark_told(best, actions, reader)
  var told = List<Sentence>()
  for index, sentence in take best {
    if is_told[index] { told.push(sentence) } else { sentences.push(sentence) }
  }

  told
}

// Returns how few of the worst sentences can be cut off, for what's told of the rest to fit.
// Cutting off more never tells more, so it can search by halves.
fn find_cut(sentences: [Sentence], actions: Map<Text, Action>, limit: Size, reader: Str) -> Size {
  proved require every sentence in sentences { actions.has(sentence.action) }

  var low = 0, high = max(sentences.size - limit, 0)
  while low < high {
    middle = (low + high) / 2
    if mark_told(sentences[middle..], actions, reader).count(is_told => is_told) <= limit {
      high = middle
    } else {
      low = middle + 1
    }
  }

  high
}

// Says of each sentence whether it's told, given room for all. Sentences that tie are sorted oldest
// first, so this meets an object's equally important changes in the order that they happened.
fn mark_told(sentences: [Sentence], actions: Map<Text, Action>, reader: Str) -> List<Bool> {
  proved require every sentence in sentences { actions.has(sentence.action) }

  // A change is the importance and one object of an order-sensitive sentence.
  var marks = List<Bool>(), told_changes = Set<(Int, Text)>()
  for sentence in sentences {
    action = actions[sentence.action]
    is_told = sentence.actors.any(actor => actor != reader)
      or (action.is_order_sensitive
        and sentence.objects.any(object => told_changes.has((action.importance, object))))
    if is_told and action.is_order_sensitive {
      told_changes.extend(sentence.objects.map(object => (action.importance, object)))
    }

    marks.push(is_told)
  }

  marks
}
