// Skips the reader's own sentences, and gives their room to other people's.
//
// It can't skip them all. If Ben closed the plan and the reader reopened it, "Ben closed the plan"
// by itself would end on a change that no longer stands. So a reader's change is still told if it
// follows one that's told.

part proofs/skipping

import ./activity { Action, Sentence }
import ./ranking { may_undo }
import ./rules { is_own }

// Removes and returns the sentences to tell, from a list that's sorted worst first.
pub fn split_off_told(
  edit sentences: List<Sentence>,
  actions: Map<Text, Action>,
  limit: Size,
  reader: Str,
) -> List<Sentence> {
  proved require every sentence in sentences { actions.has(sentence.action) }
  proved require ranking.is_worst_first(sentences, actions)
  claim result.size <= limit and result.size + sentences.size == old sentences.size
  claim is_permutation(result + sentences, old sentences)
  claim ranking.are_best(result, sentences, actions, reader)
  claim if ranking.are_distinct(old sentences) { ranking.skips_own(result, actions, reader) }
  claim if ranking.can_skip_all(old sentences, actions, reader) {
    result.size == limit or every sentence in sentences { is_own(sentence, reader) }
  }

  claim every sentence in (old sentences)[max(old sentences.size - limit, 0)..] {
    is_own(sentence, reader) or result.has(sentence)
  }

  best = sentences.split_off(find_cut(sentences, actions, limit, reader))
  marks = mark_told(best, actions, reader)
  spec worst = sentences
  spec marked = best
  var told = List<Sentence>()
  for index, sentence in take best {
    invariant told == picked(marked, marks, index, true)
    invariant sentences == worst + picked(marked, marks, index, false)

    if marks[index] { told.push(sentence) } else { sentences.push(sentence) }
  }

  proof split_is_fair(old sentences, worst.size, marks, told, sentences, actions, reader)
  told
}

// Returns how few of the worst sentences can be cut off, for what's told of the rest to fit.
// Cutting off more never tells more, so it can search by halves.
fn find_cut(sentences: [Sentence], actions: Map<Text, Action>, limit: Size, reader: Str) -> Size {
  proved require every sentence in sentences { actions.has(sentence.action) }
  claim result <= max(sentences.size - limit, 0)
  claim count_told(sentences[result..], actions, reader) <= limit
  claim result == 0 or count_told(sentences[result - 1..], actions, reader) > limit

  var low = 0, high = max(sentences.size - limit, 0)
  while low < high {
    decreases high - low

    // A cut at `high` fits, and one just before `low` doesn't.
    invariant count_told(sentences[high..], actions, reader) <= limit
      and (low == 0 or count_told(sentences[low - 1..], actions, reader) > limit)

    middle = (low + high) / 2
    if count_told(sentences[middle..], actions, reader) <= limit {
      high = middle
    } else {
      low = middle + 1
    }
  }

  high
}

fn count_told(sentences: [Sentence], actions: Map<Text, Action>, reader: Str) -> Size {
  proved require every sentence in sentences { actions.has(sentence.action) }
  claim result == mark_told(sentences, actions, reader).count(is_told => is_told)
    and result <= sentences.size
  claim if ranking.can_skip_all(sentences, actions, reader) {
    result == sentences.count(sentence => not is_own(sentence, reader))
  }

  mark_told(sentences, actions, reader).count(is_told => is_told)
}

// Says of each sentence whether it's told, given room for all. Sentences that tie are sorted oldest
// first, so this meets an object's equally important changes in the order that they happened.
fn mark_told(sentences: [Sentence], actions: Map<Text, Action>, reader: Str) -> List<Bool> {
  proved require every sentence in sentences { actions.has(sentence.action) }
  claim result.size == sentences.size and are_marks_for(result, sentences, actions, reader)

  // A change is the importance and one object of an order-sensitive sentence.
  var marks = List<Bool>(), told_changes = Set<(Int, Text)>()
  for done, sentence in sentences {
    invariant marks.size == done and are_marks_for(marks, sentences, actions, reader)
    invariant every change: (Int, Text) {
      told_changes.has(change)
        == any i in 0..done { marks[i] and makes(sentences[i], change, actions) }
    }

    action = actions[sentence.action]
    is_told = sentence.actors.any(actor => actor != reader)
      or (action.is_order_sensitive
        and sentence.objects.any(object => told_changes.has((action.importance, object))))
    if is_told and action.is_order_sensitive {
      told_changes.extend(sentence.objects.map(object => (action.importance, object)))
    }

    marks.push(is_told)
  }

  marks
}
