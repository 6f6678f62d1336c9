// Says what the marks mean, and carries that over to the sentences that are told.

part of skipping

// A sentence is marked if it's somebody else's, or may undo an earlier one that's marked.
spec fn are_marks_for(
  marks: [Bool],
  sentences: [Sentence],
  actions: Map<Text, Action>,
  reader: Text,
) -> Bool {
  marks.size <= sentences.size and every j in 0..marks.size {
    marks[j]
      == (not is_own(sentences[j], reader)
        or any i in 0..j { marks[i] and may_undo(sentences[i], sentences[j], actions) })
  }
}

spec fn makes(sentence: Sentence, change: (Int, Text), actions: Map<Text, Action>) -> Bool {
  ranking.is_sensitive(sentence, actions)
    and ranking.importance(sentence, actions) == change.0
    and sentence.objects.has(change.1)
}

// Those of the first few sentences that have this mark.
spec fn picked(sentences: [Sentence], marks: [Bool], end: Int, mark: Bool) -> [Sentence] {
  if end <= 0 or end > sentences.size or end > marks.size { return [] }
  before = picked(sentences, marks, end - 1, mark)
  if marks[end - 1] == mark { before + [sentences[end - 1]] } else { before }
}

proof fn picked_have_the_mark(sentences: [Sentence], marks: [Bool], end: Int, mark: Bool) {
  spec those = picked(sentences, marks, end, mark)

  require 0 <= end <= sentences.size and marks.size == sentences.size

  claim every i in 0..end {
    if marks[i] == mark { those.has(sentences[i]) }
  }

  claim every sentence in those {
    any i in 0..end { marks[i] == mark and sentences[i] == sentence }
  }

  if end > 0 { picked_have_the_mark(sentences, marks, end - 1, mark) }
}

proof fn each_is_picked_once(sentences: [Sentence], marks: [Bool], end: Int) {
  spec told = picked(sentences, marks, end, true)

  require 0 <= end <= sentences.size and marks.size == sentences.size

  claim told.size == marks[..end].count(is_told => is_told)
  claim is_permutation(told + picked(sentences, marks, end, false), sentences[..end])

  if end > 0 { each_is_picked_once(sentences, marks, end - 1) }
}

proof fn split_is_fair(
  all: [Sentence],
  cut: Int,
  marks: [Bool],
  told: [Sentence],
  left_out: [Sentence],
  actions: Map<Text, Action>,
  reader: Text,
) {
  require 0 <= cut and cut + marks.size == all.size
  require ranking.is_worst_first(all, actions) and are_marks_for(marks, all[cut..], actions, reader)
  require told == picked(all[cut..], marks, marks.size, true)
  require left_out == all[..cut] + picked(all[cut..], marks, marks.size, false)

  claim told.size == marks.count(is_told => is_told) and is_permutation(told + left_out, all)
  claim ranking.are_best(told, left_out, actions, reader)
  claim if ranking.are_distinct(all) { ranking.skips_own(told, actions, reader) }
  claim every sentence in all[cut..] { is_own(sentence, reader) or told.has(sentence) }
  claim if cut == 0 {
    every sentence in left_out { is_own(sentence, reader) }
  }

  each_is_picked_once(all[cut..], marks, marks.size)
  picked_have_the_mark(all[cut..], marks, marks.size, true)
  picked_have_the_mark(all[cut..], marks, marks.size, false)
}
