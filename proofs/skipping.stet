// Says what's known of the indexes that are chosen, and carries that over to their sentences.

part of skipping

spec fn has_target(sentence: Sentence, target: (Int, Text), actions: Map<Text, Action>) -> Bool {
  is_sensitive(sentence, actions)
    and importance(sentence, actions) == target.0
    and sentence.objects.has(target.1)
}

spec fn point_forward(needs: [List<Size>]) -> Bool {
  every i in 0..needs.size {
    every j in needs[i] { i < j < needs.size }
  }
}

// A sentence only needs later ones that may undo it. Each such one before `end` is needed by the
// sentence itself, or by another in between that may undo it.
spec fn are_needs_of(
  needs: [List<Size>],
  sentences: [Sentence],
  end: Int,
  actions: Map<Text, Action>,
) -> Bool {
  needs.size == sentences.size
    and end <= sentences.size
    and point_forward(needs)
    and (every i in 0..needs.size {
      every j in needs[i] { may_undo(sentences[i], sentences[j], actions) }
    })
    and every j in 0..end {
      every i in 0..j {
        if may_undo(sentences[i], sentences[j], actions) {
          any k in i..j {
            needs[k].has(j) and may_undo(sentences[i], sentences[k], actions)
          }
        }
      }
    }
}

spec fn are_among(indexes: [Size], found: Set<Size>, told: Set<Size>) -> Bool {
  every index in indexes { found.has(index) or told.has(index) }
}

// None that's found is told. Each is the start or is needed by another that's found, and there are
// only others if the start needs one that isn't told.
spec fn are_reached_from(
  start: Size,
  found: Set<Size>,
  needs: [List<Size>],
  told: Set<Size>,
) -> Bool {
  found.has(start)
    and (every j in found { start <= j < needs.size and not told.has(j) })
    and (every j in found {
      j == start or any i in found { needs[i].has(j) }
    })
    and every j in found {
      j == start or any later in needs[start] { not told.has(later) }
    }
}

spec fn has_later_changes(
  told: Set<Size>,
  sentences: [Sentence],
  actions: Map<Text, Action>,
) -> Bool {
  every j in 0..sentences.size {
    every i in 0..j {
      if told.has(i) and may_undo(sentences[i], sentences[j], actions) { told.has(j) }
    }
  }
}

// Each is somebody else's, or may undo an earlier one among them.
spec fn are_justified(
  told: Set<Size>,
  sentences: [Sentence],
  actions: Map<Text, Action>,
  reader: Text,
) -> Bool {
  (every j in told { j < sentences.size }) and every j in told {
    not is_own(sentences[j], reader)
      or any i in told { i < j and may_undo(sentences[i], sentences[j], actions) }
  }
}

// The sentence can't fit together with the better news that's told.
spec fn is_crowded_out(
  index: Int,
  told: Set<Size>,
  sentences: [Sentence],
  actions: Map<Text, Action>,
  limit: Size,
  reader: Text,
) -> Bool {
  0 <= index < sentences.size and every choice: List<Sentence> {
    if choice.has(sentences[index])
        and (every j in index + 1..sentences.size {
          if told.has(j) and not is_own(sentences[j], reader) { choice.has(sentences[j]) }
        })
        and room.has_all_it_needs(choice, sentences, actions) {
      choice.size > limit
    }
  }
}

// The sentences from `start` on have had their turn. News that was left out isn't among the best
// that fit, and is crowded out. It was either passed over, or came when there was no room at all.
spec fn is_settled_from(
  start: Int,
  told: Set<Size>,
  sentences: [Sentence],
  actions: Map<Text, Action>,
  limit: Size,
  reader: Text,
) -> Bool {
  start >= 0
    and told.size <= limit
    and (every j in told { start <= j < sentences.size })
    and are_justified(told, sentences, actions, reader)
    and every i in start..sentences.size {
      if not told.has(i) and not is_own(sentences[i], reader) {
        i < sentences.size - limit
          and (if ranking.are_distinct(sentences) {
            is_crowded_out(i, told, sentences, actions, limit, reader)
          })
          and (ranking.may_be_passed_over(sentences[i], sentences, actions, reader)
            or (told.size == limit and every j in told { i < j }))
      }
    }
}

// A choice that has the news among these, and all that it needs, has the rest of them too.
proof fn news_brings_the_rest(
  choice: [Sentence],
  told: Set<Size>,
  end: Int,
  sentences: [Sentence],
  actions: Map<Text, Action>,
  reader: Text,
) {
  require ranking.is_worst_first(sentences, actions)
    and are_justified(told, sentences, actions, reader)
  require room.has_all_it_needs(choice, sentences, actions)
  require every j in told { is_own(sentences[j], reader) or choice.has(sentences[j]) }
  decreases end

  claim every j in told {
    if j < end { choice.has(sentences[j]) }
  }

  if end > 0 {
    news_brings_the_rest(choice, told, end - 1, sentences, actions, reader)
  }
}

proof fn justified_together(
  needed: Set<Size>,
  before: Set<Size>,
  told: Set<Size>,
  sentences: [Sentence],
  actions: Map<Text, Action>,
  reader: Text,
) {
  require are_justified(before, sentences, actions, reader)
    and are_justified(needed, sentences, actions, reader)
  require every j: Size { told.has(j) == (before.has(j) or needed.has(j)) }

  claim are_justified(told, sentences, actions, reader)
}

proof fn telling_settles(
  index: Size,
  needed: Set<Size>,
  before: Set<Size>,
  told: Set<Size>,
  needs: [List<Size>],
  sentences: [Sentence],
  actions: Map<Text, Action>,
  limit: Size,
  reader: Text,
) {
  require are_needs_of(needs, sentences, sentences.size, actions)
  require is_settled_from(index + 1, before, sentences, actions, limit, reader)
  require are_reached_from(index, needed, needs, before) and not is_own(sentences[index], reader)
  require told.size == before.size + needed.size <= limit
  require every j: Size { told.has(j) == (before.has(j) or needed.has(j)) }

  claim is_settled_from(index, told, sentences, actions, limit, reader)

  justified_together(needed, before, told, sentences, actions, reader)
}

// What the search found shows that the sentence can't fit: any choice that has it has all of those,
// and they're too many, or one of them is already known not to fit.
proof fn passing_over_settles(
  index: Size,
  needed: Set<Size>,
  told: Set<Size>,
  needs: [List<Size>],
  sentences: [Sentence],
  actions: Map<Text, Action>,
  limit: Size,
  reader: Text,
) {
  require ranking.is_worst_first(sentences, actions)
    and are_needs_of(needs, sentences, sentences.size, actions)
  require is_settled_from(index + 1, told, sentences, actions, limit, reader)
  require are_reached_from(index, needed, needs, told) and not is_own(sentences[index], reader)
  require told.size + needed.size > limit
    or any j in needed { j != index and not is_own(sentences[j], reader) }
  require told.size == limit or any j in needs[index] { not told.has(j) }

  claim is_settled_from(index, told, sentences, actions, limit, reader)

  both = told.keys() + needed.keys()
  pigeonhole_in_range(both, j => j, index, sentences.size)
  if ranking.are_distinct(sentences) {
    prove every choice: List<Sentence> {
      if choice.has(sentences[index])
          and (every j in index + 1..sentences.size {
            if told.has(j) and not is_own(sentences[j], reader) { choice.has(sentences[j]) }
          })
          and room.has_all_it_needs(choice, sentences, actions) {
        choice.size > limit
      }
    } by {
      start_brings_the_rest(choice, index, needed, sentences.size, told, needs, sentences, actions)
      news_brings_the_rest(choice, told, sentences.size, sentences, actions, reader)
      pigeonhole(both, j => sentences.get(j), choice.map(sentence => some(sentence)))
    }
  }
}

proof fn start_brings_the_rest(
  choice: [Sentence],
  start: Size,
  found: Set<Size>,
  end: Int,
  told: Set<Size>,
  needs: [List<Size>],
  sentences: [Sentence],
  actions: Map<Text, Action>,
) {
  require ranking.is_worst_first(sentences, actions)
    and are_needs_of(needs, sentences, sentences.size, actions)
  require room.has_all_it_needs(choice, sentences, actions)
  require are_reached_from(start, found, needs, told) and choice.has(sentences[start])
  decreases end

  claim every j in found {
    if j < end { choice.has(sentences[j]) }
  }

  if end > 0 {
    start_brings_the_rest(choice, start, found, end - 1, told, needs, sentences, actions)
  }
}

// Following the direct needs reaches every later change to an object.
proof fn needs_reach_all(
  end: Int,
  told: Set<Size>,
  needs: [List<Size>],
  sentences: [Sentence],
  actions: Map<Text, Action>,
) {
  require are_needs_of(needs, sentences, sentences.size, actions) and end <= sentences.size
  require every i in told {
    i < needs.size and every j in needs[i] { told.has(j) }
  }

  decreases end

  claim every j in 0..end {
    every i in 0..j {
      if told.has(i) and may_undo(sentences[i], sentences[j], actions) { told.has(j) }
    }
  }

  if end > 0 { needs_reach_all(end - 1, told, needs, sentences, actions) }
}

// Those of the first few sentences that are chosen, or those that aren't.
spec fn picked(sentences: [Sentence], chosen: Set<Size>, end: Int, is_chosen: Bool) -> [Sentence] {
  if end <= 0 or end > sentences.size { return [] }
  before = picked(sentences, chosen, end - 1, is_chosen)
  if chosen.has(end - 1) == is_chosen { before + [sentences[end - 1]] } else { before }
}

proof fn picked_are_chosen(sentences: [Sentence], chosen: Set<Size>, end: Int, is_chosen: Bool) {
  spec those = picked(sentences, chosen, end, is_chosen)

  require 0 <= end <= sentences.size

  claim every i in 0..end {
    if chosen.has(i) == is_chosen { those.has(sentences[i]) }
  }

  claim every sentence in those {
    any i in 0..end { chosen.has(i) == is_chosen and sentences[i] == sentence }
  }

  if end > 0 { picked_are_chosen(sentences, chosen, end - 1, is_chosen) }
}

proof fn each_is_picked_once(sentences: [Sentence], chosen: Set<Size>, end: Int) {
  spec told = picked(sentences, chosen, end, true)

  require 0 <= end <= sentences.size

  claim told.size == chosen.keys().count(index => index < end)
  claim is_permutation(told + picked(sentences, chosen, end, false), sentences[..end])

  if end > 0 { each_is_picked_once(sentences, chosen, end - 1) }
}

proof fn crowded_out_cannot_fit(
  index: Int,
  chosen: Set<Size>,
  told: [Sentence],
  all: [Sentence],
  actions: Map<Text, Action>,
  limit: Size,
  reader: Text,
) {
  require ranking.is_worst_first(all, actions)
    and is_crowded_out(index, chosen, all, actions, limit, reader)
  require every j in 0..all.size {
    if chosen.has(j) { told.has(all[j]) }
  }

  claim room.cannot_fit(
    room.better_news(all[index], told, actions, reader) + [all[index]],
    all,
    actions,
    limit,
  )
}

proof fn split_is_fair(
  all: [Sentence],
  chosen: Set<Size>,
  told: [Sentence],
  left_out: [Sentence],
  actions: Map<Text, Action>,
  limit: Size,
  reader: Text,
) {
  require ranking.is_worst_first(all, actions) and has_later_changes(chosen, all, actions)
  require is_settled_from(0, chosen, all, actions, limit, reader)
  require told == picked(all, chosen, all.size, true)
  require left_out == picked(all, chosen, all.size, false)

  claim told.size == chosen.size and is_permutation(told + left_out, all)
  claim ranking.are_best(told, left_out, all, actions, reader)
  claim if ranking.are_distinct(all) { room.skips_own(told, actions, reader) }
  claim if ranking.are_distinct(all) { room.gives_room_by_rank(told, all, actions, limit, reader) }

  claim every sentence in all[max(all.size - limit, 0)..] {
    is_own(sentence, reader) or told.has(sentence)
  }

  claim if ranking.can_skip_all(all, actions, reader) {
    told.size == limit or every sentence in left_out { is_own(sentence, reader) }
  }

  each_is_picked_once(all, chosen, all.size)
  picked_are_chosen(all, chosen, all.size, true)
  picked_are_chosen(all, chosen, all.size, false)
  if ranking.are_distinct(all) {
    prove every i in 0..all.size {
      if not chosen.has(i) and not is_own(all[i], reader) {
        room.cannot_fit(
          room.better_news(all[i], told, actions, reader) + [all[i]],
          all,
          actions,
          limit,
        )
      }
    } by {
      crowded_out_cannot_fit(i, chosen, told, all, actions, limit, reader)
    }
  }
}
