// The terms and the lemma that the proofs in ranking.stet and skipping.stet use.

part of ranking

// The limit on the objects shows that a sentence's weight can't overflow.
pub spec fn can_rank(sentence: Sentence, actions: Map<Text, Action>) -> Bool {
  sentence.events.size > 0
    and actions.has(sentence.action)
    and object_count(sentence) <= sentence.events.size
}

pub spec fn is_worst_first(sentences: [Sentence], actions: Map<Text, Action>) -> Bool {
  every j in 0..sentences.size {
    every i in 0..j { is_kept_over(sentences[j], sentences[i], actions) }
  }
}

pub spec fn are_distinct(sentences: [Sentence]) -> Bool {
  sentences.all_distinct(sentence => sentence)
}

// None of the skipped actor's own sentences can undo anything.
pub spec fn can_skip_all(
  sentences: [Sentence],
  actions: Map<Text, Action>,
  skipped: Text?,
) -> Bool {
  every sentence in sentences {
    not (is_own(sentence, skipped) and is_sensitive(sentence, actions))
  }
}

// Only a change can need more room than its own, and only if the skipped actor made one too.
pub spec fn may_be_passed_over(
  sentence: Sentence,
  all: [Sentence],
  actions: Map<Text, Action>,
  skipped: Text?,
) -> Bool {
  is_sensitive(sentence, actions) and not can_skip_all(all, actions, skipped)
}

// A better sentence is only left out if it undoes nothing that's told, and is either the skipped
// actor's own or one that may be passed over.
pub spec fn are_best(
  told: [Sentence],
  left_out: [Sentence],
  all: [Sentence],
  actions: Map<Text, Action>,
  skipped: Text?,
) -> Bool {
  every kept in told {
    every other in left_out {
      is_kept_over(kept, other, actions)
        or (not may_undo(kept, other, actions)
          and (is_own(other, skipped) or may_be_passed_over(other, all, actions, skipped)))
    }
  }
}

// Neither rule on room depends on the order of the lists, and the one on rank implies the other.
proof fn ranked_room_is_not_wasted(
  told: [Sentence],
  sorted: [Sentence],
  unordered: [Sentence],
  all: [Sentence],
  actions: Map<Text, Action>,
  limit: Size,
  skipped: Text?,
) {
  require is_permutation(told, unordered) and is_permutation(sorted, all)

  claim if gives_room_by_rank(unordered, sorted, actions, limit, skipped) {
    gives_room_by_rank(told, all, actions, limit, skipped)
      and wastes_no_room(told, all, actions, limit, skipped)
  }

  prove every sentence in all {
    if cannot_fit(
      better_news(sentence, unordered, actions, skipped) + [sentence],
      sorted,
      actions,
      limit,
    ) {
      cannot_fit(better_news(sentence, told, actions, skipped) + [sentence], all, actions, limit)
        and cannot_fit(told + [sentence], all, actions, limit)
    }
  }
}
