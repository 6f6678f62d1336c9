// The lemmas that the proofs in ranking.stet use.

part of ranking

// Neither rule on room depends on the order of the lists, and the one on rank implies the other.
proof fn ranked_room_is_not_wasted(
  told: [Sentence],
  sorted: [Sentence],
  unordered: [Sentence],
  all: [Sentence],
  actions: Map<Text, Action>,
  limit: Size,
  skipped: Text?,
) {
  require is_permutation(told, unordered) and is_permutation(sorted, all)

  claim if gives_room_by_rank(unordered, sorted, actions, limit, skipped) {
    gives_room_by_rank(told, all, actions, limit, skipped)
      and wastes_no_room(told, all, actions, limit, skipped)
  }

  prove every sentence in all {
    if cannot_fit(
      better_news(sentence, unordered, actions, skipped) + [sentence],
      sorted,
      actions,
      limit,
    ) {
      cannot_fit(better_news(sentence, told, actions, skipped) + [sentence], all, actions, limit)
        and cannot_fit(told + [sentence], all, actions, limit)
    }
  }
}
