// The terms and lemmas that the proofs in linking.stet use.

part of linking

// No event is put with one that no chain of links connects it to.
spec fn only_follows_links(set_of: [Size], events: [Event], actions: Map<Text, Action>) -> Bool {
  every linked: List<Size> {
    if is_whole(linked, events, actions) { has_whole_sets(linked, set_of) }
  }
}

spec fn has_whole_sets(linked: [Size], set_of: [Size]) -> Bool {
  every position, set in set_of { linked.has(position) == linked.has(set) }
}

// Each event's set is given by one of its events, and the sets are exactly the linked ones.
spec fn are_sets(set_of: [Size], events: [Event], actions: Map<Text, Action>) -> Bool {
  set_of.size == events.size
    and (every set in set_of { set < events.size })
    and only_follows_links(set_of, events, actions)
    and every a in 0..events.size {
      every b in 0..events.size {
        if are_linked(a, b, events, actions) { set_of[a] == set_of[b] }
      }
    }
}

spec fn stay_in_sets(groups: [List<Size>], set_of: [Size]) -> Bool {
  every group in groups {
    group.size > 0 and group[0] < set_of.size and every position in group {
      position < set_of.size and set_of[position] == set_of[group[0]]
    }
  }
}

spec fn set_for(group: [Size], set_of: [Size]) -> Int {
  if group.size > 0 and group[0] < set_of.size { set_of[group[0]] } else { -1 }
}

spec fn count_in_set(groups: [List<Size>], set_of: [Size], set: Int) -> Int {
  groups.count(group => set_for(group, set_of) == set)
}

// Each event is marked just if its set has fewer groups in the proposal.
spec fn marks_savings(
  saves: [Bool],
  by_object: [List<Size>],
  proposed: [List<Size>],
  set_of: [Size],
) -> Bool {
  saves.size == set_of.size and every position, set in set_of {
    saves[position] == (count_in_set(proposed, set_of, set) < count_in_set(by_object, set_of, set))
  }
}

spec fn picked(groups: [List<Size>], saves: [Bool], wanted: Bool) -> [List<Size>] {
  groups.filter(group => group.size > 0 and saves.get(group[0]) == wanted)
}

spec fn mix(by_object: [List<Size>], proposed: [List<Size>], saves: [Bool]) -> [List<Size>] {
  picked(by_object, saves, false) + picked(proposed, saves, true)
}

// Two events of a group are linked through the one that has the first's actor and the second's
// object.
proof fn groups_stay_in_sets(
  groups: [List<Size>],
  set_of: [Size],
  events: [Event],
  actions: Map<Text, Action>,
) {
  require is_grouping(groups, events, actions) and are_sets(set_of, events, actions)

  claim stay_in_sets(groups, set_of)

  prove every group in groups { times_in(groups, group[0]) > 0 }
  prove every group in groups { is_sensitive_at(group[0], events, actions) }
}

proof fn picking_keeps_events(groups: [List<Size>], saves: [Bool], wanted: Bool, position: Size) {
  require every group in groups {
    every own in group { saves.get(own) == saves.get(group[0]) }
  }

  claim times_in(picked(groups, saves, wanted), position)
    == if saves.get(position) == wanted { times_in(groups, position) } else { 0 }

  if groups.size > 0 {
    picking_keeps_events(groups[..groups.size - 1], saves, wanted, position)
  }
}

proof fn mix_is_grouping(
  by_object: [List<Size>],
  proposed: [List<Size>],
  saves: [Bool],
  set_of: [Size],
  events: [Event],
  actions: Map<Text, Action>,
) {
  require is_grouping(by_object, events, actions) and is_grouping(proposed, events, actions)
  require stay_in_sets(by_object, set_of) and stay_in_sets(proposed, set_of)
  require marks_savings(saves, by_object, proposed, set_of) and set_of.size == events.size

  claim is_grouping(mix(by_object, proposed, saves), events, actions)

  prove every position: Size {
    times_in(mix(by_object, proposed, saves), position)
      == Int(is_sensitive_at(position, events, actions))
  } by {
    picking_keeps_events(by_object, saves, false, position)
    picking_keeps_events(proposed, saves, true, position)
  }
}

// How many of the linked events' groups are in the sets before `end`.
spec fn count_before(groups: [List<Size>], linked: [Size], set_of: [Size], end: Int) -> Int {
  groups.count(
    group => group.size > 0 and linked.has(group[0]) and 0 <= set_for(group, set_of) < end
  )
}

proof fn count_next_set(groups: [List<Size>], linked: [Size], set_of: [Size], set: Size) {
  require has_whole_sets(linked, set_of)

  claim count_before(groups, linked, set_of, set + 1)
    == count_before(groups, linked, set_of, set)
      + if linked.has(set) { count_in_set(groups, set_of, set) } else { 0 }

  if groups.size > 0 {
    count_next_set(groups[..groups.size - 1], linked, set_of, set)
  }
}

proof fn picking_keeps_set(
  groups: [List<Size>],
  saves: [Bool],
  set_of: [Size],
  set: Size,
  is_picked: Bool,
) {
  require saves.size == set_of.size
  require every position, own in set_of {
    if own == set { saves[position] == is_picked }
  }

  claim count_in_set(picked(groups, saves, true), set_of, set)
    == if is_picked { count_in_set(groups, set_of, set) } else { 0 }

  if groups.size > 0 {
    picking_keeps_set(groups[..groups.size - 1], saves, set_of, set, is_picked)
  }
}

// Set by set, fewer groups come in than go out, unless none do either.
proof fn savings_add_up(
  by_object: [List<Size>],
  proposed: [List<Size>],
  saves: [Bool],
  set_of: [Size],
  linked: [Size],
  end: Size,
) {
  require marks_savings(saves, by_object, proposed, set_of) and has_whole_sets(linked, set_of)

  spec added = count_before(picked(proposed, saves, true), linked, set_of, end)
  spec removed = count_before(picked(by_object, saves, true), linked, set_of, end)

  claim added < removed or (added == 0 and removed == 0)

  decreases end

  if end > 0 {
    set = end - 1
    is_picked = count_in_set(proposed, set_of, set) < count_in_set(by_object, set_of, set)
    savings_add_up(by_object, proposed, saves, set_of, linked, set)

    // The next set's groups come in and go out together, or not at all.
    count_next_set(picked(by_object, saves, true), linked, set_of, set)
    count_next_set(picked(proposed, saves, true), linked, set_of, set)
    picking_keeps_set(by_object, saves, set_of, set, is_picked)
    picking_keeps_set(proposed, saves, set_of, set, is_picked)
  }
}

proof fn count_all_sets(groups: [List<Size>], linked: [Size], set_of: [Size]) {
  require stay_in_sets(groups, set_of) and every set in set_of { set < set_of.size }

  claim count_before(groups, linked, set_of, set_of.size) == groups_of(linked, groups).size
}

proof fn mix_saves_for(
  by_object: [List<Size>],
  proposed: [List<Size>],
  saves: [Bool],
  set_of: [Size],
  linked: [Size],
) {
  require marks_savings(saves, by_object, proposed, set_of) and has_whole_sets(linked, set_of)
  require stay_in_sets(by_object, set_of) and stay_in_sets(proposed, set_of)
  require set_of.size <= 1 << 56 and every set in set_of { set < set_of.size }

  spec own = groups_of(linked, mix(by_object, proposed, saves))

  claim is_fewer_or_same(own, groups_of(linked, by_object))

  kept = picked(by_object, saves, false)
  removed = picked(by_object, saves, true)
  added = picked(proposed, saves, true)
  savings_add_up(by_object, proposed, saves, set_of, linked, set_of.size)
  count_all_sets(removed, linked, set_of)
  count_all_sets(added, linked, set_of)
  prove is_permutation(kept + removed, by_object)
  prove is_permutation(groups_of(linked, kept + removed), groups_of(linked, by_object))
  prove groups_of(linked, kept + removed) == groups_of(linked, kept) + groups_of(linked, removed)
  prove own == groups_of(linked, kept) + groups_of(linked, added)
}

proof fn mix_only_saves(
  by_object: [List<Size>],
  proposed: [List<Size>],
  saves: [Bool],
  set_of: [Size],
  events: [Event],
  actions: Map<Text, Action>,
) {
  require marks_savings(saves, by_object, proposed, set_of) and are_sets(set_of, events, actions)
  require stay_in_sets(by_object, set_of)
    and stay_in_sets(proposed, set_of)
    and set_of.size <= 1 << 56

  claim only_regroups_to_save(mix(by_object, proposed, saves), by_object, events, actions)

  prove every linked: List<Size> {
    if is_whole(linked, events, actions) {
      is_fewer_or_same(
        groups_of(linked, mix(by_object, proposed, saves)),
        groups_of(linked, by_object),
      )
    }
  } by {
    mix_saves_for(by_object, proposed, saves, set_of, linked)
  }
}

pub proof fn others_are_not_linked(
  groups: [List<Size>],
  others: [List<Size>],
  by_object: [List<Size>],
  events: [Event],
  actions: Map<Text, Action>,
) {
  require only_regroups_to_save(groups, by_object, events, actions)
  require every group in others {
    group.size > 0 and not is_sensitive_at(group[0], events, actions)
  }

  claim only_regroups_to_save(groups + others, by_object, events, actions)

  prove every linked: List<Size> {
    if is_whole(linked, events, actions) {
      groups_of(linked, groups + others) == groups_of(linked, groups)
    }
  }
}

pub proof fn order_is_ignored(
  groups: [List<Size>],
  reordered: [List<Size>],
  by_object: [List<Size>],
  events: [Event],
  actions: Map<Text, Action>,
) {
  require only_regroups_to_save(groups, by_object, events, actions)
    and is_permutation(reordered, groups)

  claim only_regroups_to_save(reordered, by_object, events, actions)

  prove every linked: List<Size> {
    if is_whole(linked, events, actions) {
      is_fewer_or_same(groups_of(linked, reordered), groups_of(linked, by_object))
    }
  } by {
    prove is_permutation(groups_of(linked, reordered), groups_of(linked, groups))
  }
}
