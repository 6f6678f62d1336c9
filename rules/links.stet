// States when events may be grouped otherwise than by object.
//
// Order-sensitive events are linked if they share an object, or both their person and their action,
// or if a chain of such links connects them. No clause has events of two linked sets.

import ../activity { Action, Event }
import ./terms { is_sensitive_at }

pub spec fn are_linked(a: Size, b: Size, events: [Event], actions: Map<Text, Action>) -> Bool {
  is_sensitive_at(a, events, actions)
    and is_sensitive_at(b, events, actions)
    and (events[a].object == events[b].object
      or (events[a].actor == events[b].actor and events[a].action == events[b].action))
}

// These are all the events of one linked set, or of several.
pub spec fn is_whole(linked: [Size], events: [Event], actions: Map<Text, Action>) -> Bool {
  every own in linked {
    is_sensitive_at(own, events, actions) and every other in 0..events.size {
      if are_linked(own, other, events, actions) { linked.has(other) }
    }
  }
}

pub spec fn groups_of(linked: [Size], groups: [List<Size>]) -> [List<Size>] {
  groups.filter(group => group.size > 0 and linked.has(group[0]))
}

pub spec fn is_fewer_or_same(groups: [List<Size>], others: [List<Size>]) -> Bool {
  groups.size < others.size or is_permutation(groups, others)
}

// Each linked set is in fewer groups than it is by object, or else in just the same ones.
pub spec fn only_regroups_to_save(
  groups: [List<Size>],
  by_object: [List<Size>],
  events: [Event],
  actions: Map<Text, Action>,
) -> Bool {
  every linked: List<Size> {
    if is_whole(linked, events, actions) {
      is_fewer_or_same(groups_of(linked, groups), groups_of(linked, by_object))
    }
  }
}
