// Order-sensitive events are linked if they share an object, or both their person and their action,
// or if a chain of such links connects them. No clause has events of two linked sets.

import ./activity { Action, Event }
import ./groups { is_sensitive_at }
import ./turns { is_grouping }
import ./union_find { UnionFind }

pub spec fn are_linked(a: Size, b: Size, events: [Event], actions: Map<Text, Action>) -> Bool {
  is_sensitive_at(a, events, actions)
    and is_sensitive_at(b, events, actions)
    and (events[a].object == events[b].object
      or (events[a].actor == events[b].actor and events[a].action == events[b].action))
}

// These are all the events of one linked set, or of several.
pub spec fn is_whole(linked: [Size], events: [Event], actions: Map<Text, Action>) -> Bool {
  every own in linked {
    is_sensitive_at(own, events, actions) and every other in 0..events.size {
      if are_linked(own, other, events, actions) { linked.has(other) }
    }
  }
}

pub spec fn groups_of(linked: [Size], groups: [List<Size>]) -> [List<Size>] {
  groups.filter(group => group.size > 0 and linked.has(group[0]))
}

// Each linked set is in fewer groups than it is by object, or else in just the same ones.
pub spec fn only_regroups_to_save(
  groups: [List<Size>],
  by_object: [List<Size>],
  events: [Event],
  actions: Map<Text, Action>,
) -> Bool {
  every linked: List<Size> {
    if is_whole(linked, events, actions) {
      groups_of(linked, groups).size < groups_of(linked, by_object).size
        or is_permutation(groups_of(linked, groups), groups_of(linked, by_object))
    }
  }
}

// Takes each linked set's groups from `proposed` if that has fewer, and otherwise from `by_object`.
pub fn choose(
  take by_object: List<List<Size>>,
  take proposed: List<List<Size>>,
  events: [Event],
  actions: Map<Text, Action>,
) -> List<List<Size>> {
  proved require every event in events { actions.has(event.action) }
  proved require is_grouping(by_object, events, actions) and is_grouping(proposed, events, actions)
  claim is_grouping(result, events, actions)
  claim only_regroups_to_save(result, old by_object, events, actions)

  set_of = find_sets(events, actions)
  before = count_by_set(by_object, set_of)
  after = count_by_set(proposed, set_of)
  saves = set_of.map(set => after[set] < before[set])
  by_object.retain(group => not saves[group[0]])
  proposed.retain(group => saves[group[0]])
  by_object + proposed
}

// Returns how many groups each set has.
fn count_by_set(groups: [List<Size>], set_of: [Size]) -> List<Int> {
  var counts = List.filled(set_of.size, 0)
  for group in groups { counts[set_of[group[0]]] += 1 }
  counts
}

// Returns, for each event, the position of the first in its linked set. An event that isn't
// order-sensitive gets its own position.
fn find_sets(events: [Event], actions: Map<Text, Action>) -> List<Size> {
  proved require every event in events { actions.has(event.action) }

  var sets = UnionFind.new(events.size)
  var first_on = Map<Str, Size>(), first_by = Map<(Str, Str), Size>()
  for position, event in events {
    if not actions[event.action].is_order_sensitive { continue }
    sets.union(position, first_on.get_or_insert(event.object, position))
    sets.union(position, first_by.get_or_insert((event.actor, event.action), position))
  }

  var set_of = List<Size>()
  for position in 0..events.size { set_of.push(sets.find(position)) }
  set_of
}
