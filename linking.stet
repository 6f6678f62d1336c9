// Judges each linked set of events as a whole, to choose between two ways of grouping it.
// rules/links.stet says which events are linked.

part proofs/linking

import ./activity { Action, Event }
import ./groups { is_grouping, times_in }
import ./rules/links { are_linked, groups_of, is_fewer_or_same, is_whole, only_regroups_to_save }
import ./rules/terms { is_sensitive_at }
import ./union_find { UnionFind }

// Takes each linked set's groups from `proposed` if that has fewer, and otherwise from `by_object`.
pub fn choose(
  take by_object: List<List<Size>>,
  take proposed: List<List<Size>>,
  events: [Event],
  actions: Map<Text, Action>,
) -> List<List<Size>> {
  proved require every event in events { actions.has(event.action) }
  proved require is_grouping(by_object, events, actions) and is_grouping(proposed, events, actions)
  claim is_grouping(result, events, actions)
  claim only_regroups_to_save(result, old by_object, events, actions)

  set_of = find_sets(events, actions)
  before = count_by_set(by_object, set_of)
  after = count_by_set(proposed, set_of)
  saves = set_of.map(set => after[set] < before[set])

  // No group of either kind spans two sets, so each event is kept from exactly one of the lists.
  proof groups_stay_in_sets(by_object, set_of, events, actions)
  proof groups_stay_in_sets(proposed, set_of, events, actions)
  proof mix_is_grouping(by_object, proposed, saves, set_of, events, actions)
  proof mix_only_saves(by_object, proposed, saves, set_of, events, actions)
  by_object.retain(group => not saves[group[0]])
  proposed.retain(group => saves[group[0]])
  by_object + proposed
}

// Returns how many groups each set has.
fn count_by_set(groups: [List<Size>], set_of: [Size]) -> List<Int> {
  proved require every group in groups { group.size > 0 and group[0] < set_of.size }
  proved require every set in set_of { set < set_of.size }
  claim result.size == set_of.size
  claim every set, count in result { count == count_in_set(groups, set_of, set) }

  var counts = List.filled(set_of.size, 0)
  for group in groups { counts[set_of[group[0]]] += 1 }
  counts
}

// Returns, for each event, the position of the first in its linked set. An event that isn't
// order-sensitive gets its own position.
fn find_sets(events: [Event], actions: Map<Text, Action>) -> List<Size> {
  proved require every event in events { actions.has(event.action) }
  claim are_sets(result, events, actions)

  var sets = UnionFind.new(events.size)
  var first_on = Map<Str, Size>(), first_by = Map<(Str, Str), Size>()
  for position, event in events {
    // Only linked events are in one set, and each event so far is with the first that shares its
    // object, and the first that shares its person and action.
    invariant sets.roots.size == events.size and only_follows_links(sets.roots, events, actions)
    invariant every object, first in first_on {
      is_sensitive_at(first, events, actions) and events[first].object == object
    }

    invariant every key, first in first_by {
      is_sensitive_at(first, events, actions)
        and events[first].actor == key.0
        and events[first].action == key.1
    }

    invariant every done in 0..position {
      if is_sensitive_at(done, events, actions) {
        first_on.get(events[done].object) is some(first) and sets.roots[first] == sets.roots[done]
      }
    }

    invariant every done in 0..position {
      if is_sensitive_at(done, events, actions) {
        first_by.get((events[done].actor, events[done].action)) is some(first)
          and sets.roots[first] == sets.roots[done]
      }
    }

    if not actions[event.action].is_order_sensitive { continue }
    sets.union(position, first_on.get_or_insert(event.object, position))
    sets.union(position, first_by.get_or_insert((event.actor, event.action), position))
  }

  sets.all_roots()
}
