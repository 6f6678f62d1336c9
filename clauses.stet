// Splits the events into clauses. changes.stet groups the order-sensitive ones, and blocks.stet the
// others.

part proofs/clauses

import ./activity { Action, Clause, Event }
import ./blocks
import ./changes
import ./groups { is_complete, is_unbroken, times_in }
import ./linking
import ./rules/honesty
import ./rules/links
import ./rules/terms { is_ascending, is_sensitive_at }
import ./runs

// Returns clauses that tell each event once, in no particular order.
pub fn find_clauses(events: [Event], actions: Map<Text, Action>) -> List<Clause> {
  proved require every event in events { actions.has(event.action) }
  claim terminates
  claim never panics
  claim every clause in result { is_clause(clause, events, actions) }
  claim every position: Size {
    times_in_clauses(result, position) == Int(position < events.size)
  }

  claim links.only_regroups_to_save(
    result.map(clause => clause.events),
    runs.group_by_object(events, actions),
    events,
    actions,
  )

  groups = group_events(events, actions)
  clauses = groups.map(group => clause_for(group, events))
  prove clauses.map(clause => clause.events) == groups
  clauses
}

fn group_events(events: [Event], actions: Map<Text, Action>) -> List<List<Size>> {
  proved require every event in events { actions.has(event.action) }
  claim every group in result { can_be_told(group, events, actions) }
  claim every position: Size { times_in(result, position) == Int(position < events.size) }
  claim links.only_regroups_to_save(result, runs.group_by_object(events, actions), events, actions)

  var unordered = List<Size>()
  for position, event in events {
    invariant every other: Size {
      unordered.count_of(other)
        == Int(other < position and not is_sensitive_at(other, events, actions))
    }

    if not actions[event.action].is_order_sensitive { unordered.push(position) }
  }

  sensitive = changes.group_changes(events, actions)
  others = blocks.group_into_blocks(events, unordered)
  proof linking.others_are_not_linked(
    sensitive,
    others,
    runs.group_by_object(events, actions),
    events,
    actions,
  )
  sensitive + others
}

fn clause_for(group: [Size], events: [Event]) -> Clause {
  proved require is_complete(group, events)
  claim result.events == group and has_ids_of_its_events(result, events)

  objects = Set.of(group.map(position => events[position].object)).into_list()
  Clause { action: events[group[0]].action, objects, events: group }
}
