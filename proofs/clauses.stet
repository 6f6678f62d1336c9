// The terms that say what clauses.stet finds.

part of clauses

spec fn can_be_told(group: [Size], events: [Event], actions: Map<Text, Action>) -> Bool {
  is_complete(group, events)
    and is_ascending(group)
    and if is_sensitive_at(group[0], events, actions) {
      is_unbroken(group, events) and honesty.takes_nothing_back(group, events)
    }
}

// The action and objects are just those of the clause's events.
pub spec fn has_ids_of_its_events(clause: Clause, events: [Event]) -> Bool {
  clause.objects.all_distinct(id => id)
    and 0 < clause.objects.size <= clause.events.size
    and (every position in clause.events {
      position < events.size
        and events[position].action == clause.action
        and clause.objects.has(events[position].object)
    })
    and every object in clause.objects {
      any position in clause.events { events[position].object == object }
    }
}

pub spec fn is_clause(clause: Clause, events: [Event], actions: Map<Text, Action>) -> Bool {
  can_be_told(clause.events, events, actions) and has_ids_of_its_events(clause, events)
}

pub spec fn times_in_clauses(clauses: [Clause], position: Size) -> Int {
  clauses.sum(clause => clause.events.count_of(position))
}

pub proof fn clause_events_add_up(clauses: [Clause], position: Size) {
  claim clauses.flat_map(clause => clause.events).count_of(position)
    == times_in_clauses(clauses, position)
}
