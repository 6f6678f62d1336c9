// States what the two ways of grouping have to find. A group is a list of positions in the events.

import ./activity { Action, Event }
import ./rules/honesty { takes_nothing_back }
import ./rules/terms { is_ascending, is_sensitive_at }

// One sentence can tell these events without implying any other: they have one action, and each of
// their actors did it to each of their objects.
pub spec fn is_complete(group: [Size], events: [Event]) -> Bool {
  group.size > 0 and (every position in group { position < events.size }) and every a in group {
    every b in group {
      events[a].action == events[b].action
        and has_event(group, events, events[a].actor, events[b].object)
    }
  }
}

pub spec fn has_event(group: [Size], events: [Event], actor: Text, object: Text) -> Bool {
  any position in group {
    position < events.size and events[position].actor == actor and events[position].object == object
  }
}

// Whatever happens to one of the group's objects between two of its events is in the group.
pub spec fn is_unbroken(group: [Size], events: [Event]) -> Bool {
  every earlier in group {
    every later in group {
      every own in group {
        every position, event in events {
          if earlier < position < later
              and own < events.size
              and event.object == events[own].object {
            group.has(position)
          }
        }
      }
    }
  }
}

pub spec fn are_positions(groups: [List<Size>], event_count: Int) -> Bool {
  every group in groups {
    every position in group { position < event_count }
  }
}

// How many times the groups have this position.
pub spec fn times_in(groups: [List<Size>], position: Size) -> Int {
  groups.sum(group => group.count_of(position))
}

// One clause can tell these events, though their action is order-sensitive.
pub spec fn is_group(group: [Size], events: [Event]) -> Bool {
  is_complete(group, events)
    and is_unbroken(group, events)
    and takes_nothing_back(group, events)
    and is_ascending(group)
}

// Each group can be told, and each order-sensitive event is in exactly one.
pub spec fn is_grouping(groups: [List<Size>], events: [Event], actions: Map<Text, Action>) -> Bool {
  (every group in groups { is_group(group, events) }) and every position: Size {
    times_in(groups, position) == Int(is_sensitive_at(position, events, actions))
  }
}
