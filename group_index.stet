// Looks up which group an event is in.

import ./groups { are_positions }

pub type GroupIndex { by_position: List<Size?>, pub readonly group_count: Size }
  claim every found in @by_position {
    if found is some(index) { index < @group_count }
  }

// The groups shouldn't share an event.
pub fn GroupIndex.of(groups: [List<Size>], event_count: Size) -> GroupIndex {
  proved require are_positions(groups, event_count)
  claim result.group_count == groups.size

  var by_position: List<Size?> = List.filled(event_count, none)
  for index, group in groups {
    for position in group { by_position[position] = index }
  }

  GroupIndex { by_position, group_count: groups.size }
}

// Returns the index of the group that has this position, if any does.
pub fn GroupIndex.find(self, position: Int) -> Size? {
  claim if result is some(index) { index < @group_count }

  try @by_position.get(position)
}
