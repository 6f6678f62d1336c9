// Groups the changes, which are the events of order-sensitive actions.
//
// Grouping by object makes a clause for each mix of people, so overlapping batches fall to pieces:
// "Ana approved A. Ana and Ben approved B. Ben approved C." Grouping by turn keeps them whole:
// "Ana approved A and B. Ben approved B and C." This tries both, and keeps turns where they save.

import ./activity { Action, Event }
import ./groups { is_grouping }
import ./linking
import ./merging
import ./rules/links
import ./runs
import ./timeline { Timeline }
import ./turns

// Returns each group as a rising list of positions.
pub fn group_changes(events: [Event], actions: Map<Text, Action>) -> List<List<Size>> {
  proved require every event in events { actions.has(event.action) }
  claim is_grouping(result, events, actions)
  claim links.only_regroups_to_save(result, runs.group_by_object(events, actions), events, actions)

  by_object = runs.group_by_object(events, actions)

  // This only saves time. It takes two turns to overlap, and they're only proposed in place of
  // more groups than that.
  if by_object.size <= 2 { return by_object }

  timeline = Timeline.of(events)
  proposed = turns.propose(by_object, timeline, events, actions) else return by_object
  merged = merging.fully_merged(proposed, timeline, events, actions)

  // The groups that turns were taken from may have other events too, and then they stay. So only a
  // whole linked set shows whether anything was saved.
  linking.choose(by_object, merged, events, actions)
}
