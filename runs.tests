import ./helpers { events_of, sample_actions }

fn groups(text: Str) -> List<List<Size>> {
  // `summarize` refuses an unknown action before it groups anything.
  require events_of(text).all(event => sample_actions().has(event.action))

  group_by_object(events_of(text), sample_actions()).sorted()
}

fn regrouped(text: Str, proposed: [List<Size>]) -> List<List<Size>> {
  require events_of(text).all(event => sample_actions().has(event.action))
  require proposed.all(group => group.all(position => position < events_of(text).size))

  regroup(proposed, events_of(text), sample_actions()).sorted()
}

test "consecutive events on an object are merged, whoever did them" {
  expect groups("Ana close a, Ben close a, Cy close a") == [[0, 1, 2]]
}

test "a repeat after somebody else starts a new run, which can merge with other objects'" {
  expect groups("Ana close a, Ben close a, Ana close a") == [[0, 1], [2]]
  expect groups("Ana close a, Ben close a, Ana close a, Ana close b") == [[0, 1], [2, 3]]
}

test "an action isn't merged across its opposite" {
  expect groups("Ana close a, Ben reopen a, Ana close a") == [[0], [1], [2]]
}

test "an event that isn't order-sensitive still comes between" {
  expect groups("Ana close a, Cy like a, Ben close a") == [[0], [2]]
}

test "an event on another object doesn't come between" {
  expect groups("Ana close a, Cy reopen b, Ben close a") == [[0, 2], [1]]
}

test "objects are merged when they have the same actors, in any order" {
  expect groups("Ana close a, Ben close b, Ben close a, Ana close b") == [[0, 1, 2, 3]]
  expect groups("Ana close a, Ana close b, Ben close b") == [[0], [1, 2]]
}

test "objects aren't merged across an event on either of them" {
  expect groups("Ana close a, Ben reopen a, Ana close b") == [[0], [1], [2]]
  expect groups("Ana close a, Ben reopen b, Ana close b") == [[0], [1], [2]]
}

test "events before and after a group don't split it" {
  expect groups("Cy like b, Ana close a, Ana close b, Cy like a") == [[1, 2]]
}

test "a third object isn't merged across an event on the second" {
  expect groups("Ana close a, Ana close b, Cy like b, Ana close c") == [[0, 1], [3]]
}

test "a run can join an earlier group when the latest is cut off" {
  expect groups("Ana close a, Cy like b, Ana close b, Cy like b, Ana close c") == [[0, 4], [2]]
}

test "events that are proposed together stay together" {
  expect regrouped("Ana close a, Ana close b, Ben close b", [[0, 1], [2]]) == [[0, 1], [2]]
  expect regrouped("Ana close a, Ana close b, Cy like b, Ana close c", [[0, 3], [1], [2]])
    == [[0, 3], [1]]
}

test "objects with the same actors are merged, though they're proposed apart" {
  expect regrouped("Ana close a, Ana close b", [[0], [1]]) == [[0, 1]]
}

test "a proposal can't make a group that isn't true" {
  expect regrouped("Ana close a, Ben close b, Ben reopen b", [[0, 1, 2]]) == [[0], [1], [2]]
}
