import ./helpers { events_of }

fn merged(text: Str, take groups: List<List<Size>>) -> List<List<Size>> {
  require groups.all(group => group.all(position => position < events_of(text).size))

  events = events_of(text)
  merge_neighbors(groups, Timeline.of(events), events).map(group => group.sorted()).sorted()
}

test "groups on the same objects are merged, unless they're different actions" {
  expect merged("Ana close a, Ana close b, Ben close b, Ben close a", [[2, 3], [0, 1]])
    == [[0, 1, 2, 3]]
  expect merged("Ana close a, Ben reopen a", [[0], [1]]) == [[0], [1]]
}

test "overlapping groups are only merged if every combination happened" {
  expect merged("Ana close a, Ana close b, Ana close b, Ana close c", [[0, 1], [2, 3]])
    == [[0, 1, 2, 3]]
  expect merged("Ana close a, Ana close b, Ben close b", [[0, 1], [2]]) == [[0, 1], [2]]
}

test "a repeat joins the group that it repeats, unless it takes something back" {
  grid = "Ana close a, Ana close b, Ben close a, Ben close b"
  expect merged("{grid}, Ben close a", [[0, 1, 2, 3], [4]]) == [[0, 1, 2, 3, 4]]
  expect merged("{grid}, Ana close a", [[0, 1, 2, 3], [4]]) == [[0, 1, 2, 3], [4]]
}

test "groups aren't merged across an event on one of their objects" {
  history = "Ana close a, Ana close b, Ben close a, Cy like {each("a", "b")}, Ben close b"
  expect merged(history, [[0, 1], [2, 4]]) == [[0, 1], [2, 4]]
}

test "a chain of any length is merged up to where somebody takes it back" {
  people = each(2..20)
  history = List.filled_by(people + 2, n => "user{n % people} close a").join(", ")
  expect merged(history, List.filled_by(people + 2, position => [position]))
    == [List.filled_by(people, position => position), [people, people + 1]]
}
