import ./helpers { events_of }

fn groups(text: Str) -> List<List<Size>> {
  events = events_of(text)
  group_into_blocks(events, List.filled_by(events.size, position => position))
}

test "actors who did the same to the same objects are one group" {
  expect groups("Ana edit budget, Ben edit plan, Ben edit budget, Ana edit plan") == [[0, 1, 2, 3]]
}

test "a missing combination splits the group" {
  expect groups("Ana edit budget, Ana edit plan, Ben edit budget") == [[0, 1], [2]]
}

test "different actions are never joined" {
  expect groups("Ana edit plan, Ana like plan") == [[0], [1]]
}

test "an event that repeats stays with the first" {
  expect groups("Ana edit plan, Ben edit budget, Ana edit plan") == [[0, 2], [1]]
}

test "the largest block is taken first, though each of its actors did more" {
  expect groups("Ana edit x, Ana edit a, Ana edit b, Ben edit a, Ben edit b, Ben edit y")
    == [[1, 2, 3, 4], [0], [5]]
}

test "a block that has shrunk waits for a larger one" {
  column = "Ana edit a, Ben edit a, Cy edit a, Di edit a, Ed edit a"
  expect groups("{column}, Ana edit b, Ana edit c, Ana edit d, Flo edit b")
    == [[0, 1, 2, 3, 4], [5, 6, 7], [8]]
  expect groups("{column}, Ana edit b, Ana edit c, Flo edit x, Flo edit y, Flo edit z")
    == [[0, 1, 2, 3, 4], [7, 8, 9], [5, 6]]
}

test "an actor who is also an object isn't mistaken for one" {
  expect groups("Ana follow Ben, Ben follow Ana") == [[0], [1]]
}

test "only the given positions are grouped" {
  expect group_into_blocks(events_of("Ana edit a, Ana edit b, Ana edit c"), [0, 2]) == [[0, 2]]
}
