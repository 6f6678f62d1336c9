import ./helpers { events_of, sample_actions }

fn sets(text: Str) -> List<Size> {
  // `summarize` refuses an unknown action before it groups anything.
  require events_of(text).all(event => sample_actions().has(event.action))

  find_sets(events_of(text), sample_actions())
}

test "events on one object are linked, whoever did what" {
  expect sets("Ana close a, Cy close b, Ben reopen a") == [0, 1, 0]
}

test "events on different objects have to share both their person and their action" {
  expect sets("Ana close a, Ana reopen b, Ben close c, Ana close d") == [0, 1, 2, 0]
}

test "a later event can link two sets" {
  expect sets("Ana close a, Ben close b, Ben close c, Cy reopen c, Cy reopen a") == [0, 0, 0, 0, 0]
}

test "an event that isn't order-sensitive links nothing" {
  expect sets("Ana close a, Cy edit a, Cy edit b, Ben close b") == [0, 1, 2, 3]
}

test "a person isn't linked to what's done to them" {
  expect sets("Ana close Ben, Ben close a") == [0, 1]
}
