import ./helpers { sample_actions }

// Words clauses such as "edit a b, like a" for actors such as "Ana Ben".
fn worded(actors: Str, text: Str, options: Options = Options {}) -> Text {
  clauses = text.split(',').map(entry => {
    (action, objects) = entry.trim().cut(' ')
    if not sample_actions().has(action) { panic("a clause has a known action") }
    Clause { action, objects: ids_in(objects else "", options), events: [] }
  })

  sentence(ids_in(actors, options), clauses, sample_actions(), options)
}

// `summarize` is proved only to pass lists that have ids, each of which has a name.
fn ids_in(text: Str, options: Options) -> List<Text> {
  ids = text.words().map(id => copy id)
  if ids.is_empty() { panic("a list has an id") }
  if options.names is some(names) and not ids.all(id => names.has(id)) { panic("an id has a name") }
  ids
}

test "verbs with the same objects are listed, and never cut short" {
  expect worded("Ana", "edit a, like a") == "Ana edited and likes a."
  expect worded("Ana", "edit a, like a, close a, reopen a", Options { max_names: 2 })
    == "Ana edited, likes, closed and reopened a."
}

test "parts have a comma before the last" {
  expect worded("Ana", "edit a, like b") == "Ana edited a, and likes b."
  expect worded("Ana", "edit a, like b, close b, reopen c")
    == "Ana edited a, likes and closed b, and reopened c."
}

test "only neighbors share their objects" {
  expect worded("Ana", "edit a, like b, close a") == "Ana edited a, likes b, and closed a."
}

test "a clause with an ending is a part by itself" {
  expect worded("Ana", "edit a, finish a, like a") == "Ana edited a, marked a as done, and likes a."
  expect worded("Ana", "finish a, finish a") == "Ana marked a as done, and marked a as done."
}

test "shared objects are worded as the part's first clause has them" {
  expect worded("Ana", "edit a b c d, like d c b a")
    == "Ana edited and likes a, b and 2 other documents."
  expect worded("Ana", "close e, like d c b a, edit a b c d")
    == "Ana closed e, and likes and edited d, c and 2 others."
}

test "some objects in common aren't enough" {
  expect worded("Ana", "edit a b, like a") == "Ana edited a and b, and likes a."
  expect worded("Ana", "edit a, like a b") == "Ana edited a, and likes a and b."
}

test "two objects with one name aren't taken for one" {
  options = Options { names: Map.of_pairs([("u1", "Ana"), ("d1", "notes"), ("d2", "notes")]) }
  expect worded("u1", "edit d1, like d2", options) == "Ana edited notes, and likes notes."
}

test "the reader's verbs and pronouns apply to every part" {
  options = Options { reader: "Ben" }
  expect worded("Ben", "edit a Ben, mention Ben, like Ben", options)
    == "You edited yourself and a, and mentioned and like yourself."
  expect worded("Ana Ben", "edit a, like Ben", options) == "You and Ana edited a, and like you."
}
