import ./helpers { events_of, sample_actions }

fn told(text: Str) -> Text { summarize(events_of(text), sample_actions()).paragraph() }

test "a sentence comes with its actors, objects and events" {
  events = events_of("Ana edit budget, Cy like plan, Ben edit plan, Ben edit budget, Ana edit plan")
  expect summarize(events, sample_actions()).sentences[0] == Sentence {
    text: "Ana and Ben edited budget and plan.",
    actors: ["Ana", "Ben"],
    action: "edit",
    objects: ["budget", "plan"],
    events: [0, 2, 3, 4],
  }
}

test "a combination that didn't happen isn't implied" {
  expect told("Ana edit budget, Ben edit plan") == "Ana edited budget. Ben edited plan."
}

test "the verb agrees with the number of actors, and not of events" {
  expect told("Ana like a, Ana like a, Ana like b") == "Ana likes a and b."
  expect told("Ana like a, Ben like a, Cy like a") == "Ana, Ben and Cy like a."
}

test "an action's ending follows its objects" {
  expect told("Ana finish a, Ana finish b") == "Ana marked a and b as done."
}

test "only an order-sensitive action is split by an event in between" {
  expect told("Ana edit a, Cy like a, Ben edit a") == "Ana and Ben edited a. Cy likes a."
  expect told("Ana close a, Cy like a, Ben close a") == "Ana closed a. Ben closed a. Cy likes a."
}

test "no events make no sentences" { expect summarize([], sample_actions()).paragraph() == "" }

test "an action without wording is refused" {
  expect told("Ana edit a, Ana burn a") fails :unknown_action("burn")
  expect "{Problem.unknown_action("burn")}" == "there is no wording for the action burn"
}
