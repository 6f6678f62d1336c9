import ./helpers { Feed, events_of, sample_actions, verb }

const feed = Feed { actions: sample_actions() }

test "a sentence comes with its actors, objects and events" {
  events = events_of("Ana edit budget, Cy like plan, Ben edit plan, Ben edit budget, Ana edit plan")
  expect summarize(events, sample_actions()).sentences[0] == Sentence {
    text: "Ana and Ben edited budget and plan.",
    actors: ["Ana", "Ben"],
    action: "edit",
    objects: ["budget", "plan"],
    events: [0, 2, 3, 4],
  }
}

test "a sentence gives its clause" {
  events = events_of("Ana edit budget, Cy like plan, Ana edit plan")
  expect summarize(events, sample_actions()).sentences[0].clauses()
    == [Clause { action: "edit", objects: ["budget", "plan"], events: [0, 2] }]
}

test "a combination that didn't happen isn't implied" {
  expect feed.told("Ana edit budget, Ben edit plan") == "Ana edited budget. Ben edited plan."
}

test "the verb agrees with the number of actors, and not of events" {
  expect feed.told("Ana like a, Ana like a, Ana like b") == "Ana likes a and b."
  expect feed.told("Ana like a, Ben like a, Cy like a") == "Ana, Ben and Cy like a."
}

test "an action's ending follows its objects" {
  expect feed.told("Ana finish a, Ana finish b") == "Ana marked a and b as done."
}

test "only an order-sensitive action is split by an event in between" {
  expect feed.told("Ana edit a, Cy like a, Ben edit a") == "Ana and Ben edited a. Cy likes a."
  expect feed.told("Ana close a, Cy like a, Ben close a")
    == "Ana closed a. Ben closed a. Cy likes a."
}

test "no events make no sentences" { expect summarize([], sample_actions()).paragraph() == "" }

test "an action without wording is refused" {
  expect feed.told("Ana edit a, Ana burn a") fails :unknown_action("burn")
  expect "{Problem.unknown_action("burn")}" == "there is no wording for the action burn"
}

test "an important action comes before a larger group" {
  expect feed.told("Ana edit a, Ben edit a, Cy mention Di")
    == "Cy mentioned Di. Ana and Ben edited a."
}

test "importance can be any Int" {
  actions: Map<Text, Action> = Map.of_pairs([
    ("edit", Action { verb: verb("edited"), importance: Int.min_value() }),
    ("like", Action { verb: verb("liked"), importance: Int.max_value() }),
  ])
  expect summarize(events_of("Ana edit a, Ana like a"), actions).paragraph()
    == "Ana liked a. Ana edited a."
}

test "a larger group comes first, and repeats don't make it larger" {
  expect feed.told("Cy edit b, Cy edit b, Cy edit b, Ana like a, Ben like a")
    == "Ana and Ben like a. Cy edited b."
}

test "a group's size is its combinations of actor and object" {
  pair = "Ana like a, Ben like a"
  row = "Cy edit b, Cy edit c, Cy edit d"
  grid = "Di finish e, Di finish f, Ed finish e, Ed finish f"
  expect feed.told("{pair}, {row}, {grid}")
    == "Di and Ed marked e and f as done. Cy edited b, c and d. Ana and Ben like a."
}

test "order-sensitive actions of equal importance are told as they happened" {
  expect feed.told("Ana close a, Ben reopen a, Cy reopen a, Ana close a")
    == "Ana closed a. Ben and Cy reopened a. Ana closed a."
}

test "the latest change isn't left out in favor of one that it undid" {
  expect feed.told("Ana close a, Ben close a, Cy reopen a", Options { max_sentences: 1 })
    == "Cy reopened a. And 2 more updates."
}

test "of sentences that tie, those that end latest are kept, and told by when they start" {
  var actions = sample_actions()
  actions["lock"] = Action { verb: verb("locked"), is_order_sensitive: true }
  options = Options { reader: "Di", skip_own_sentences: each(false, true), max_sentences: 2 }
  summary = summarize(events_of("Ana lock A, Ben lock B, Cy lock C, Ana lock D"), actions, options)
  expect summary.paragraph() == "Ana locked A and D. Cy locked C. And 1 more update."
  expect summary.closing_count?.events == [1]
}

test "a repeat makes a sentence newer" {
  options = Options { reader: "Di", skip_own_sentences: each(false, true), max_sentences: 1 }
  summary = summarize(events_of("Ana edit A, Ben edit B, Ana edit A"), sample_actions(), options)
  expect summary.paragraph() == "Ana edited A. And 1 more update."
  expect summary.closing_count?.events == [1]
}

test "importance outranks the order of events, even where one undoes another" {
  var actions = sample_actions()
  actions["close"].importance = 1
  events = events_of("Ana reopen a, Ben close a")
  expect summarize(events, actions).paragraph() == "Ben closed a. Ana reopened a."
}

test "an order-sensitive action is told before an earlier one that isn't" {
  expect feed.told("Ana edit a, Ben close a") == "Ben closed a. Ana edited a."
}

test "the closing count comes with its events" {
  events = events_of("Ana like a, Ben edit b, Cy mention Di, Ana like a")
  summary = summarize(events, sample_actions(), Options { max_sentences: 1 })
  expect summary.closing_count == ClosingCount { text: "And 3 more updates.", events: [0, 1, 3] }
}

test "there is no closing count when everything fits" {
  events = events_of("Ana like a, Ben edit b")
  expect summarize(events, sample_actions(), Options { max_sentences: 2 }).closing_count is none
  expect summarize([], sample_actions(), Options { max_sentences: 0 }).closing_count is none
}

test "the closing count uses the application's noun" {
  event_noun = Wording { singular: "activity", plural: "activities" }
  expect feed.told("Ana like a, Ben edit b", Options { max_sentences: 1, event_noun })
    == "Ben edited b. And 1 more activity."
  expect feed.told("Ana like a, Ben edit b", Options { max_sentences: 0, event_noun })
    == "2 activities."
}

test "the reader is you, and comes first" {
  options = Options { reader: "Ben" }
  expect feed.told("Ana edit a, Ben edit a", options) == "You and Ana edited a."
  expect feed.told("Ana mention Cy, Ana mention Ben", options) == "Ana mentioned you and Cy."
  expect feed.told("Ana edit a, ben edit a", options) == "Ana and ben edited a."
}

test "you takes the plural verb" {
  expect feed.told("Ben like a", Options { reader: "Ben" }) == "You like a."
}

test "a reader who acts alone on themselves is yourself" {
  options = Options { reader: "Ben" }
  expect feed.told("Ben mention Ben", options) == "You mentioned yourself."
  expect feed.told("Ben mention Ben, Ana mention Ben", options) == "You and Ana mentioned you."
}

fn with_names() -> Options {
  Options {
    reader: "u1",
    names: Map.of_pairs([
      ("u1", "Ana"),
      ("u2", "Ana"),
      ("u3", "Ana"),
      ("d1", "the plan"),
      ("d2", "the budget"),
    ]),
  }
}

test "someone with the reader's name isn't you" {
  expect feed.told("u2 edit d1, u1 edit d1", with_names()) == "You and Ana edited the plan."
}

test "a name is shown as it's given, even if it's You" {
  expect feed.told("You like a", Options { reader: "Ben" }) == "You likes a."
}

test "two people with one name aren't taken for one" {
  expect feed.told("u2 edit d1, u3 edit d2", with_names())
    == "Ana edited the plan. Ana edited the budget."
}

test "a missing name is refused, even if it wouldn't be shown" {
  options = Options { ..with_names(), max_sentences: 0 }
  expect feed.told("u9 edit d1", options) fails :unknown_name("u9")
  expect feed.told("u2 edit d9", options) fails :unknown_name("d9")
  expect "{Problem.unknown_name("u9")}" == "there is no name for u9"
}

test "the reader needs no name" {
  expect feed.told("u9 edit d1", Options { ..with_names(), reader: "u9" }) == "You edited the plan."
}

test "an actor who is also an object is named both times" {
  options = Options { reader: "u1", names: Map.of_pairs([("u2", "Ana")]) }
  expect feed.told("u2 mention u1, u2 mention u2", options) == "Ana mentioned you and Ana."
}

test "a name isn't given a capital, and keeps its own period" {
  options = Options { names: Map.of_pairs([("u1", "de Vries"), ("d1", "Acme Inc.")]) }
  expect feed.told("u1 edit d1", options) == "de Vries edited Acme Inc.."
}

test "the failure is the first event's, by its action, then its actor and then its object" {
  options = Options { names: Map.of_pairs([("Ana", "Ana"), ("A", "A")]) }
  expect feed.told("Ana edit X, Ben burn Y", options) fails :unknown_name("X")
  expect feed.told("Ben burn Y", options) fails :unknown_action("burn")
  expect feed.told("Ben edit Y", options) fails :unknown_name("Ben")
}

test "a long list is cut short, and the sentence still has every id" {
  events = events_of("Ana like a, Ben like a, Cy like a, Di like a")
  sentence = summarize(events, sample_actions()).sentences[0]
  expect sentence.text == "Ana, Ben and 2 others like a."
  expect sentence.actors == ["Ana", "Ben", "Cy", "Di"]
}

test "the action says what its other objects are called" {
  expect feed.told("Ana edit a, Ana edit b, Ana edit c", Options { max_names: 2 })
    == "Ana edited a and 2 other documents."
}

test "the reader is never one of the others" {
  expect feed.told("Ana like a, Ben like a, Cy like a", Options { reader: "Cy", max_names: 2 })
    == "You and 2 others like a."
}

fn admirers(count: Size) -> List<Event> {
  List.filled_by(count, n => Event { actor: "user{n}", action: "like", object: "a" })
}

test "a list that's cut short counts everyone that it doesn't name" {
  expect summarize(admirers(100), sample_actions()).paragraph()
    == "user0, user1 and 98 others like a."
}

test "counts have commas between the thousands" {
  events = admirers(1234) + events_of("Cy mention Di")
  expect summarize(events, sample_actions()).paragraph()
    == "Cy mentioned Di. user0, user1 and 1,232 others like a."
  expect summarize(events, sample_actions(), Options { max_sentences: 1 }).paragraph()
    == "Cy mentioned Di. And 1,234 more updates."
  expect summarize(events, sample_actions(), Options { max_sentences: 0 }).paragraph()
    == "1,235 updates."
}
