// Examples of several clauses in one sentence.

import activity { Clause, ClosingCount, Options, Sentence }
import ../helpers { Feed }

const usual = Options { max_clauses: 3 }
const feed = Feed { options: usual }

const sitting = "Ana create the_plan, Ana edit the_plan, Ana comment the_plan"

test "several actions are told in one sentence, which gives its clauses" {
  [sentence] = feed.summary_of(sitting).sentences else panic("there should be one sentence")
  expect sentence.text == "Ana created, edited and commented on the plan."
  expect sentence.events == [0, 1, 2]
  expect sentence.clauses() == [
    Clause { action: "create", objects: ["the plan"], events: [0] },
    Clause { action: "edit", objects: ["the plan"], events: [1] },
    Clause { action: "comment", objects: ["the plan"], events: [2] },
  ]
}

test "a clause that doesn't fit starts a new sentence" {
  expect feed.told(sitting, Options { max_clauses: 2 })
    == "Ana created and edited the plan. Ana commented on the plan."
}

test "nothing is joined by default" {
  summary = feed.summary_of(sitting, Options {})
  expect summary.paragraph()
    == "Ana created the plan. Ana edited the plan. Ana commented on the plan."
  expect summary.sentences.map(sentence => sentence.clauses().size) == [1, 1, 1]
}

test "a clause that joins nothing is the sentence that it would have been" {
  expect feed.summary_of("Ana edit A").sentences == [
    Sentence {
      text: "Ana edited A.",
      actors: ["Ana"],
      action: "edit",
      objects: ["A"],
      events: [0],
    },
  ]
}

test "a joined sentence ranks by all its clauses, and counts once against the limit" {
  history = "Ben edit A, Ben edit B, Ana create C, Ana comment C, Ana like D"
  expect feed.told(history) == "Ana created and commented on C, and liked D. Ben edited A and B."
  summary = feed.summary_of(history, Options { ..usual, max_sentences: 1 })
  expect summary.paragraph() == "Ana created and commented on C, and liked D. And 2 more updates."
  expect summary.closing_count == ClosingCount { text: "And 2 more updates.", events: [0, 1] }
}

test "a joined sentence is told by its first event, kept by its last, and counted whole" {
  history = "Ana create A, Ben edit B, Ben edit C, Ana like A"
  expect feed.told(history) == "Ana created and liked A. Ben edited B and C."
  expect feed.told(history, Options { ..usual, max_sentences: 1 })
    == "Ana created and liked A. And 2 more updates."
  expect feed.told("{history}, Ben edit B", Options { ..usual, max_sentences: 1 })
    == "Ben edited B and C. And 2 more updates."
}

test "the actors may be in any order, and every verb agrees with them" {
  history = "Ana watch A, Ben watch A, Ben own A, Ana own A, Cy watch B, Cy own B"
  expect feed.told(history, Options { ..usual, reader: "Ben" })
    == "You and Ana watch and own A. Cy watches and owns B."
}

test "the actors are in the order of the sentence's events, and not of one clause's" {
  expect feed.told("Ana edit A, Cy like A, Ben edit A, Cy edit A, Ben like A, Ana like A")
    == "Ana, Cy and Ben edited and liked A."
}

test "two people with one name aren't joined" {
  names: Map<Text, Text> = Map.of_pairs([("u1", "Ana"), ("u2", "Ana"), ("d", "A")])
  expect feed.told("u1 edit d, u2 like d", Options { ..usual, names })
    == "Ana edited A. Ana liked A."
}

test "an ending keeps a clause apart" {
  history = "Ana edit the_plan, Ana mark the_plan, Ana mention Ben"
  expect feed.told(history, Options { ..usual, reader: "Ben" })
    == "Ana edited the plan, marked the plan as done, and mentioned you."
}

test "lists that only read alike aren't shared" {
  edits = "Ana edit A, Ana edit B, Ana edit C, Ana edit D"
  expect feed.told("{edits}, Ana like D, Ana like C, Ana like B, Ana like A")
    == "Ana edited and liked A, B and 2 others."
  expect feed.told("{edits}, Ana like A, Ana like B, Ana like C, Ana like E")
    == "Ana edited A, B and 2 others, and liked A, B and 2 others."
}

test "other actors, another importance or being order-sensitive keep clauses apart" {
  expect feed.told("Ana create A, Ana edit A, Ben edit A, Ana view A, Ana close A")
    == "Ana closed A. Ana and Ben edited A. Ana created A. Ana viewed A."
}

test "larger clauses get the room first, but are told by age" {
  history = "Ana create A, Ana comment B, Ana like C, Ana like D"
  [first, second] = feed.summary_of(history, Options { max_clauses: 2 }).sentences
    else panic("there should be two sentences")
  expect first.text == "Ana created A, and liked C and D." and second.text == "Ana commented on B."
  expect first.action == "create" and first.objects == ["A"] and first.events == [0, 2, 3]
}

test "order-sensitive clauses join unless something came between" {
  expect feed.told("Ana approve P, Ana merge P, Ana approve Q, Ben comment Q, Ana merge Q")
    == "Ana approved and merged P. Ana approved Q. Ana merged Q. Ben commented on Q."
}

test "the latest change is kept when the earlier ones filled a sentence" {
  history = "Ana close T, Ana reopen T, Ana close T, Ana reopen T"
  expect feed.told(history) == "Ana closed, reopened and closed T. Ana reopened T."
  expect feed.told(history, Options { ..usual, max_sentences: 1 })
    == "Ana reopened T. And 3 more updates."
}

test "order-sensitive clauses need the same objects, in any order" {
  expect feed.told("Ana close A, Ana close B, Ana reopen B, Ana reopen A")
    == "Ana closed and reopened A and B."
  expect feed.told("Ana close A, Ana close B, Ana reopen B")
    == "Ana closed A and B. Ana reopened B."
  expect feed.told("Ana close A, Ana reopen B") == "Ana closed A. Ana reopened B."
}

test "an event on any of the objects comes between, but not one on another object" {
  closed = "Ana close A, Ana close B"
  reopened = "Ana reopen A, Ana reopen B"
  expect feed.told("{closed}, Cy like B, {reopened}")
    == "Ana closed A and B. Ana reopened A and B. Cy liked B."
  expect feed.told("{closed}, Cy like C, {reopened}")
    == "Ana closed and reopened A and B. Cy liked C."
}

test "the actor's own event comes between, if it's in another sentence" {
  expect feed.told("Ana close A, Ana edit A, Ana reopen A")
    == "Ana closed A. Ana reopened A. Ana edited A."
  expect feed.told("Ana close A, Ana lock A, Ana reopen A")
    == "Ana locked A. Ana closed A. Ana reopened A."
}

test "a clause that was cut off starts a sentence that later ones can join" {
  expect feed.told("Ana close A, Ben reopen A, Ana close A, Ana reopen A")
    == "Ana closed A. Ben reopened A. Ana closed and reopened A."
}

test "refusals are the same with joining" {
  expect feed.told("Ana edit A, Ana burn A") fails :unknown_action("burn")
  options = Options { ..usual, names: Map.of_pairs([("Ana", "Ana")]) }
  expect feed.told("Ana edit A, Ana like A", options) fails :unknown_name("A")
}
