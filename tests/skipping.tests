// Examples of skipping the reader's own sentences.

import activity { Action, ClosingCount, Options, Summary }
import ../helpers { Feed, events_of, example_actions }

// Here, closing and reopening are more important than the rest, including locking.
fn with_closing_first() -> Map<Text, Action> {
  var actions = example_actions()
  for id in ["close", "reopen"] { actions[id].importance = 1 }
  actions["lock"].importance = 0
  actions
}

const usual = Options { reader: "Di", skip_own_sentences: true }
const feed = Feed { actions: with_closing_first(), options: usual }

fn room_for(max_sentences: Size) -> Options { Options { ..usual, max_sentences } }

const busy_day = "Di edit A, Di edit B, Di edit C, Ben comment A, Cy edit Z"

test "the reader's own sentence is counted and takes no room, even if there's room for it" {
  options = room_for(each(2, 5))
  expect feed.told(busy_day, options) == "Ben commented on A. Cy edited Z. And 3 more updates."
  expect feed.counted(busy_day, options) == [0, 1, 2]
}

test "nothing is skipped by default" {
  expect feed.told(busy_day, Options { reader: "Di", max_sentences: 2 })
    == "You edited A, B and C. Cy edited Z. And 1 more update."
}

test "nothing is skipped with no reader" {
  summary = feed.summary_of(busy_day, Options { skip_own_sentences: true })
  expect summary.paragraph() == "Di edited A, B and C. Ben commented on A. Cy edited Z."
  expect summary.closing_count is none
}

test "a sentence that the reader shares, or is only an object of, isn't their own" {
  history = "Di edit A, Ana edit A, Ana mention Di, Di like B"
  expect feed.told(history) == "You and Ana edited A. Ana mentioned you. And 1 more update."
  expect feed.counted(history) == [3]
}

test "the closing count stands alone when every sentence is skipped" {
  expect feed.summary_of("Di edit A, Di like B")
    == Summary { sentences: [], closing_count: ClosingCount { text: "2 updates.", events: [0, 1] } }
  expect feed.told("Di edit A, Di like B") == "2 updates."
  expect feed.told("Di mention Di") == "1 update."
}

test "there's no closing count with nothing to count" {
  summary = activity.summarize([], feed.actions, usual)
  expect summary.paragraph() == "" and summary.closing_count is none
  expect feed.summary_of("Ben edit A").closing_count is none
}

test "the reader's own sentence is skipped in favor of a less important one" {
  history = "Di close A, Ben edit B, Cy close C"
  expect feed.told(history) == "Cy closed C. Ben edited B. And 1 more update."
  expect feed.counted(history) == [0]
}

test "a joined sentence is skipped whole" {
  history = "Di create A, Di edit A, Di comment A, Ben create B, Ben edit B, Cy like C"
  options = Options { ..room_for(1), max_clauses: 3 }
  expect feed.told(history, options) == "Ben created and edited B. And 4 more updates."
  expect feed.counted(history, options) == [0, 1, 2, 5]
}

test "the reader's own events are still refused" {
  expect feed.told("Di archive A, Ben edit B") fails :unknown_action("archive")
  expect feed.told("Di edit A", Options { ..usual, names: Map<Text, Text>() }) fails :unknown_name(
    "A"
  )
}

test "a change isn't told in place of the reader's later one" {
  expect feed.told("Ben close A, Di reopen A") == "Ben closed A. You reopened A."
  expect feed.told("Ben close A, Di reopen A, Cy close A")
    == "Ben closed A. You reopened A. Cy closed A."
}

test "a change of the reader's that had to be told needs their later one too" {
  expect feed.told("Ben close A, Di reopen A, Di reopen B, Di close B")
    == "Ben closed A. You reopened A and B. You closed B."
}

test "the reader's change is skipped unless it follows an equally important one that's told" {
  expect feed.told("Di close A, Ben reopen A") == "Ben reopened A. And 1 more update."
  expect feed.told("Ben close A, Di {each("reopen B", "lock A")}")
    == "Ben closed A. And 1 more update."
  expect feed.told("Ben lock A, Di edit A") == "Ben locked A. And 1 more update."
  expect feed.told("Ben edit A, Di lock A") == "Ben edited A. And 1 more update."
  expect feed.told("Ben close A, Cy close B, Di reopen A", room_for(1))
    == "Cy closed B. And 2 more updates."
}

test "a change and the reader's later one are told together or not at all, within the limit" {
  history = "Ben close A, Di reopen A, Cy edit Z"
  expect feed.told(history, room_for(3)) == "Ben closed A. You reopened A. Cy edited Z."
  expect feed.told(history, room_for(2)) == "Ben closed A. You reopened A. And 1 more update."

  // Cy's edit is less important than Ben's closing, but may have the room that that can't use.
  expect feed.told(history, room_for(1)) == "Cy edited Z. And 2 more updates."
}

test "a change that doesn't fit with the reader's leaves its room to other news" {
  importance = each(0, 1)
  var all = feed.actions
  for id in ["approve", "merge"] { all[id].importance = importance }
  approvals = List.filled_by(5, n => "Ben approve P{n + 1}").join(", ")
  merges = List.filled_by(5, n => "Di comment P{n + 1}, Di merge P{n + 1}").join(", ")
  events = events_of("{approvals}, {merges}, Cy edit Z, Ana comment Y")

  summary = activity.summarize(events, all, usual)
  expect summary.paragraph() == "Cy edited Z. Ana commented on Y. And 15 more updates."
  expect summary.closing_count?.events == List.filled_by(15, position => position)
  expect activity.summarize(events, all, room_for(6)).paragraph()
    == "Ben approved P1, P2 and 3 others. You merged P1. You merged P2. You merged P3. "
      + "You merged P4. You merged P5. And 7 more updates."
}

test "a change that needs one that didn't fit is passed over too" {
  var all = feed.actions
  for id in ["close", "reopen"] { all[id].importance = 0 }
  events = events_of("Eli lock C, Ana reopen B, Ben close A, Ben close B, Di reopen A")
  expect activity.summarize(events, all, room_for(1)).paragraph()
    == "Eli locked C. And 4 more updates."
  expect activity.summarize(events, all, room_for(2)).paragraph()
    == "Ben closed A and B. You reopened A. And 2 more updates."
}
