// Skips the reader's sentences by the words of NOTES.md, in the plainest way, and compares whole
// summaries. It starts from the package's sentences without skipping, and shares nothing else.

import activity { Clause, Event, Options, Sentence, summarize }
import random
import ../helpers { sample_actions }
import ./model_helpers { all_actions, best_last, every_event, for_every_history }

const skipping = Options { reader: "di", skip_own_sentences: true }

fn is_own(sentence: Sentence) -> Bool { sentence.actors == ["di"] }

// Says whether telling just the first would tell a change in place of a later one. It looks at the
// events, and not at the sentences' own lists.
fn needs(told: Sentence, other: Sentence, events: [Event]) -> Bool {
  told.events.any(a => other.events.any(b => {
    first = all_actions[events[a].action]
    second = all_actions[events[b].action]
    a < b
      and events[a].object == events[b].object
      and first.is_order_sensitive
      and second.is_order_sensitive
      and first.importance == second.importance
  }))
}

fn with_needed(take told: List<Sentence>, all: [Sentence], events: [Event]) -> List<Sentence> {
  loop {
    missing =
      all.filter(other => not told.has(other) and told.any(each => needs(each, other, events)))
    if missing.is_empty() { return told }
    told.append(missing)
  }
}

fn expect_matches_model(events: [Event], options: Options) {
  without = Options { ..options, skip_own_sentences: false }
  all = summarize(events, all_actions, Options { ..without, max_sentences: events.size }).sentences
  news = best_last(all.filter(each => not is_own(each)), events).reversed()
  var told = List<Sentence>()
  for sentence in news {
    more = with_needed(told + [sentence], all, events)
    if more.size <= options.max_sentences { told = more }
  }

  summary = summarize(events, all_actions, options)
  expect summary.sentences == all.filter(each => told.has(each))
  expect (summary.closing_count?.events else [])
    == all.filter(each => not told.has(each)).flat_map(each => each.events).sorted()

  // Wherever the best of the news keeps the order of time by itself, it's just what is told.
  best = news.first_items(options.max_sentences)
  if with_needed(best, all, events).size == best.size {
    expect summary.sentences == all.filter(each => best.has(each))
  }

  // No news is counted that would fit in the unused room.
  for sentence in news.filter(each => not summary.sentences.has(each)) {
    expect with_needed(summary.sentences + [sentence], all, events).size > options.max_sentences
  }

  // Skipping never costs the reader any news.
  for sentence in summarize(events, all_actions, without).sentences {
    expect is_own(sentence) or summary.sentences.has(sentence)
  }
}

// The reader is the busiest, and is also an object.
fn random_history(edit rng: random.Rng) -> List<Event> {
  people: List<Text> = ["di", "di", "di", "ben", "ben", "cy"]
  things: List<Text> = ["plan", "di", "budget", "notes"]
  var action_ids = sample_actions().keys() + ["lock"]
  rng.shuffle(edit action_ids)
  action_ids.truncate(2 + rng.below(action_ids.size - 1))
  List.filled_by(rng.below(20), _ => Event {
    actor: people[rng.below(people.size)],
    action: action_ids[rng.below(action_ids.size)],
    object: things[rng.below(things.size)],
  })
}

test "skipping matches the model for any events and limits" (seed: u64) {
  var rng = random.new(seed)
  for _ in 0..10 {
    options = Options { ..skipping, max_sentences: rng.below(12), max_clauses: 1 + rng.below(3) }
    expect_matches_model(random_history(edit rng), options)
  }
}

test "skipping matches the model for every history of four changes to two things" {
  kinds = every_event(["di", "ben"], ["close", "reopen"], ["plan", "budget"])
  options = Options { ..skipping, max_sentences: each(1..=3) }
  for_every_history(kinds, 4, events => expect_matches_model(events, options))
}

fn clauses_told(events: [Event], max_clauses: Int) -> List<Clause> {
  summary =
    summarize(events, all_actions, Options { ..skipping, max_sentences: events.size, max_clauses })
  summary.sentences.flat_map(sentence => sentence.clauses()).sorted_by(clause => clause.events[0])
}

test "with room for all, joining doesn't change which clauses are skipped" (seed: u64) {
  var rng = random.new(seed)
  events = random_history(edit rng)
  expect clauses_told(events, 3) == clauses_told(events, 1)
}

test "skipping changes nothing with no reader, or with one who did nothing" (seed: u64) {
  var rng = random.new(seed)
  events = random_history(edit rng)
  options = Options {
    reader: if rng.below(2) == 0 { "eli" } else { none },
    max_sentences: rng.below(8),
  }

  expect summarize(events, all_actions, Options { ..options, skip_own_sentences: true })
    == summarize(events, all_actions, options)
}
