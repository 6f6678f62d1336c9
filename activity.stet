// Condenses who-did-what records into a few sentences, such as "Ana and Ben edited the budget and
// the plan", without implying anything that didn't happen.

pub module

// A panic would bring down the program that imports this. The line covers every module here.
must not panic

part proofs/activity

import ./clauses { clause_events_add_up, find_clauses, times_in_clauses }
import ./linking
import ./ranking
import ./rules/english
import ./rules/honesty
import ./rules/links
import ./rules/order
import ./rules/room
import ./rules/terms { clauses_of, counted_in, first_event, is_ascending, last_event }
import ./runs
import ./sentences {
  are_clauses_of, closing_count_for, find_sentences, is_sound, times_told, times_told_counts,
}

// Somebody did something to something. All three are ids, which are compared exactly. Actors and
// objects share their ids, since a person can be either, so keep user 7 apart from document 7.
pub data Event { actor: Text, action: Text, object: Text }

pub data Wording { singular: Text, plural: Text }

pub data Action {
  // What goes between the actors and the objects, such as "has edited" and "have edited".
  verb: Wording,
  // What follows the objects, such as "as done" for the verb "marked".
  ending: Text = "",
  // What a long list calls the objects that it doesn't name, such as "other documents".
  other_objects: Text = "others",
  // Set this for an action such as closing or locking, where it matters what came before and after.
  // Its events are never merged across another event on one of their objects. Nor does one clause
  // hold somebody's repeat of it after somebody else's, which would take that back.
  is_order_sensitive: Bool = false,
  // Sentences about an action with a greater importance come first.
  importance: Int = 0,
}

// A list that's cut short needs room for one name and the count of the others.
pub type NameLimit = Int where it >= 2

pub type ClauseLimit = Int where it >= 1

pub data Options {
  // The id of the person who will read the summary, and is called "you".
  reader: Text? = none,
  // What to call each actor and object, by its id. If this is none, the ids themselves are shown.
  names: Map<Text, Text>? = none,
  // The events that don't fit in this many sentences go in the closing count.
  max_sentences: Size = 5,
  // A longer list of actors or objects is cut to this many parts, as in "Ana, Ben and 7 others".
  max_names: NameLimit = 3,
  // What the closing count calls the events.
  event_noun: Wording = Wording { singular: "update", plural: "updates" },
  // A sentence may tell this many actions by the same actors, as in "Ana created and edited it".
  max_clauses: ClauseLimit = 1,
  // A sentence whose only actor is the reader goes in the closing count, and takes no room. It's
  // still told if it's order-sensitive and may undo a change that's told.
  skip_own_sentences: Bool = false,
}

// Each of its sentence's actors did the action to each of the objects.
pub data Clause {
  action: Text,
  // These are ids, in the order that they first appear in the clause's events. They include any
  // that the text only counts.
  objects: List<Text>,
  // Positions in the list of events that was summarized, in rising order.
  events: List<Size>,
}

// Tells one or more clauses about the same actors.
pub data Sentence {
  text: Text,
  // These are ids, in the order that they first appear in the sentence's events. They include any
  // that the text only counts.
  actors: List<Text>,
  // These two are the first clause's.
  action: Text,
  objects: List<Text>,
  // The events of all the clauses, in rising order.
  events: List<Size>,
  // Every clause if there are several, and otherwise nothing, so that a sentence of one clause is
  // equal to one that's built from the fields above. Read it through `clauses()`.
  joined: List<Clause> = [],
}

// Stands for the events that no sentence covers, as in "And 3 more updates."
pub data ClosingCount { text: Text, events: List<Size> }

// The most important sentence comes first. There's no closing count if nothing was left out.
pub data Summary { sentences: List<Sentence>, closing_count: ClosingCount? }

// Holds the id that couldn't be looked up.
pub type Problem = unknown_action(Text) | unknown_name(Text)

Problem is Shown {
  fn text(self) -> Text {
    match self {
      :unknown_action(id) => "there is no wording for the action {id}"
      :unknown_name(id) => "there is no name for {id}"
    }
  }
}

// Summarizes events, which are given oldest first. `actions` is keyed by the events' action ids.
pub fn summarize(
  events: [Event],
  actions: Map<Text, Action>,
  options: Options = Options {},
) -> Summary fails Problem {
  spec skipped = if options.skip_own_sentences { options.reader } else { none }

  // It always ends, and fails just if an id is missing. The rules below are those of NOTES.md.
  claim terminates
  claim succeeds == every event in events {
    actions.has(event.action) and options.can_name(event.actor) and options.can_name(event.object)
  }

  claim if fails :unknown_action(id) { not actions.has(id) }
  claim if fails :unknown_name(id) { not options.can_name(id) }

  // The limits are kept, and the lists have the shape that the types above describe.
  claim if succeeds { result.sentences.size <= options.max_sentences }
  claim if succeeds {
    every sentence in result.sentences { clauses_of(sentence).size <= options.max_clauses }
  }

  claim if succeeds and result.closing_count is some(count) { count.events.size > 0 }
  claim if succeeds { is_ascending(counted_in(result)) }
  claim if succeeds {
    every sentence in result.sentences { order.is_oldest_first(sentence) }
  }

  // Rules 1, 3 and 4: each sentence is true, describes its events, and skips over nothing that
  // matters to their order.
  claim if succeeds {
    every sentence in result.sentences { honesty.is_faithful(sentence, events, actions) }
  }

  // Nor does an order-sensitive one read "claimed and claimed".
  claim if succeeds {
    every sentence in result.sentences { honesty.varies_its_actions(sentence, actions) }
  }

  // Rule 2: nothing is lost or told twice.
  claim if succeeds { honesty.covers_each_once(result, events.size) }

  // Rule 5, on order: what's more important is told first.
  claim if succeeds { order.is_in_order(result.sentences, actions) }

  // Rule 5, on room. Without skipping, all of it is used before anything is counted.
  claim if succeeds and skipped is none and result.closing_count is not none {
    result.sentences.size == options.max_sentences
  }

  // The best sentences that fit are told, unless they're skipped. Without skipping, no others are,
  // so this gives rule 10 too.
  claim if succeeds {
    room.tells_best(
      result.sentences,
      ranking.worst_first(find_sentences(events, actions, options), actions),
      options.max_sentences,
      skipped,
    )
  }

  // The next three say what becomes of the room that skipping frees. The reader's own sentence
  // only gets some if it may undo one that's told.
  claim if succeeds { room.skips_own(result.sentences, actions, skipped) }

  // Somebody else's never loses its place to worse news.
  claim if succeeds and skipped is not none {
    room.gives_room_by_rank(
      result.sentences,
      find_sentences(events, actions, options),
      actions,
      options.max_sentences,
      skipped,
    )
  }

  // Nor is it counted while there's room for it. That follows from the claim above, but doesn't
  // depend on which news is worse, so a slip in the rules on rank can't weaken it.
  claim if succeeds and skipped is not none {
    room.wastes_no_room(
      result.sentences,
      find_sentences(events, actions, options),
      actions,
      options.max_sentences,
      skipped,
    )
  }

  // Those judge the choice among whatever `find_sentences` returns. These two give rule 5's harms
  // in terms of the caller's own events: one that's counted though there's room, and one that's
  // counted though a less important one is told.
  claim if succeeds and result.sentences.size < options.max_sentences {
    room.may_leave_room(result, events, actions, skipped)
  }

  claim if succeeds {
    room.counts_least_important(result, events, actions, skipped)
  }

  // Rules 6 and 8: the text says what the summary holds, and only the reader is "you".
  claim if succeeds {
    every sentence in result.sentences { english.is_worded(sentence, actions, options) }
  }

  claim if succeeds and result.closing_count is some(count) {
    count.text == english.count_text(count.events.size, result.sentences.size > 0, options)
  }

  // Rule 7: an object's changes are told as they happened, between sentences and within each.
  claim if succeeds { order.keeps_time_order(result, events, actions) }
  claim if succeeds {
    every sentence in result.sentences { order.keeps_time_order_within(sentence, events, actions) }
  }

  // Rule 9: with room for every sentence, the clauses are the same whatever the options.
  claim if succeeds and result.closing_count is none {
    are_clauses_of(find_clauses(events, actions), result.sentences)
  }

  // Rule 12: linked events never take more clauses than by object, and a tie is told by object.
  claim if succeeds and result.closing_count is none {
    links.only_regroups_to_save(
      honesty.groups_told(result.sentences),
      runs.group_by_object(events, actions),
      events,
      actions,
    )
  }

  // Rules 11 and 13 are only tested, by tests/model.tests and tests/turns_model.tests.

  for event in events {
    if not actions.has(event.action) { fail :unknown_action(event.action) }
    if not options.can_name(event.actor) { fail :unknown_name(event.actor) }
    if not options.can_name(event.object) { fail :unknown_name(event.object) }
  }

  sentences = find_sentences(events, actions, options)
  spec all = sentences
  proof none_is_repeated(all)
  proof actors_did_the_events(all, events, actions)
  (told, left_out) =
    ranking.choose(sentences, actions, options.max_sentences, options.skipped_actor())
  closing_count = closing_count_for(left_out, told.size > 0, options)
  summary = Summary { sentences: told, closing_count }
  proof nothing_is_lost(all, left_out, summary, events.size)
  proof own_changes_are_events(all, events, actions, skipped)
  proof ranking_is_fair(all, left_out, summary, events, actions, skipped)
  proof spare_room_is_fair(all, left_out, summary, events, actions, skipped)
  proof clauses_keep_time_order(all, events, actions, options)
  proof clauses_are_kept(find_clauses(events, actions), all, summary.sentences, left_out)
  proof told_groups_only_save(
    find_clauses(events, actions),
    summary.sentences,
    runs.group_by_object(events, actions),
    events,
    actions,
  )
  summary
}

// Joining neither loses nor invents anything: with room for every sentence, the clauses are the
// same for any limit on them. That's rule 9.
pub proof fn joining_keeps_clauses(
  events: [Event],
  actions: Map<Text, Action>,
  options: Options,
  clause: Clause,
) {
  claim if summarize(events, actions, options) returns joined
      and summarize(events, actions, Options { ..options, max_clauses: 1 }) returns plain
      and joined.closing_count is none
      and plain.closing_count is none {
    honesty.times_given(joined.sentences, clause) == honesty.times_given(plain.sentences, clause)
  }
}

// Whatever the reader is told about other people without skipping, they're still told with it.
// That's rule 10.
pub proof fn skipping_keeps_news(events: [Event], actions: Map<Text, Action>, options: Options) {
  claim if summarize(events, actions, Options {
    ..options,
    skip_own_sentences: false,
  }) returns plain and summarize(events, actions, options) returns skipping {
    every sentence in plain.sentences {
      room.is_own(sentence, options.reader) or skipping.sentences.has(sentence)
    }
  }
}

// Returns the whole summary as one paragraph of plain text.
pub fn Summary.paragraph(self) -> Text {
  spec told = @sentences.map(sentence => sentence.text)

  claim result == (if @closing_count is some(count) { told + [count.text] } else { told }).join(" ")

  var texts = @sentences.map(sentence => sentence.text)
  if @closing_count is some(count) { texts.push(count.text) }
  texts.join(" ")
}

// Returns the sentence's clauses in the order that they're told. There's always at least one.
pub fn Sentence.clauses(self) -> List<Clause> {
  claim result == clauses_of(self)

  if @joined.is_empty() {
    [Clause { action: @action, objects: @objects, events: @events }]
  } else {
    @joined
  }
}

// Showing an id in place of a missing name could reveal something that's meant to stay private.
fn Options.can_name(self, id: Str) -> Bool {
  claim result == if @names is some(given) { given.has(id) or @reader == id } else { true }

  names = @names else return true
  @reader == id or names.has(id)
}

// Returns whose sentences to skip, if anyone's.
fn Options.skipped_actor(self) -> Text? {
  if @skip_own_sentences { @reader } else { none }
}
