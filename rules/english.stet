// States what a summary's text has to be, byte for byte. phrases.stet is proved to write just this,
// so the two mustn't share a helper.

import ../activity { Action, Clause, Options, Sentence }
import ./terms { clauses_of, have_same_ids }

// The text tells the sentence's own actors and clauses, and no list names or counts an id twice.
pub spec fn is_worded(sentence: Sentence, actions: Map<Text, Action>, options: Options) -> Bool {
  sentence.actors.all_distinct(id => id)
    and (every clause in clauses_of(sentence) {
      actions.has(clause.action) and clause.objects.all_distinct(id => id)
    })
    and sentence.text == sentence_text(sentence.actors, clauses_of(sentence), actions, options)
}

pub spec fn sentence_text(
  actors: [Text],
  clauses: [Clause],
  actions: Map<Text, Action>,
  options: Options,
) -> [u8] {
  parts = part_texts(actors, clauses, clauses.size, actions, options)
  list_text(actors, "You", "others", options) + " " + series(parts, ", and ") + "."
}

// The text of each part that the clauses before `end` make.
pub spec fn part_texts(
  actors: [Text],
  clauses: [Clause],
  end: Int,
  actions: Map<Text, Action>,
  options: Options,
) -> [[u8]] {
  decreases end

  if not 0 < end <= clauses.size { return [] }
  start = part_start(clauses, end - 1, actions)
  part_texts(actors, clauses, start, actions, options)
    + [part_text(actors, clauses[start..end], actions, options)]
}

// Where the part with this clause starts. Neighbors make one part if they have the same objects and
// neither has an ending.
pub spec fn part_start(clauses: [Clause], index: Int, actions: Map<Text, Action>) -> Int {
  claim if index >= 0 { 0 <= result <= index }
  decreases index

  if not 0 < index < clauses.size { return index }
  is_shared = have_same_ids(clauses[index - 1].objects, clauses[index].objects)
    and not has_ending(clauses[index - 1], actions)
    and not has_ending(clauses[index], actions)
  if is_shared { part_start(clauses, index - 1, actions) } else { index }
}

pub spec fn has_ending(clause: Clause, actions: Map<Text, Action>) -> Bool {
  actions.get(clause.action) is some(action) and action.ending != ""
}

// Gives every verb, and then the objects as the first clause words them.
pub spec fn part_text(
  actors: [Text],
  part: [Clause],
  actions: Map<Text, Action>,
  options: Options,
) -> [u8] {
  first = part.first() else return ""
  action = actions.get(first.action) else return ""
  is_reader_alone = actors.size == 1 and options.reader == actors[0]
  is_singular = actors.size == 1 and not is_reader_alone
  pronoun = if is_reader_alone { "yourself" } else { "you" }
  series(part.map(clause => verb_text(clause, is_singular, actions)), " and ")
    + " "
    + list_text(first.objects, pronoun, action.other_objects, options)
    + (if action.ending == "" { "" } else { " " + action.ending })
}

pub spec fn verb_text(clause: Clause, is_singular: Bool, actions: Map<Text, Action>) -> [u8] {
  action = actions.get(clause.action) else return ""
  if is_singular { action.verb.singular } else { action.verb.plural }
}

// Commas go between the items, except before the last.
pub spec fn series(items: [[u8]], before_last: [u8]) -> [u8] {
  if items.size <= 1 { return items.join("") }
  items[..items.size - 1].join(", ") + before_last + items[items.size - 1]
}

// Gives every name if they all fit, and otherwise the first few and how many are left.
pub spec fn list_text(ids: [Text], pronoun: [u8], others: [u8], options: Options) -> [u8] {
  names = names_for(ids, pronoun, options)
  if names.size <= 1 { return names.join("") }
  shown = min(names.size, options.max_names) - 1
  left = names.size - shown
  last = if left == 1 { names[shown] } else { decimal_with_commas(left) + " " + others }
  names[..shown].join(", ") + " and " + last
}

// The reader is the pronoun, and comes first. Everyone else keeps their place and has their name.
pub spec fn names_for(ids: [Text], pronoun: [u8], options: Options) -> [[u8]] {
  claim if ids.all_distinct(id => id) { result.size == ids.size }

  names = ids.filter(id => options.reader != id).map(id => name_for(id, options))
  if ids.any(id => options.reader == id) { [pronoun] + names } else { names }
}

pub spec fn has_name(id: Text, options: Options) -> Bool {
  if options.names is some(names) { names.has(id) or options.reader == id } else { true }
}

// Once the application gives names, an id is never shown.
pub spec fn name_for(id: Text, options: Options) -> [u8] {
  if options.names is some(names) { names.get(id) else "" } else { id }
}

pub spec fn count_text(count: Int, is_after_sentences: Bool, options: Options) -> [u8] {
  number = decimal_with_commas(count)
  noun = if count == 1 { options.event_noun.singular } else { options.event_noun.plural }
  if is_after_sentences {
    "And " + number + " more " + noun + "."
  } else {
    number + " " + noun + "."
  }
}

// A reader can always see that they're in a list, however short it's cut.
pub proof fn reader_is_never_hidden(ids: [Text], pronoun: [u8], others: [u8], options: Options) {
  require ids.any(id => options.reader == id)

  claim pronoun.is_prefix_of(list_text(ids, pronoun, others, options))

  names = names_for(ids, pronoun, options)
  prove every n in 1..=names.size { pronoun.is_prefix_of(names[..n].join(", ")) }
}

// A list without the reader makes no use of the pronoun.
pub proof fn nobody_else_is_you(ids: [Text], pronoun: [u8], others: [u8], options: Options) {
  require ids.all(id => options.reader != id)

  claim list_text(ids, pronoun, others, options) == list_text(ids, "", others, options)
}

// A list neither makes a crowd look larger nor smaller than it is, and never ends in "1 others".
pub proof fn count_adds_up(ids: [Text], pronoun: [u8], others: [u8], options: Options) {
  require ids.all_distinct(id => id) and ids.size > options.max_names

  spec named = names_for(ids, pronoun, options)[..options.max_names - 1]
  spec unnamed = ids.size - named.size

  claim unnamed >= 2
  claim list_text(ids, pronoun, others, options)
    == named.join(", ") + " and " + decimal_with_commas(unnamed) + " " + others
}

// A verb is only put with another clause's list if that has just the same ids as its own, however
// the two read.
pub proof fn verb_keeps_its_objects(clauses: [Clause], index: Int, actions: Map<Text, Action>) {
  require 0 <= index < clauses.size

  claim have_same_ids(clauses[part_start(clauses, index, actions)].objects, clauses[index].objects)
}
