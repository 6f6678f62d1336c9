// Puts a summary into English.

import ./activity { Action, Clause, Options, Wording }
import ./rules/english
import ./rules/terms { have_same_ids }

pub fn sentence(
  actors: [Text],
  clauses: [Clause],
  actions: Map<Text, Action>,
  options: Options,
) -> Text {
  proved require can_list(actors, options) and can_word(clauses, actions, options)
  claim result == english.sentence_text(actors, clauses, actions, options)

  var parts = List<Text>(), start = 0
  for index in 1..clauses.size {
    invariant start == english.part_start(clauses, index - 1, actions)
    invariant parts == english.part_texts(actors, clauses, start, actions, options)

    if can_share_objects(clauses[index - 1], clauses[index], actions) { continue }
    parts.push(part(actors, clauses[start..index], actions, options))
    start = index
  }

  parts.push(part(actors, clauses[start..], actions, options))
  "{listed(actors, "You", "others", options)} {joined(parts, ", and ")}."
}

// This compares ids and not text, since two lists may read alike once they're cut short or named.
fn can_share_objects(a: Clause, b: Clause, actions: Map<Text, Action>) -> Bool {
  proved require actions.has(a.action) and actions.has(b.action)
  claim result
    == (have_same_ids(a.objects, b.objects)
      and not english.has_ending(a, actions)
      and not english.has_ending(b, actions))

  actions[a.action].ending.is_empty()
    and actions[b.action].ending.is_empty()
    and (a.objects == b.objects or Set.of(a.objects) == Set.of(b.objects))
}

// Words clauses that share their objects, as in "created and edited the plan".
fn part(actors: [Text], clauses: [Clause], actions: Map<Text, Action>, options: Options) -> Text {
  proved require can_word(clauses, actions, options)
  claim result == english.part_text(actors, clauses, actions, options)

  is_reader_alone = actors.size == 1 and options.reader == actors[0]
  verbs = clauses.map(clause => {
    verb = actions[clause.action].verb
    if is_reader_alone { verb.plural } else { copy form_for(actors.size, verb) }
  })

  action = actions[clauses[0].action]
  pronoun = if is_reader_alone { "yourself" } else { "you" }
  what = listed(clauses[0].objects, pronoun, action.other_objects, options)
  ending = if action.ending.is_empty() { "" } else { " {action.ending}" }
  "{joined(verbs, " and ")} {what}{ending}"
}

pub fn closing_count(count: Size, is_after_sentences: Bool, options: Options) -> Text {
  claim result == english.count_text(count, is_after_sentences, options)

  number = count.with_commas()
  noun = form_for(count, options.event_noun)
  if is_after_sentences { "And {number} more {noun}." } else { "{number} {noun}." }
}

fn form_for(count: Size, wording: Wording) -> Str {
  if count == 1 { wording.singular } else { wording.plural }
}

pub spec fn can_list(ids: [Text], options: Options) -> Bool {
  ids.size > 0 and ids.all_distinct(id => id) and every id in ids { english.has_name(id, options) }
}

pub spec fn can_word(clauses: [Clause], actions: Map<Text, Action>, options: Options) -> Bool {
  clauses.size > 0 and every clause in clauses {
    actions.has(clause.action) and can_list(clause.objects, options)
  }
}

// Names some actors or objects. If the reader is among them, the pronoun comes first.
fn listed(ids: [Text], pronoun: Str, others: Str, options: Options) -> Text {
  proved require can_list(ids, options)
  claim result == english.list_text(ids, pronoun, others, options)

  var names = List<Text>()
  for done, id in ids {
    invariant names == ids[..done]
      .filter(each => options.reader != each)
      .map(each => english.name_for(each, options))

    if options.reader != id { names.push(name_of(id, options)) }
  }

  if ids.any(id => options.reader == id) { names.insert(0, pronoun) }
  if names.size > options.max_names {
    // The count takes a name's place, so it stands for at least two, and is always plural.
    names.truncate(options.max_names - 1)
    names.push("{(ids.size - names.size).with_commas()} {others}")
  }

  joined(names, " and ")
}

fn name_of(id: Str, options: Options) -> Text {
  proved require english.has_name(id, options) and options.reader != id
  claim result == english.name_for(id, options)

  if options.names is some(names) { names[id] } else { id }
}

// Returns "a", "a and b" or "a, b and c", where " and " is what goes before the last.
fn joined(take items: List<Text>, before_last: Str) -> Text {
  proved require items.size > 0
  claim result == english.series(old items, before_last)

  last = items.remove(items.size - 1)
  if items.is_empty() { last } else { "{items.join(", ")}{before_last}{last}" }
}
