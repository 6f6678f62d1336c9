// Puts a summary into English.

import ./activity { Action, Options, Wording }
import ./english

pub fn sentence(actors: [Text], action: Action, objects: [Text], options: Options) -> Text {
  proved require can_list(actors, options) and can_list(objects, options)
  claim result == english.sentence_text(actors, action, objects, options)

  is_reader_alone = actors.size == 1 and options.reader == actors[0]
  who = listed(actors, "You", "others", options)
  verb = if is_reader_alone { action.verb.plural } else { form_for(actors.size, action.verb) }
  what =
    listed(objects, if is_reader_alone { "yourself" } else { "you" }, action.other_objects, options)
  ending = if action.ending.is_empty() { "" } else { " {action.ending}" }
  "{who} {verb} {what}{ending}."
}

pub fn closing_count(count: Size, options: Options) -> Text {
  claim result == english.count_text(count, options.max_sentences > 0, options)

  number = count.with_commas()
  noun = form_for(count, options.event_noun)
  if options.max_sentences == 0 { "{number} {noun}." } else { "And {number} more {noun}." }
}

fn form_for(count: Size, wording: Wording) -> Str {
  if count == 1 { wording.singular } else { wording.plural }
}

spec fn can_list(ids: [Text], options: Options) -> Bool {
  ids.size > 0 and ids.all_distinct(id => id) and every id in ids { english.has_name(id, options) }
}

// Names some actors or objects. If the reader is among them, the pronoun comes first.
fn listed(ids: [Text], pronoun: Str, others: Str, options: Options) -> Text {
  proved require can_list(ids, options)
  claim result == english.list_text(ids, pronoun, others, options)

  var names = ids.filter(id => options.reader != id).map(id => name_of(id, options))
  if ids.any(id => options.reader == id) { names.insert(0, pronoun) }
  prove names.size == ids.size
  prove names == english.names_for(ids, pronoun, options)
  if names.size > options.max_names {
    // The count takes a name's place, so it stands for at least two, and is always plural.
    names.truncate(options.max_names - 1)
    names.push("{(ids.size - names.size).with_commas()} {others}")
  }

  joined(names)
}

fn name_of(id: Str, options: Options) -> Text {
  proved require english.has_name(id, options) and options.reader != id
  claim result == english.name_for(id, options)

  if options.names is some(names) { names[id] } else { id }
}

// Returns "a", "a and b" or "a, b and c".
fn joined(names: [Text]) -> Text {
  proved require names.size > 0

  last = names.size - 1
  if last == 0 { names[0] } else { "{names[..last].join(", ")} and {names[last]}" }
}
