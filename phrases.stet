// Puts a summary into English.

import ./activity { Action, Options, Wording }

pub fn sentence(actors: [Text], action: Action, objects: [Text]) -> Text {
  verb = form_for(actors.size, action.verb)
  ending = if action.ending.is_empty() { "" } else { " {action.ending}" }
  "{joined(actors)} {verb} {joined(objects)}{ending}."
}

pub fn closing_count(count: Size, options: Options) -> Text {
  number = count.with_commas()
  noun = form_for(count, options.event_noun)
  if options.max_sentences == 0 { "{number} {noun}." } else { "And {number} more {noun}." }
}

fn form_for(count: Size, wording: Wording) -> Str {
  if count == 1 { wording.singular } else { wording.plural }
}

// Returns "a", "a and b" or "a, b and c".
fn joined(names: [Text]) -> Text {
  last = names.size - 1
  if last == 0 { names[0] } else { "{names[..last].join(", ")} and {names[last]}" }
}
