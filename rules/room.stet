// States which sentences get the room, and which are left to the closing count.
//
// `skipped` is the reader if their own sentences are skipped, and otherwise none. `all` is every
// sentence that could be told. A sentence needs each later one that may undo it.

import ../activity { Action, Event, Sentence, Summary }
import ./order { is_kept_over }
import ./terms { counted_in, importance, importance_at, is_sensitive, is_sensitive_at, last_event }

// The reader is the sentence's only actor.
pub spec fn is_own(sentence: Sentence, reader: Text?) -> Bool {
  reader is some(id) and every actor in sentence.actors { actor == id }
}

// The best that fit are told, apart from the skipped actor's own. If nobody is skipped, that's all.
pub spec fn tells_best(told: [Sentence], sorted: [Sentence], limit: Size, skipped: Text?) -> Bool {
  best = sorted[max(sorted.size - limit, 0)..]
  (every sentence in best { is_own(sentence, skipped) or told.has(sentence) })
    and if skipped is none {
      every sentence in told { best.has(sentence) }
    }
}

// The later of these may undo the earlier: they're order-sensitive, equally important and share an
// object.
pub spec fn may_undo(a: Sentence, b: Sentence, actions: Map<Text, Action>) -> Bool {
  is_sensitive(a, actions)
    and is_sensitive(b, actions)
    and importance(a, actions) == importance(b, actions)
    and any object in a.objects { b.objects.has(object) }
}

// A sentence of the skipped actor's own is only told if it may undo an older one that's told.
pub spec fn skips_own(told: [Sentence], actions: Map<Text, Action>, skipped: Text?) -> Bool {
  every sentence in told {
    if is_own(sentence, skipped) {
      any other in told {
        other != sentence
          and last_event(other) <= last_event(sentence)
          and may_undo(other, sentence, actions)
      }
    }
  }
}

// With each sentence, the choice has every later one of `all` that may undo it.
pub spec fn has_all_it_needs(
  choice: [Sentence],
  all: [Sentence],
  actions: Map<Text, Action>,
) -> Bool {
  every earlier in choice {
    every later in all {
      if may_undo(earlier, later, actions) and last_event(earlier) <= last_event(later) {
        choice.has(later)
      }
    }
  }
}

// However you choose sentences that include the wanted ones and all that they need, it takes more
// than the limit.
pub spec fn cannot_fit(
  wanted: [Sentence],
  all: [Sentence],
  actions: Map<Text, Action>,
  limit: Size,
) -> Bool {
  every choice: List<Sentence> {
    if (every sentence in wanted { choice.has(sentence) })
        and has_all_it_needs(choice, all, actions) {
      choice.size > limit
    }
  }
}

// Somebody else's sentence is only left out if it can't be added to those that are told.
pub spec fn wastes_no_room(
  told: [Sentence],
  all: [Sentence],
  actions: Map<Text, Action>,
  limit: Size,
  skipped: Text?,
) -> Bool {
  every sentence in all {
    told.has(sentence)
      or is_own(sentence, skipped)
      or cannot_fit(told + [sentence], all, actions, limit)
  }
}

pub spec fn better_news(
  sentence: Sentence,
  told: [Sentence],
  actions: Map<Text, Action>,
  skipped: Text?,
) -> [Sentence] {
  told.filter(kept => not is_own(kept, skipped) and is_kept_over(kept, sentence, actions))
}

// Worse news never costs a sentence its place: it's only left out if there's no way to fit it with
// just the better news that's told.
pub spec fn gives_room_by_rank(
  told: [Sentence],
  all: [Sentence],
  actions: Map<Text, Action>,
  limit: Size,
  skipped: Text?,
) -> Bool {
  every sentence in all {
    told.has(sentence)
      or is_own(sentence, skipped)
      or cannot_fit(better_news(sentence, told, actions, skipped) + [sentence], all, actions, limit)
  }
}

pub spec fn is_by(position: Size, actor: Text?, events: [Event]) -> Bool {
  position < events.size and actor == events[position].actor
}

pub spec fn has_changed_something(
  actor: Text?,
  events: [Event],
  actions: Map<Text, Action>,
) -> Bool {
  any position in 0..events.size {
    is_by(position, actor, events) and is_sensitive_at(position, events, actions)
  }
}

// With room to spare, only the skipped actor's events are counted. That needn't hold if they did
// something order-sensitive, since somebody else's change may not fit together with theirs.
// `wastes_no_room` covers that case too.
pub spec fn may_leave_room(
  summary: Summary,
  events: [Event],
  actions: Map<Text, Action>,
  skipped: Text?,
) -> Bool {
  (every position in counted_in(summary) { is_by(position, skipped, events) })
    or has_changed_something(skipped, events, actions)
}

// No event in the closing count is more important than one that's told, unless its actor is
// skipped, or it's a change that may not have fit with theirs. `gives_room_by_rank` says
// that it really didn't.
pub spec fn counts_least_important(
  summary: Summary,
  events: [Event],
  actions: Map<Text, Action>,
  skipped: Text?,
) -> Bool {
  every sentence in summary.sentences {
    every told in sentence.events {
      every counted in counted_in(summary) {
        importance_at(told, events, actions) >= importance_at(counted, events, actions)
          or is_by(counted, skipped, events)
          or (is_sensitive_at(counted, events, actions)
            and has_changed_something(skipped, events, actions))
      }
    }
  }
}
