// The terms and lemmas that the proofs in joining.stet use.

part of joining

pub spec fn can_join(single: Sentence, events: [Event], actions: Map<Text, Action>) -> Bool {
  actions.has(single.action) and (not is_sensitive(single, actions) or is_whole(single, events))
}

// Its events are in order and on its objects, each object has one, and nothing comes between them.
pub spec fn is_whole(single: Sentence, events: [Event]) -> Bool {
  single.events.size > 0
    and is_ascending(single.events)
    and (every position in single.events {
      position < events.size and single.objects.has(events[position].object)
    })
    and (every object in single.objects {
      any position in single.events { events[position].object == object }
    })
    and rules.is_uninterrupted(single.objects, single.events, events)
}

// One sentence can tell these singles.
pub spec fn is_batch(batch: [Sentence], events: [Event], actions: Map<Text, Action>) -> Bool {
  batch.size > 0
    and (every single in batch {
      can_join(single, events, actions) and are_alike(single, batch[0], actions)
    })
    and (not is_sensitive(batch[0], actions) or (is_unbroken(batch, events) and is_varied(batch)))
}

// The singles are oldest first, and no two neighbors have the same action.
pub spec fn is_varied(batch: [Sentence]) -> Bool {
  every j in 1..batch.size {
    batch[j - 1].action != batch[j].action
      and every i in 0..j { first_event(batch[i]) < first_event(batch[j]) }
  }
}

pub spec fn are_alike(a: Sentence, b: Sentence, actions: Map<Text, Action>) -> Bool {
  have_same_ids(a.actors, b.actors)
    and importance(a, actions) == importance(b, actions)
    and is_sensitive(a, actions) == is_sensitive(b, actions)
    and (not is_sensitive(a, actions) or have_same_ids(a.objects, b.objects))
}

// The batch's events lie between its first single's first and its last single's last, and include
// all that happens to its objects in that time.
pub spec fn is_unbroken(batch: [Sentence], events: [Event]) -> Bool {
  if batch.size == 0 { return false }
  start = first_event(batch[0])
  end = last_event(batch[batch.size - 1])
  (every single in batch {
    every position in single.events { start <= position <= end }
  })
    and every position, event in events {
      if start <= position <= end and batch[0].objects.has(event.object) {
        any single in batch { single.events.has(position) }
      }
    }
}

pub spec fn first_event(single: Sentence) -> Int { single.events.first() else 0 }

spec fn is_of_kind(single: Sentence, kind: Kind, actions: Map<Text, Action>) -> Bool {
  importance(single, actions) == kind.importance
    and have_same_ids(single.actors, kind.actors)
    and is_sensitive(single, actions) == (kind.objects is not none)
    and if kind.objects is some(objects) { have_same_ids(single.objects, objects) }
}

// The single starts after `end`, and nothing happens to its objects in between.
spec fn is_next(single: Sentence, end: Int, events: [Event]) -> Bool {
  end < first_event(single) and every position, event in events {
    if end < position < first_event(single) { not single.objects.has(event.object) }
  }
}

spec fn times_in(batches: [List<Sentence>], single: Sentence) -> Int {
  batches.sum(batch => batch.count_of(single))
}

proof fn gap_is_quiet(single: Sentence, end: Int, previous: [Int], events: [Event]) {
  require are_previous(previous, events) and is_whole(single, events) and end < single.events[0]
  require every own in single.events { not end < previous[own] < single.events[0] }

  claim is_next(single, end, events)

  prove every position in 0..events.size {
    every own in single.events {
      if end < position < single.events[0] { events[position].object != events[own].object }
    }
  } by {
    if end < position < single.events[0] {
      steps_over(single, own, position, end, previous, events)
    }
  }
}

// Stepping back along an object's events stays in the single until it passes the whole gap.
proof fn steps_over(
  single: Sentence,
  own: Int,
  in_gap: Int,
  end: Int,
  previous: [Int],
  events: [Event],
) {
  require are_previous(previous, events) and is_whole(single, events)
  require own >= 0 and single.events.has(own) and in_gap >= 0 and end < in_gap < single.events[0]
  require every position in single.events { not end < previous[position] < single.events[0] }
  decreases own

  claim events[in_gap].object != events[own].object

  if previous[own] >= single.events[0] {
    steps_over(single, previous[own], in_gap, end, previous, events)
  }
}

proof fn batch_starts(single: Sentence, events: [Event], actions: Map<Text, Action>) {
  require can_join(single, events, actions)

  claim is_batch([single], events, actions)
}

proof fn batch_grows(
  batch: [Sentence],
  single: Sentence,
  events: [Event],
  actions: Map<Text, Action>,
) {
  require is_batch(batch, events, actions) and can_join(single, events, actions)
  require are_alike(single, batch[0], actions)
  require if is_sensitive(single, actions) {
    single.action != batch[batch.size - 1].action
      and is_next(single, last_event(batch[batch.size - 1]), events)
  }

  claim is_batch(batch + [single], events, actions)
}

proof fn batches_keep_singles(batches: [List<Sentence>], singles: [Sentence]) {
  require every single: Sentence { times_in(batches, single) == singles.count_of(single) }

  claim is_permutation(batches.flat_map(batch => batch), singles)

  prove every single: Sentence {
    batches.flat_map(batch => batch).count_of(single) == times_in(batches, single)
  } by {
    batches_add_up(batches, single)
  }
}

proof fn batches_add_up(batches: [List<Sentence>], single: Sentence) {
  claim batches.flat_map(batch => batch).count_of(single) == times_in(batches, single)
}
