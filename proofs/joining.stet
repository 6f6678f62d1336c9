// The terms and lemmas that the proofs in joining.stet use.

part of joining

import ../rules/terms

pub spec fn can_join(single: Sentence, events: [Event], actions: Map<Text, Action>) -> Bool {
  actions.has(single.action)
    and (not is_sensitive(single, actions) or is_self_contained(single, events))
}

// Its events are in order and on its objects, each object has one, and nothing comes between them.
pub spec fn is_self_contained(single: Sentence, events: [Event]) -> Bool {
  single.events.size > 0
    and is_ascending(single.events)
    and (every position in single.events {
      position < events.size and single.objects.has(events[position].object)
    })
    and (every object in single.objects {
      any position in single.events { events[position].object == object }
    })
    and honesty.is_uninterrupted(single.objects, single.events, events)
}

// One sentence can tell these singles.
pub spec fn is_bundle(bundle: [Sentence], events: [Event], actions: Map<Text, Action>) -> Bool {
  bundle.size > 0
    and (every single in bundle {
      can_join(single, events, actions) and are_alike(single, bundle[0], actions)
    })
    and (not is_sensitive(bundle[0], actions) or (has_no_gap(bundle, events) and is_varied(bundle)))
}

// The singles are oldest first, and no two neighbors have the same action.
pub spec fn is_varied(bundle: [Sentence]) -> Bool {
  every j in 1..bundle.size {
    bundle[j - 1].action != bundle[j].action
      and every i in 0..j { first_event(bundle[i]) < first_event(bundle[j]) }
  }
}

pub spec fn are_alike(a: Sentence, b: Sentence, actions: Map<Text, Action>) -> Bool {
  have_same_ids(a.actors, b.actors)
    and importance(a, actions) == importance(b, actions)
    and is_sensitive(a, actions) == is_sensitive(b, actions)
    and (not is_sensitive(a, actions) or have_same_ids(a.objects, b.objects))
}

// The bundle's events lie between its first single's first and its last single's last, and include
// all that happens to its objects in that time.
pub spec fn has_no_gap(bundle: [Sentence], events: [Event]) -> Bool {
  if bundle.size == 0 { return false }
  start = first_event(bundle[0])
  end = last_event(bundle[bundle.size - 1])
  (every single in bundle {
    every position in single.events { start <= position <= end }
  })
    and every position, event in events {
      if start <= position <= end and bundle[0].objects.has(event.object) {
        any single in bundle { single.events.has(position) }
      }
    }
}

spec fn is_of_kind(single: Sentence, kind: Kind, actions: Map<Text, Action>) -> Bool {
  importance(single, actions) == kind.importance
    and have_same_ids(single.actors, kind.actors)
    and is_sensitive(single, actions) == (kind.objects is not none)
    and if kind.objects is some(objects) { have_same_ids(single.objects, objects) }
}

// The single starts after `end`, and nothing happens to its objects in between.
spec fn is_next(single: Sentence, end: Int, events: [Event]) -> Bool {
  end < first_event(single) and every position, event in events {
    if end < position < first_event(single) { not single.objects.has(event.object) }
  }
}

spec fn times_bundled(bundles: [List<Sentence>], single: Sentence) -> Int {
  bundles.sum(bundle => bundle.count_of(single))
}

proof fn gap_is_quiet(single: Sentence, end: Int, previous: [Int], events: [Event]) {
  require are_previous(previous, events)
    and is_self_contained(single, events)
    and end < single.events[0]
  require every own in single.events { not end < previous[own] < single.events[0] }

  claim is_next(single, end, events)

  prove every position in 0..events.size {
    every own in single.events {
      if end < position < single.events[0] { events[position].object != events[own].object }
    }
  } by {
    if end < position < single.events[0] {
      steps_over(single, own, position, end, previous, events)
    }
  }
}

// Stepping back along an object's events stays in the single until it passes the whole gap.
proof fn steps_over(
  single: Sentence,
  own: Int,
  in_gap: Int,
  end: Int,
  previous: [Int],
  events: [Event],
) {
  require are_previous(previous, events) and is_self_contained(single, events)
  require own >= 0 and single.events.has(own) and in_gap >= 0 and end < in_gap < single.events[0]
  require every position in single.events { not end < previous[position] < single.events[0] }
  decreases own

  claim events[in_gap].object != events[own].object

  if previous[own] >= single.events[0] {
    steps_over(single, previous[own], in_gap, end, previous, events)
  }
}

proof fn bundle_starts(single: Sentence, events: [Event], actions: Map<Text, Action>) {
  require can_join(single, events, actions)

  claim is_bundle([single], events, actions)
}

proof fn bundle_grows(
  bundle: [Sentence],
  single: Sentence,
  events: [Event],
  actions: Map<Text, Action>,
) {
  require is_bundle(bundle, events, actions) and can_join(single, events, actions)
  require are_alike(single, bundle[0], actions)
  require if is_sensitive(single, actions) {
    single.action != bundle[bundle.size - 1].action
      and is_next(single, last_event(bundle[bundle.size - 1]), events)
  }

  claim is_bundle(bundle + [single], events, actions)
}

proof fn bundles_keep_singles(bundles: [List<Sentence>], singles: [Sentence]) {
  require every single: Sentence { times_bundled(bundles, single) == singles.count_of(single) }

  claim is_permutation(bundles.flat_map(bundle => bundle), singles)

  prove every single: Sentence {
    bundles.flat_map(bundle => bundle).count_of(single) == times_bundled(bundles, single)
  } by {
    bundles_add_up(bundles, single)
  }
}

proof fn bundles_add_up(bundles: [List<Sentence>], single: Sentence) {
  claim bundles.flat_map(bundle => bundle).count_of(single) == times_bundled(bundles, single)
}
