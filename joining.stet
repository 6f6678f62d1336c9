// Decides which clauses share a sentence. Each comes as a single: a sentence of just that clause.

part proofs/joining

import ./activity { Action, ClauseLimit, Event, Sentence }
import ./rules/honesty
import ./rules/terms {
  first_event, have_same_ids, importance, is_ascending, is_sensitive, last_event,
}
import ./timeline { are_previous, previous_on_object }

// Only singles of one kind can be joined. The ids are sorted, and `objects` is none unless the
// action is order-sensitive.
type Kind { importance: Int, actors: List<Text>, objects: List<Text>? }

// Takes the singles in the order that they'd be told, and puts each in the first bundle that has
// room and that it may join, or else in a new one. A bundle is what one sentence will tell.
//
// Only the latest bundle of a kind has to be tried. Each earlier one is full, or is order-sensitive
// and has the latest one's events between it and this single.
pub fn find_bundles(
  take singles: List<Sentence>,
  events: [Event],
  actions: Map<Text, Action>,
  limit: ClauseLimit,
) -> List<List<Sentence>> {
  proved require every single in singles { can_join(single, events, actions) }
  claim every bundle in result { is_bundle(bundle, events, actions) and bundle.size <= limit }
  claim is_permutation(result.flat_map(bundle => bundle), old singles)

  previous = previous_on_object(events)
  var bundles = List<List<Sentence>>(), latest_bundle = Map<Kind, Size>()
  for done, single in take singles {
    invariant every bundle in bundles {
      is_bundle(bundle, events, actions) and bundle.size <= limit
    }

    invariant every kind, at in latest_bundle {
      at < bundles.size and is_of_kind(bundles[at][0], kind, actions)
    }

    invariant every other: Sentence {
      times_bundled(bundles, other) == (old singles)[..done].count_of(other)
    }

    is_order_sensitive = actions[single.action].is_order_sensitive
    edit index = latest_bundle.get_or_insert(kind_of(single, actions), bundles.size)
    if bundles.get(index) is some(bundle)
        and bundle.size < limit
        and (not is_order_sensitive
          or follows(single, bundle[bundle.size - 1], previous, proof_only(events))) {
      proof bundle_grows(bundle, single, events, actions)
      bundles[index].push(single)
    } else {
      proof bundle_starts(single, events, actions)
      index = bundles.size
      bundles.push([single])
    }
  }

  proof bundles_keep_singles(bundles, old singles)
  bundles
}

fn kind_of(single: Sentence, actions: Map<Text, Action>) -> Kind {
  proved require actions.has(single.action)
  claim is_of_kind(single, result, actions)

  action = actions[single.action]
  Kind {
    importance: action.importance,
    actors: single.actors.sorted(),
    objects: if action.is_order_sensitive { single.objects.sorted() } else { none },
  }
}

// Says whether `later` has another action than `earlier`, and starts after it ends, with nothing
// happening to its objects between.
fn follows(
  later: Sentence,
  earlier: Sentence,
  previous: [Int],
  events: ProofOnly<List<Event>>,
) -> Bool {
  proved require are_previous(previous, events) and earlier.events.size > 0
  proved require is_self_contained(later, events)
  claim if result {
    later.action != earlier.action and is_next(later, last_event(earlier), events)
  }

  if later.action == earlier.action { return false }
  end = earlier.events[earlier.events.size - 1]
  start = later.events[0]
  if start <= end or later.events.any(position => end < previous[position] < start) { return false }
  proof gap_is_quiet(later, end, previous, events)
  true
}
