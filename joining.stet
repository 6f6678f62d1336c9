// Decides which clauses share a sentence. Each comes as a single: a sentence of just that clause.

import ./activity { Action, ClauseLimit, Event, Sentence }

// Only singles of one kind can be joined. The ids are sorted, and `objects` is none unless the
// action is order-sensitive.
type Kind { importance: Int, actors: List<Text>, objects: List<Text>? }

// Takes the singles in the order that they'd be told, and puts each in the first batch that has
// room and that it may join, or else in a new one. A batch is what one sentence will tell.
//
// Only the latest batch of a kind has to be tried. Each earlier one is full, or is order-sensitive
// and has the latest one's events between it and this single.
pub fn find_batches(
  take singles: List<Sentence>,
  events: [Event],
  actions: Map<Text, Action>,
  limit: ClauseLimit,
) -> List<List<Sentence>> {
  proved require every single in singles { actions.has(single.action) }

  previous = previous_on_object(events)
  var batches = List<List<Sentence>>(), latest_batch = Map<Kind, Size>()
  for single in take singles {
    action = actions[single.action]
    edit index = latest_batch.get_or_insert(kind_of(single, action), batches.size)
    if batches.get(index) is some(batch)
        and batch.size < limit
        and (not action.is_order_sensitive or follows(single, batch[batch.size - 1], previous)) {
      batches[index].push(single)
    } else {
      index = batches.size
      batches.push([single])
    }
  }

  batches
}

fn kind_of(single: Sentence, action: Action) -> Kind {
  Kind {
    importance: action.importance,
    actors: single.actors.sorted(),
    objects: if action.is_order_sensitive { single.objects.sorted() } else { none },
  }
}

// Says whether `later` starts after `earlier` ends, with nothing happening to its objects between.
fn follows(later: Sentence, earlier: Sentence, previous: [Int]) -> Bool {
  end = earlier.events[earlier.events.size - 1]
  start = later.events[0]
  end < start and not later.events.any(position => end < previous[position] < start)
}

// Returns, for each event, the position of the one before it on the same object, or else -1.
fn previous_on_object(events: [Event]) -> List<Int> {
  var previous = List<Int>(), latest = Map<Str, Int>()
  for position, event in events {
    previous.push(replace(edit latest.get_or_insert(event.object, -1), position))
  }

  previous
}
