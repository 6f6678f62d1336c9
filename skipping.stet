// Skips the reader's own sentences, and gives their room to other people's.
//
// It can't skip them all. If Ben closed the plan and the reader reopened it, "Ben closed the plan"
// by itself would end on a change that no longer stands. So a reader's change is still told if it
// follows one that's told.

part proofs/skipping

import ./activity { Action, Sentence }
import ./ranking
import ./rules/room { is_own, may_undo }
import ./rules/terms { importance, is_sensitive }

// Removes and returns the sentences to tell, from a list that's sorted worst first.
pub fn split_off_told(
  edit sentences: List<Sentence>,
  actions: Map<Text, Action>,
  limit: Size,
  reader: Str,
) -> List<Sentence> {
  proved require every sentence in sentences { actions.has(sentence.action) }
  proved require ranking.is_worst_first(sentences, actions)
  claim result.size <= limit and result.size + sentences.size == old sentences.size
  claim is_permutation(result + sentences, old sentences)
  claim ranking.are_best(result, sentences, old sentences, actions, reader)
  claim if ranking.are_distinct(old sentences) {
    room.skips_own(result, actions, reader)
      and room.gives_room_by_rank(result, old sentences, actions, limit, reader)
  }

  claim if ranking.can_skip_all(old sentences, actions, reader) {
    result.size == limit or every sentence in sentences { is_own(sentence, reader) }
  }

  claim every sentence in (old sentences)[max(old sentences.size - limit, 0)..] {
    is_own(sentence, reader) or result.has(sentence)
  }

  chosen = choose_told(sentences, actions, limit, reader)
  all = replace(edit sentences, [])
  var told = List<Sentence>()
  for index, sentence in take all {
    // Each sentence so far has gone to just one of the two lists.
    invariant told == picked(old sentences, chosen, index, true)
    invariant sentences == picked(old sentences, chosen, index, false)

    if chosen.has(index) { told.push(sentence) } else { sentences.push(sentence) }
  }

  proof split_is_fair(old sentences, chosen, told, sentences, actions, limit, reader)
  told
}

// Returns the indexes of the sentences to tell. It takes other people's best first, and tells each
// if it fits in the room left, together with all that it needs.
fn choose_told(
  sentences: [Sentence],
  actions: Map<Text, Action>,
  limit: Size,
  reader: Str,
) -> Set<Size> {
  proved require every sentence in sentences { actions.has(sentence.action) }
  proved require ranking.is_worst_first(sentences, actions)
  claim is_settled_from(0, result, sentences, actions, limit, reader)
  claim has_later_changes(result, sentences, actions)

  needs = direct_needs(sentences, actions)
  is_news = sentences.map(sentence => sentence.actors.any(actor => actor != reader))
  var told = Set<Size>()
  for index in reverse 0..sentences.size {
    invariant is_settled_from(index, told, sentences, actions, limit, reader)
    invariant every earlier in told {
      every later in needs[earlier] { told.has(later) }
    }

    if not is_news[index] { continue }
    (needed, fits) = find_needed(index, needs, is_news, told, limit - told.size)
    if fits {
      spec before = told
      told.add_all(needed)
      proof telling_settles(index, needed, before, told, needs, sentences, actions, limit, reader)
    } else {
      proof passing_over_settles(index, needed, told, needs, sentences, actions, limit, reader)
    }
  }

  proof needs_reach_all(sentences.size, told, needs, sentences, actions)
  told
}

// Finds a sentence and all that it needs that aren't told yet, and says whether they fit. It stops
// as soon as they don't. Any news that it meets has had its turn, so that's known not to fit.
fn find_needed(
  start: Size,
  needs: [List<Size>],
  is_news: [Bool],
  told: Set<Size>,
  room: Size,
) -> (Set<Size>, Bool) {
  proved require start < needs.size
    and is_news.size == needs.size
    and point_forward(needs)
    and not told.has(start)
  claim are_reached_from(start, result.0, needs, told)
  claim if result.1 {
    result.0.size <= room and every index in result.0 { are_among(needs[index], result.0, told) }
  } else {
    result.0.size > room or any index in result.0 { index != start and is_news[index] }
  }

  claim result.1 or room == 0 or any later in needs[start] { not told.has(later) }

  var found = Set<Size>(), waiting: List<Size> = [start]
  found.add(start)
  if room == 0 { return (found, false) }
  while waiting.pop() is some(index) {
    // Each sentence that's found is still waiting, or all that it directly needs is found or told.
    invariant are_reached_from(start, found, needs, told) and found.size <= room
    invariant every each in waiting { found.has(each) }
    invariant every each in found { waiting.has(each) or are_among(needs[each], found, told) }
    decreases room - found.size + waiting.size

    spec queued = waiting
    spec known = found
    for done, later in needs[index] {
      invariant are_reached_from(start, found, needs, told) and found.size <= room
      invariant found.size - waiting.size == known.size - queued.size
      invariant every each in waiting { found.has(each) }
      invariant every each in known { found.has(each) }
      invariant every each in queued { waiting.has(each) }
      invariant every each in found { known.has(each) or waiting.has(each) }
      invariant are_among(needs[index][..done], found, told)

      if told.has(later) or not found.put(later) { continue }
      if found.size > room or is_news[later] { return (found, false) }
      waiting.push(later)
    }
  }

  (found, true)
}

// Returns, for each sentence, the indexes of those that make the next change to one of its objects.
// A target is the importance and one object of an order-sensitive sentence. Sentences that tie are
// sorted by their last events, so this meets an object's changes in the order that they happened.
fn direct_needs(sentences: [Sentence], actions: Map<Text, Action>) -> List<List<Size>> {
  proved require every sentence in sentences { actions.has(sentence.action) }
  claim are_needs_of(result, sentences, sentences.size, actions)

  var needs = List.filled(sentences.size, List<Size>()), latest = Map<(Int, Text), Size>()
  for index, sentence in sentences {
    invariant are_needs_of(needs, sentences, index, actions)
    invariant every target, at in latest {
      at < index and has_target(sentences[at], target, actions)
    }

    invariant every i in 0..index {
      every target: (Int, Text) {
        if has_target(sentences[i], target, actions) { latest.get(target) is some(at) and i <= at }
      }
    }

    action = actions[sentence.action]
    if not action.is_order_sensitive { continue }
    followed = record_changes(edit latest, action.importance, sentence.objects, index)
    spec before = needs
    for done, earlier in followed {
      invariant needs.size == before.size and every i in 0..needs.size {
        every later: Size {
          needs[i].has(later)
            == (before[i].has(later) or (later == index and followed[..done].has(i)))
        }
      }

      if needs[earlier].last() != index { needs[earlier].push(index) }
    }
  }

  needs
}

// Makes a sentence the latest to change its objects, and returns the ones that were.
fn record_changes(
  edit latest: Map<(Int, Text), Size>,
  importance: Int,
  objects: [Text],
  index: Size,
) -> List<Size> {
  claim every earlier in result {
    any object in objects { (old latest).get((importance, object)) == earlier }
  }

  claim every object in objects {
    if (old latest).get((importance, object)) is some(earlier) { result.has(earlier) }
  }

  claim every target: (Int, Text) {
    latest.get(target)
      == if target.0 == importance and objects.has(target.1) {
        index
      } else {
        (old latest).get(target)
      }
  }

  followed = objects.filter_map(object => latest.get((importance, object)))
  for object in objects { latest[(importance, object)] = index }
  followed
}
