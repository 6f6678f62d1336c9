// Decides which clauses share a sentence. Each comes as a single: a sentence of just that clause.

import ./activity { Action, ClauseLimit, Sentence }

// Only singles of one kind can be joined. These are their importance and their sorted actors.
type Kind = (Int, List<Text>)

// Takes the singles in turn, and puts each in the first batch that has room and that it may join,
// or else in a new one. A batch is what one sentence will tell.
//
// Only the latest batch of a kind has to be tried, since each earlier one is full.
pub fn find_batches(
  take singles: List<Sentence>,
  actions: Map<Text, Action>,
  limit: ClauseLimit,
) -> List<List<Sentence>> {
  proved require every single in singles { actions.has(single.action) }

  var batches = List<List<Sentence>>(), latest_batch = Map<Kind, Size>()
  for single in take singles {
    action = actions[single.action]
    if action.is_order_sensitive {
      batches.push([single])
      continue
    }

    edit index = latest_batch.get_or_insert(kind_of(single, action), batches.size)
    if index < batches.size and batches[index].size < limit {
      batches[index].push(single)
    } else {
      index = batches.size
      batches.push([single])
    }
  }

  batches
}

fn kind_of(single: Sentence, action: Action) -> Kind { (action.importance, single.actors.sorted()) }
