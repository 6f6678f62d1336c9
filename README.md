# activity

A Stet package that condenses who-did-what records into a few sentences, without implying anything that didn't happen. It joins events only when every actor did the same thing to every object, puts the most important sentence first, and calls the reader "you".

Add it with `stet add PATH/TO/THIS/FOLDER feed/activity`, and then:

```stet
import feed/activity { Action, Event, Options, Wording }

fn main() {
  actions: Map<Text, Action> = Map.of_pairs([
    ("create", Action { verb: Wording { singular: "created", plural: "created" } }),
    ("share", Action { verb: Wording { singular: "shared", plural: "shared" } }),
    ("edit", Action { verb: Wording { singular: "edited", plural: "edited" } }),
    ("like", Action { verb: Wording { singular: "likes", plural: "like" }, importance: -1 }),
  ])

  // Oldest first.
  events = [
    Event { actor: "Ana", action: "edit", object: "the budget" },
    Event { actor: "Ben", action: "edit", object: "the plan" },
    Event { actor: "Cy", action: "like", object: "the plan" },
    Event { actor: "Ben", action: "edit", object: "the budget" },
    Event { actor: "Ana", action: "edit", object: "the plan" },
  ]

  summary = activity.summarize(events, actions, Options { reader: "Ben", max_sentences: 1 })
  Console.print(summary.paragraph())  // You and Ana edited the budget and the plan. And 1 more update.
  Console.print("{summary.sentences[0].events}")  // [0, 1, 3, 4]
}
```

demo/main.stet is a longer program, with order-sensitive actions. Build it with `stet build demo/main.stet -o tmp/demo`.

## Several actions in one sentence
Each sentence above is one clause: some actors, an action and some objects. Set `max_clauses` to let a sentence have several, which leaves more room for other people's news. With the same `actions`:

```stet
events = [
  Event { actor: "Ana", action: "create", object: "the plan" },
  Event { actor: "Ana", action: "edit", object: "the plan" },
  Event { actor: "Ana", action: "edit", object: "the plan" },
  Event { actor: "Ana", action: "share", object: "the budget" },
]

summary = activity.summarize(events, actions, Options { max_clauses: 3 })
Console.print(summary.paragraph())  // Ana created and edited the plan, and shared the budget.
for clause in summary.sentences[0].clauses() {
  Console.print("{clause.action} {clause.events}")  // create [0], edit [1, 2] and share [3]
}
```

Clauses join if they have the same actors and equally important actions. Order-sensitive ones only join each other, on the same objects, and only if nothing else happened to those objects in between, and never as in "claimed and claimed". A joined sentence counts once against `max_sentences`, and is told whole or counted whole. NOTES.md has the exact rules.

## Skipping what the reader did
People know what they did themselves. Set `skip_own_sentences` to give that room to other people's news:

```stet
events = [
  Event { actor: "Di", action: "edit", object: "the plan" },
  Event { actor: "Di", action: "edit", object: "the budget" },
  Event { actor: "Cy", action: "like", object: "the plan" },
]

summary = activity.summarize(events, actions, Options { reader: "Di", skip_own_sentences: true })
Console.print(summary.paragraph())  // Cy likes the plan. And 2 more updates.
```

A sentence whose only actor is the reader goes in the closing count, however important it is, and doesn't count against `max_sentences`. "You and Ana edited the plan" and "Ana mentioned you" are still told. If nothing is left to tell, the summary reads "2 updates."

There's one exception, so that a summary doesn't end on a change that the reader has undone. Their order-sensitive sentence is still told if it follows an equally important order-sensitive one that's told on the same object, as in "Ben locked the plan. You unlocked the plan." Both count against `max_sentences`. If the earlier one doesn't fit together with the reader's, it goes in the closing count, along with any change that it may have undone. The room goes to the next best news that fits, even if that's less important.

## What goes in
An `Event` holds three ids. Actors and objects share their ids, so that "Ana mentioned you" works. If users and documents are numbered separately, write ids such as `user:7` and `doc:7`.

| `Action` field | Default | What it's for |
|-|-|-|
| `verb` | | The singular and the plural, as in "has edited" and "have edited" |
| `ending` | `""` | What follows the objects, as in "marked the plan **as done**" |
| `other_objects` | `"others"` | The end of a long list, as in "the plan and 4 **other documents**" |
| `importance` | `0` | Greater comes first |
| `is_order_sensitive` | `false` | Never merge this action across another event on one of its objects, nor somebody's repeat of it across somebody else's |

Give order-sensitive actions that undo each other, such as locking and unlocking, the same importance. Those on one object are then told in the order that they happened, and the latest is the last to be left out. Otherwise importance wins, and a summary can end with "Ana unlocked the plan" though Ben has locked it since.

Where it matters whether an edit came before or after an approval, make editing order-sensitive too, and as important as approving. Otherwise both histories read "Ben approved the plan. Ana edited the plan."

| `Options` field | Default | What it's for |
|-|-|-|
| `reader` | `none` | The id of the person to call "you" |
| `names` | `none` | A Map from ids to what to call them. With none, the ids are shown |
| `max_sentences` | `5` | Events that don't fit go in the closing count |
| `max_names` | `3` | A longer list is cut short, as in "Ana, Ben and 7 others". At least 2 |
| `event_noun` | update, updates | What the closing count calls events |
| `max_clauses` | `1` | The most clauses in a sentence, as in "Ana **created and edited** the plan". At least 1 |
| `skip_own_sentences` | `false` | Leave sentences whose only actor is the reader to the closing count |

## What comes out
A `Summary` has `sentences`, an optional `closing_count`, and `paragraph()` to join their texts. Each sentence and the closing count has its `text` and its `events`, which are positions in your list. A sentence also has the ids of its `actors`, and `clauses()` gives its clauses in the order told, each with its `action`, `objects` and `events`. The sentence's own `action` and `objects` are its first clause's. The text is plain English, so escape it before you put it in HTML.

`summarize` fails with `:unknown_action(id)` if an action has no wording, and with `:unknown_name(id)` if `names` is given and lacks an actor or object other than the reader.

The grouping is greedy. It favors large groups, but may miss the largest, and may not find the fewest sentences.

Order-sensitive events can be told by object, as in "Ana approved A. Ana and Ben approved B. Ben approved C.", or by turn, as in "Ana approved A and B. Ben approved B and C." They're *linked* if they share an object, or both their person and their action, or if a chain of such links connects them. Each linked set is judged as a whole: any of it is told by turn only if the whole set then takes fewer clauses than it would by object. In a tie, it's all told by object.

Where a whole linked set is people taking turns, and nothing else happens to its objects, it takes no more clauses than there were turns, whatever happens meanwhile to other objects. That's only promised for the whole set, so if somebody does their turn's action to another object too, that counts among their turns. It may still take more than the fewest clauses possible.

100,000 events take under 0.4 s in most shapes. A million order-sensitive ones took about 2 s in eight overlapping batches, and 5 s at random. Other actions are slower where people share many objects, or many people share a few, each in a different mix. So limit how many events you pass:

| Events | 100,000 | 200,000 | 400,000 |
|-|-|-|-|
| Everyone follows everyone else | 0.4 s | 1 s | 3 s |
| A crowd, each of whom likes about 8 of the same 20 things | 2 s | 7 s | 29 s |
| Twenty people view documents at random, about 8 views to a document | 2 s | 6 s | 35 s |

We know of one slow order-sensitive shape, which took 19 s for 220,000 events: twenty people's large overlapping batches, followed on the same objects by a group that grows by one person and one object at a time, to 150 of each.

Joining clauses took at most about twice as long as not joining them, for 200,000 events in each shape that we tried. Skipping the reader's sentences took up to about 1.4 times as long as not skipping, with one exception. It's slow with room for thousands of sentences, if many people's changes each need more of the reader's than fit, since each is tried in turn. For 200,000 such events, it took 0.2 s with room for 5, 0.7 s with room for 1,000, 6 s with room for 10,000 and 34 s with room for 50,000.

## How sure you can be
**Proved** of `summarize`, for any events, actions and options:
- It always ends and never panics, short of running out of memory.
- It fails exactly when an action or a name is missing, and the id that it reports is a missing one.
- Each of a sentence's `actors` did each clause's `action` to each of that clause's `objects`, and the clause's `events` are such events.
- A sentence has at most `max_clauses` clauses, oldest first. It has all their `events`, and the first one's `action` and `objects`. They're equally important, and either none is order-sensitive, or all are and have the same objects.
- Joining neither loses nor invents a clause. If nothing goes in the closing count either way, you get the same clauses with it as without.
- Each event is in exactly one clause of one sentence or in the closing count, and their positions are in rising order.
- Between the first and last events of an order-sensitive clause or sentence, every event on its objects is one of its own.
- No order-sensitive clause has two of one person's events on an object with somebody else's on it between them, and no order-sensitive sentence gives one action twice in a row.
- If nothing goes in the closing count, each linked set takes fewer clauses than it would by object, or else exactly the same clauses. "By object" here means whatever runs.stet gives.
- Sentences are told by rank, with more important actions first. Within one importance, order-sensitive sentences come first, and then the others by how many combinations of actor and object they tell. Those that tie are told oldest first, by their first events.
- A summary has at most `max_sentences` sentences, and only has a closing count if some event is left over.
- Without skipping, sentences are only left out when there's no more room. The lowest in rank go first, and of those that tie, the ones whose last events are oldest.
- No event in the closing count is more important than one that's told, apart from the reader's when you skip those, and order-sensitive ones that didn't fit with the reader's.
- With skipping, every sentence that's told without it is still told, unless the reader is its only actor. One whose only actor is the reader is told only if it follows another that's told on one of its objects, and both are order-sensitive and equally important.
- With skipping, whatever the reader did, somebody else's sentence is never only counted if it would fit in the unused room, together with the later changes that it needs. Nor does worse news take its place: it's only counted if it can't fit even with just the better news that's told, and what that needs.
- With skipping, if the reader did nothing order-sensitive, other people's events are only counted once all of `max_sentences` are used.
- Order-sensitive events of equal importance on one object are told in the order that they happened, unless they're in the same clause. Any that go in the closing count are older than all that are told. That holds with skipping too.
- A sentence's text is exactly what english.stet says for its `actors` and clauses: the names, each verb's form, the endings and the punctuation. Verbs only share a list of objects if they have the same ids. A list that's cut short accounts for each id once, by name or in its count. The reader is always "you" or "yourself", and is never one of the "7 others". Nobody else is given those words.
- The closing count's text gives the number of its `events`, and `paragraph()` is all the texts in order.

**Where the proofs stop:**
- The rules are as written in rules.stet, ranking.stet, linking.stet and english.stet. A mistake in one of those would be proved too, so the tests judge summaries separately.
- A clause doesn't say who acted last, even for an order-sensitive action. If Ben claims a ticket and then the reader does, it reads "You and Ben claimed the ticket."
- Your names and wording go into the text as they are. Someone whose name is "You" or "Ana and Ben" reads that way, so vet the names that people choose.
- The events are taken to be oldest first, and Stet's own sorts and collections to do what they claim.

**Only tested**, by examples, generated histories and exhaustive small ones:
- That events are grouped at all. A sentence for each event would satisfy the proofs. The tests check that no two clauses could have been one. That a larger group goes before a smaller one is only tried on a few examples, and doesn't always hold.
- That a linked set of people taking turns takes no more clauses than there were turns. Telling everything by object would satisfy the proofs.
- That grouping by object puts objects with the same people together, and that it's the repeat that starts a new clause when somebody takes something back.
- That a sentence that isn't order-sensitive never gives one action twice in a row.
- That clauses are joined at all, and which sentence each goes into. The tests compare that with a slow model.
- That joining doesn't change which clauses are skipped when there's room for all.
- That `actors` and `objects` are in the order that they first appear, and the wording of a failure.

No time is proved. test/growth.stet fails if a workflow of order-sensitive events is much slower than as many unrelated events. test/joining_time.stet fails if joining takes over 2.5 times as long as not joining, and test/skipping_time.stet if skipping takes over 8 times as long, apart from its slow case above. test/large.stet prints the times of other shapes, and doesn't fail if they grow.
