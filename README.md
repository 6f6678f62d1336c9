# activity

This Stet package condenses who-did-what records into a few sentences, for a feed, a notification or a digest. Twenty notifications are easier to read as "Ana and Ben edited the budget and the plan." It never implies anything that didn't happen, puts the most important sentence first, and calls the reader "you".

## Summarizing some events
Add the package with `stet add PATH/TO/THIS/FOLDER feed/activity`. Then give `summarize` your events, and the wording for each action:

```stet
import feed/activity { Action, Event, Options, Wording }

fn main() {
  actions: Map<Text, Action> = Map.of_pairs([
    ("create", Action { verb: Wording { singular: "created", plural: "created" } }),
    ("share", Action { verb: Wording { singular: "shared", plural: "shared" } }),
    ("edit", Action { verb: Wording { singular: "edited", plural: "edited" } }),
    ("like", Action { verb: Wording { singular: "likes", plural: "like" }, importance: -1 }),
  ])

  // Oldest first.
  events = [
    Event { actor: "Ana", action: "edit", object: "the budget" },
    Event { actor: "Ben", action: "edit", object: "the plan" },
    Event { actor: "Cy", action: "like", object: "the plan" },
    Event { actor: "Ben", action: "edit", object: "the budget" },
    Event { actor: "Ana", action: "edit", object: "the plan" },
  ]

  summary = activity.summarize(events, actions, Options { reader: "Ben", max_sentences: 1 })
  Console.print(summary.paragraph())  // You and Ana edited the budget and the plan. And 1 more update.
  Console.print("{summary.sentences[0].events}")  // [0, 1, 3, 4]
}
```

The summary tells four events in one sentence, which comes with their positions in the list. Cy's like doesn't fit, so it goes in the *closing count*, "And 1 more update."

demo/main.stet is a longer program, with order-sensitive actions. Build it with `stet build demo/main.stet -o tmp/demo`.

## What goes in
An `Event` holds the ids of an actor, an action and an object. Actors and objects share their ids, so that "Ana mentioned you" works. If users and documents are numbered separately, write ids such as `user:7` and `doc:7`.

| `Action` field | Default | What it's for |
|-|-|-|
| `verb` | | The singular and the plural, as in "has edited" and "have edited" |
| `ending` | `""` | What follows the objects, as in "marked the plan **as done**" |
| `other_objects` | `"others"` | The end of a long list, as in "the plan and 4 **other documents**" |
| `importance` | `0` | Greater comes first |
| `is_order_sensitive` | `false` | For an action such as locking, where it matters what came before and after. See below |

| `Options` field | Default | What it's for |
|-|-|-|
| `reader` | `none` | The id of the person to call "you" |
| `names` | `none` | A Map from ids to what to call them. With none, the ids are shown |
| `max_sentences` | `5` | Events that don't fit go in the closing count |
| `max_names` | `3` | A longer list is cut short, as in "Ana, Ben and 7 others". At least 2 |
| `event_noun` | update, updates | What the closing count calls events |
| `max_clauses` | `1` | The most clauses in a sentence, as in "Ana **created and edited** the plan". At least 1 |
| `skip_own_sentences` | `false` | Leave sentences whose only actor is the reader to the closing count |

## What comes out
A `Summary` has `sentences`, an optional `closing_count`, and `paragraph()` to join their texts. Each sentence and the closing count has its `text` and its `events`, which are positions in your list. If no sentence is told, the closing count reads "20 updates."

A *clause* is some actors, one action and some objects, and a sentence has one clause unless you allow more. A sentence has the ids of its `actors`, and `clauses()` gives its clauses oldest first, each with its `action`, `objects` and `events`. The sentence's own `action` and `objects` are its first clause's. Actors and objects are each listed once, in the order that they first appear.

The text is plain English, so escape it before you put it in HTML. Your names and wording go into it as they are. Someone whose name is "You" or "Ana and Ben" reads that way, so vet the names that people choose.

`summarize` fails with `:unknown_action(id)` if an action has no wording, and with `:unknown_name(id)` if `names` is given and lacks an actor or object other than the reader.

## Which sentences are told
The grouping is greedy. It favors large groups, but may miss the largest, and may not find the fewest sentences.

The best sentences are told, best first. One is better than another if its action is more important, whenever it happened. Within one importance, order-sensitive sentences are best, and tie with each other. The rest go by how many combinations of actor and object they tell, to which a repeated event adds nothing. Of sentences that tie, those with the latest last events are kept, and they're told in the order of their first events.

## Order-sensitive actions
We call an event a *change* if its action is order-sensitive. Changes are never merged across another event on one of their objects. Nor does one clause hold somebody's repeat of a change after somebody else's, which would take that back. But a clause doesn't say who acted last. If Ben claims a ticket and then the reader does, it reads "You and Ben claimed the ticket."

Give order-sensitive actions that undo each other, such as locking and unlocking, the same importance. Those on one object are then told in the order that they happened, and the latest is the last to be left out. Otherwise importance wins, and a summary can end with "Ana unlocked the plan" though Ben has locked it since.

Where it matters whether an edit came before or after an approval, make editing order-sensitive too, and as important as approving. Otherwise both histories read "Ben approved the plan. Ana edited the plan."

Changes can be told *by object*, as in "Ana approved A. Ana and Ben approved B. Ben approved C.", or *by turn*, as in "Ana approved A and B. Ben approved B and C." They're *linked* if they share an object, or both their person and their action, or if a chain of such links connects them. Each linked set is judged as a whole: any of it is told by turn only if the whole set then takes fewer clauses than it would by object. In a tie, it's all told by object.

Where a whole linked set is people taking turns, and nothing else happens to its objects, it takes no more clauses than there were turns, whatever happens meanwhile to other objects. That's only promised for the whole set, so if somebody does their turn's action to another object too, that counts among their turns. It may still take more than the fewest clauses possible.

## Several actions in one sentence
Set `max_clauses` to let a sentence have several clauses, which leaves more room for other people's news. With the `actions` of the first example:

```stet
events = [
  Event { actor: "Ana", action: "create", object: "the plan" },
  Event { actor: "Ana", action: "edit", object: "the plan" },
  Event { actor: "Ana", action: "edit", object: "the plan" },
  Event { actor: "Ana", action: "share", object: "the budget" },
]

summary = activity.summarize(events, actions, Options { max_clauses: 3 })
Console.print(summary.paragraph())  // Ana created and edited the plan, and shared the budget.
for clause in summary.sentences[0].clauses() {
  Console.print("{clause.action} {clause.events}")  // create [0], edit [1, 2] and share [3]
}
```

Clauses join if they have the same actors, by id and in any order, and equally important actions. Order-sensitive ones only join each other, on the same objects, and only if nothing else happened to those objects in between, and never as in "claimed and claimed". They're joined before any sentence is chosen or skipped. A joined sentence counts once against `max_sentences`, and is told whole or counted whole. NOTES.md says which sentence each clause goes into.

## Skipping what the reader did
People know what they did themselves. Set `skip_own_sentences` to give that room to other people's news:

```stet
events = [
  Event { actor: "Di", action: "edit", object: "the plan" },
  Event { actor: "Di", action: "edit", object: "the budget" },
  Event { actor: "Cy", action: "like", object: "the plan" },
]

summary = activity.summarize(events, actions, Options { reader: "Di", skip_own_sentences: true })
Console.print(summary.paragraph())  // Cy likes the plan. And 2 more updates.
```

A sentence whose only actor is the reader goes in the closing count, however important it is, and doesn't count against `max_sentences`. "You and Ana edited the plan" and "Ana mentioned you" are still told. If nothing is left to tell, the summary reads "2 updates."

There's one exception, so that a summary doesn't end on a change that the reader has undone. Their order-sensitive sentence is still told if it follows an equally important order-sensitive one that's told on the same object, as in "Ben locked the plan. You unlocked the plan." Both count against `max_sentences`.

Other people's sentences are taken best first, and each is told if it fits together with all the later changes that may undo it, which are the equally important ones on its objects, and those that may undo them in turn. One that doesn't fit goes in the closing count, along with any change that it may have undone. The room goes to the next best news that fits, even if that's less important.

## How long it takes
In most shapes of history, 100,000 events take under 0.4 s. A million changes took about 2 s in eight overlapping batches, and 5 s at random. In the shapes that we tried, of 200,000 events, joining took at most about twice as long as not joining, and skipping about 1.4 times as long as not skipping.

Some shapes are much slower, so limit how many events you pass. Actions that aren't order-sensitive are slow where people share many objects, or many people share a few, each in a different mix:

| Events | 100,000 | 200,000 | 400,000 |
|-|-|-|-|
| Everyone follows everyone else | 0.4 s | 1 s | 3 s |
| A crowd, each of whom likes about 8 of the same 20 things | 2 s | 7 s | 29 s |
| Twenty people view documents at random, about 8 views to a document | 2 s | 6 s | 35 s |

- We know of one slow shape of changes, which took 19 s for 220,000 events. Twenty people make large overlapping batches, and are followed on the same objects by a group that grows by one person and one object at a time, to 150 of each.
- Skipping is slow with room for thousands of sentences, if many people's changes are each followed by more of the reader's than fit. For 200,000 such events, it took 0.2 s with room for 5, 0.7 s for 1,000, 6 s for 10,000 and 34 s for 50,000.

## What is proved
The compiler proves these of `summarize`, for any events, actions and options.

- **It returns.** It always ends, and never panics unless memory runs out. It fails exactly when an action or a name is missing, and reports a missing one.
- **It's true.** Each of a sentence's actors did each clause's action to each of that clause's objects, and the clause's `events` are such events. A sentence has all its clauses' events, and its first clause's `action` and `objects`.
- **Nothing is lost.** Each event is in exactly one clause or in the closing count, which is never empty. Positions are in rising order.
- **The text says just that.** Every name, verb form, ending, count and comma is as rules/english.stet gives it, and `paragraph()` is all the texts in order. Verbs only share a list of objects if they have the same ids. A list that's cut short names or counts each id once. The reader is always "you" or "yourself", and never one of the "7 others", and nobody else is given those words.
- **The best comes first.** There are at most `max_sentences` sentences, in the order given under "Which sentences are told". Without skipping, they're the best ones, a sentence is only left out when there's no more room, and no event that's counted is more important than one that's told.
- **Changes keep their order.** No order-sensitive clause or sentence spans another event on its objects, and no clause takes a change back. Equally important changes to one object are told as they happened, unless they share a clause, and any that are counted are older than all that are told. That holds with skipping too.
- **Telling by turn has to save a clause.** If nothing is counted, each linked set takes fewer clauses than it would by object, or else exactly the same ones.
- **Joining neither loses nor invents a clause.** If nothing is counted either way, you get the same clauses with it as without. A sentence has at most `max_clauses`, oldest first and equally important. Either none is order-sensitive, or all are, on the same objects and never with one action twice in a row.
- **Skipping only takes away the reader's own sentences.** Every other one that's told without it is still told. The reader's is only told if it follows an equally important change that's told on one of its objects, and is a change itself.
- **Skipping wastes no room.** Somebody else's sentence is only counted if it can't fit in the room left, nor even with just the other people's sentences that are told and are no worse. To fit, a change has to bring along the later ones that may undo it. So unless the reader made a change, other people's events are only counted when the room is all used, and never in favor of less important ones. If the reader did, the second part still holds of other people's events that aren't changes.

The proofs take the events to be oldest first, and Stet's own sorts and collections to do what they claim. They take "by object" to be whatever runs.stet gives. They also trust the rules as they're written in rules/, where a mistake would be proved too, so the tests judge summaries separately.

## What is only tested
These are tried on examples, on generated histories and on every small history of some kinds.

- Events are grouped at all, and no two clauses could have been one. A sentence for each event would satisfy the proofs. That a larger group is found before a smaller one is only tried on a few examples, and doesn't always hold.
- A linked set of people taking turns takes no more clauses than there were turns.
- Grouping by object puts objects with the same people together, and it's the repeat that starts a new clause when somebody takes something back.
- Clauses are joined at all, and each goes into the sentence that NOTES.md says. No sentence that isn't order-sensitive gives one action twice in a row, and with room for all, joining doesn't change which clauses are skipped.
- Actors and objects are in the order that they first appear, and a failure is for the earliest missing id and has the right wording.

No time is proved. The tests in tests/ check answers, and the scripts in test/ time large inputs in an optimized build. Those fail if a workflow of changes takes over 4 times as long as unrelated events, if joining takes over 2.5 times as long as not joining, or if skipping takes over 8 times as long, apart from its slow shape. The times of other shapes are only printed.
