# Notes

## Rules that must always hold
A clause tells one action, and a sentence is one clause or several with the same actors. A sentence is my own if I, the reader, am its only actor. A sentence needs every later sentence that rule 7 requires with it.

Order-sensitive events are linked if they share an object, or both their person and their action, or if a chain of such links connects them. "By object" means that an object's consecutive events with one action go together, and so do objects with the same people, as far as rules 4 and 11 allow.

1. A sentence never puts a verb with an object unless each of its actors did that action to that object, even where two lists read alike.
2. Nothing is lost or told twice: each event is in exactly one clause of one sentence, or in the closing count.
3. The events that come with a sentence or a clause are ones that it describes.
4. An order-sensitive action is never merged or joined across something else that happened to the same object. The reading is strict: from the first event of such a clause or sentence to its last, every event on any of its objects is its own, whatever the action. So "Ana closed A. Ben reopened B. Ana closed B." stays three sentences.
5. Something more important is never told after something less important, or left out in its favor. There are two exceptions, both with skipping: a sentence of my own, and news that can't fit in the room left, together with the sentences that it needs.
6. I am called "you", and nobody else is.
7. Of equally important order-sensitive events on one object, an earlier one is never told after a later one, or in its place. That holds within a sentence as well as between sentences.
8. The text says what the sentence holds: every verb is given, each actor is named or counted once, and so is each object in the part that tells it.
9. Joining neither loses nor invents anything: with room for every sentence, I get exactly the clauses that I'd get without it, each once.
10. Whatever I'm told about other people without skipping my own sentences, I'm still told with it.
11. No order-sensitive clause holds two of one person's events on an object with another person's event on it between them.
12. Somebody else's sentence is never only counted if it, and the sentences that it needs, would fit in the unused room.
13. Where a whole linked set is people taking turns, and nothing else happens to its objects, it takes no more clauses than there were turns, whatever happens meanwhile to other objects. Among the set's events, a new turn starts wherever the person or the action changes.
14. Two clauses that could be one are one.
15. Linked events never take more clauses than they would by object. A linked set that takes as many is told all by object.

## Other rules
- Importance outranks time. If closing matters more than reopening, a later reopening is told after every closing, or only counted.
- Between actions of equal importance, order-sensitive sentences come first, so an edit and then a deletion read "Ben deleted A. Ana edited A." The others follow by how many combinations of actor and object their clauses tell in all, which repeats don't add to.
- Of sentences that still tie, those whose last events are newest are kept. They're told oldest first by their first events.
- Order-sensitive events are first grouped by object. Where rule 11 splits such a clause, the repeat starts the new one: "Ana and Ben claimed A. Ana claimed A."
- Where that spreads overlapping turns over more clauses than there were turns, each of those turns is tried as a clause instead, and clauses are then merged as rule 14 requires. A linked set keeps all of those changes if it then takes fewer clauses, and otherwise none. So a repeat whose first event is told with its batch may share a clause with the person in between.
- Clauses may join if they have the same actors, by id and in any order, and equally important actions. An order-sensitive clause joins only other order-sensitive ones with the same objects, and only as rule 4 allows. A sentence never gives one action twice in a row.
- Clauses are taken in the order that they'd be told without joining, with room for all. Each goes into the first sentence so far that has room and that it may join, or else starts a new one.
- Joining comes before choosing what fits. The limit on sentences counts joined ones, and each is told whole or counted whole.
- A sentence gives its actors once, in the order that they first appear in its events, and then its clauses, oldest first by first event.
- Neighboring clauses make one part if they have the same objects, by id and in any order, and none has an ending. A part lists its verbs, which are never cut short, and then its objects as its first clause words them. Parts read "X, and Y" or "X, Y, and Z".
- Skipping comes after joining. A sentence of my own is still told just where rule 7 needs it: it's order-sensitive, and a sentence that's told has an earlier, equally important order-sensitive event on one of its objects. It then counts against the limit.
- With skipping, other people's sentences are taken best first. Each is told if it fits in the room left, together with all that it needs. Otherwise it's counted, and the next is tried.
- When no sentence is told, the closing count reads "20 updates." and not "And 20 more updates."
- The reader comes first in a list, takes the plural verb, and is "yourself" as an object only when they are the sole actor.
- Names are shown exactly as given, even at the start of a sentence, and even if one is "You" or ends in a period. Rule 6 is about the words that the package chooses.
- A list that's cut short never ends in "1 other", and never hides the reader among the others.
- A large crowd on a few objects may be slow. README.md has the times.
