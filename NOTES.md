# Notes

## Rules that must always hold
A clause tells one action, and a sentence is one clause or several with the same actors. A sentence is my own if I, the reader, am its only actor. A sentence needs every later sentence that rule 7 requires with it.

README.md says which order-sensitive events are linked. "By object" means that an object's consecutive events with one action go together, and so do objects with the same people, as far as rule 4 allows.

1. A sentence never puts a verb with an object unless each of its actors did that action to that object, even where two lists read alike.
2. Nothing is lost or told twice: each event is in exactly one clause of one sentence, or in the closing count.
3. The events that come with a sentence or a clause are ones that it describes.
4. An order-sensitive action is never merged or joined across something else that happened to the same object. The reading is strict: from the first event of such a clause or sentence to its last, every event on any of its objects is its own, whatever the action. So "Ana closed A. Ben reopened B. Ana closed B." stays three sentences. Nor does such a clause take anything back: it never holds two of one person's events on an object with another person's event on it between them.
5. Something more important is never told after something less important, or left out in its favor, and nothing is left out while there's room for it. There are two exceptions to what's left out, both with skipping: a sentence of my own, and somebody else's that can't fit in the room left, together with the sentences that it needs.
6. I am called "you", and nobody else is.
7. Of equally important order-sensitive events on one object, an earlier one is never told after a later one, or in its place. That holds within a sentence as well as between sentences.
8. The text says what the sentence holds: every verb is given, each actor is named or counted once, and so is each object in the part that tells it.
9. Joining neither loses nor invents anything: with room for every sentence, I get exactly the clauses that I'd get without it, each once.
10. Whatever I'm told about other people without skipping my own sentences, I'm still told with it.
11. Two clauses that could be one are one.
12. Linked events never take more clauses than they would by object. A linked set that takes as many is told all by object.
13. Where a whole linked set is people taking turns, and nothing else happens to its objects, it takes no more clauses than there were turns, whatever happens meanwhile to other objects. Among the set's events, a new turn starts wherever the person or the action changes.

## Other rules
- By object, somebody who takes something back starts a new clause with their repeat: "Ana and Ben claimed A. Ana claimed A."
- Where grouping by object spreads overlapping turns over more clauses than there were turns, each of those turns is tried as a clause instead, and clauses are then merged as rule 11 requires. A linked set keeps all of those changes or none. So a repeat whose first event is told with its batch may share a clause with the person in between.
- In joining, clauses are taken in the order that they'd be told without it, with room for all. Each goes into the first sentence so far that has room and that it may join, or else starts a new one.
- Neighboring clauses of a sentence make one part if they have the same objects, by id and in any order, and none has an ending. A part lists its verbs, which are never cut short, and then its objects as its first clause words them. Parts read "X, and Y" or "X, Y, and Z".
- The reader comes first in a list, takes the plural verb, and is "yourself" as an object only when they are the sole actor.
- A name isn't given a capital at the start of a sentence, and keeps its own period at the end of one: "de Vries edited Acme Inc.." Rule 6 is about the words that the package chooses, and not about names.
- A list that's cut short never ends in "1 other".
- If several ids are missing, the failure is for the earliest event that has one: its action, or else its actor, or else its object.
