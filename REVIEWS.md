# Reviews

## 2027-01-07, of 750ed9b
**No bug found.**

### What I tried
All of it ran in a separate program that added the package with `stet add`.
- 40,000 random histories of up to 60 events, with every option varied. They had many ties, repeats, the largest limits and importances, duplicate names, and ids that were empty, not ASCII or "You". Every clause was true, each event was covered once, and no two clauses could have been one. Given those clauses, the joining, order, skipping and text all matched a new model of NOTES.md.
- 18 shapes of history at 100,000 and 400,000 events, order-sensitive and not, such as popular objects, near grids, one ticket throughout and an action for each event. Most were also timed with names, joining and skipping.
- README.md's three examples, both refusals, and the gaps that README.md and NOTES.md name in order, names and skipping.

### For the owner to decide
These look deliberate, or are close to something that you've accepted, but each could hurt a user. In 1 to 3, Di is the reader and skips her own sentences. Every action but editing and viewing is order-sensitive, and importances are equal unless they're given.

1. **Skipping can leave all the room unused, and tell none of the news.** Ben closes A, Di reopens and closes it by turns for five events, and Cy edits Z. With room for five sentences, the whole summary is "7 updates." Cy's edit would fit, and has nothing to do with A. NOTES.md allows this, but the ticket on skipping would give "Ben closed A. Cy edited Z. And 5 more updates." Should lower news have the room when a change doesn't fit with the reader's?
2. **The reader's own sentences can be told and use up room,** though that ticket says that they do neither. This is the open question in NOTES.md. Ben closes A, Di reopens A and Cy edits Z, with room for two: "Ben closed A. You reopened A. And 1 more update." It also spreads to objects that nobody else touched. Ben closes A, and Di reopens A, reopens B and closes B: "Ben closed A. You reopened A and B. You closed B."
3. **Skipping hides the reader's undoing if the importances differ, even when hers is the greater.** Ben locks A (importance 0) and Di unlocks it (importance 1): "Ben locked A. And 1 more update." A isn't locked. README.md advises giving such actions the same importance. Is that enough?
4. **One clause doesn't show who acted last.** Ana claims A, Ben claims A and Ana claims A again: "Ana and Ben claimed A." If Ben claims A and then the reader does: "You and Ben claimed A." Both name Ben last, though he no longer has A. Rule 4 allows it, since all the events are the clause's own, and rule 7 is only kept between clauses. Should different people's order-sensitive events on one object be told apart?
5. **A small team on many objects is about as slow as a crowd on a few,** and you've only accepted the latter. With 20 people viewing documents at random, about 8 views to a document, 100,000 events took 2.5 s, 200,000 took 15 s and 400,000 took 87 s. As many unrelated events took 2 s. README.md's table has no row for this. Its crowd of 400,000 also took 105 s here (50,000 people, 20 things), where the table says 48 s.
