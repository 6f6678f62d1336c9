# Reviews

## 2027-01-07, of 750ed9b
**No bug found.**

### What I tried
All of it ran in a separate program that added the package with `stet add`.
- 40,000 random histories of up to 60 events, with every option varied. They had many ties, repeats, the largest limits and importances, duplicate names, and ids that were empty, not ASCII or "You". Every clause was true, each event was covered once, and no two clauses could have been one. Given those clauses, the joining, order, skipping and text all matched a new model of NOTES.md.
- 18 shapes of history at 100,000 and 400,000 events, order-sensitive and not, such as popular objects, near grids, one ticket throughout and an action for each event. Most were also timed with names, joining and skipping.
- README.md's three examples, both refusals, and the gaps that README.md and NOTES.md name in order, names and skipping.

### For the owner to decide
These look deliberate, or are close to something that you've accepted, but each could hurt a user. In 1 to 3, Di is the reader and skips her own sentences. Every action but editing and viewing is order-sensitive, and importances are equal unless they're given.

1. **Skipping can leave all the room unused, and tell none of the news.** Ben closes A, Di reopens and closes it by turns for five events, and Cy edits Z. With room for five sentences, the whole summary is "7 updates." Cy's edit would fit, and has nothing to do with A. NOTES.md allows this, but the ticket on skipping would give "Ben closed A. Cy edited Z. And 5 more updates." Should lower news have the room when a change doesn't fit with the reader's?
2. **The reader's own sentences can be told and use up room,** though that ticket says that they do neither. This is the open question in NOTES.md. Ben closes A, Di reopens A and Cy edits Z, with room for two: "Ben closed A. You reopened A. And 1 more update." It also spreads to objects that nobody else touched. Ben closes A, and Di reopens A, reopens B and closes B: "Ben closed A. You reopened A and B. You closed B."
3. **Skipping hides the reader's undoing if the importances differ, even when hers is the greater.** Ben locks A (importance 0) and Di unlocks it (importance 1): "Ben locked A. And 1 more update." A isn't locked. README.md advises giving such actions the same importance. Is that enough?
4. **One clause doesn't show who acted last.** Ana claims A, Ben claims A and Ana claims A again: "Ana and Ben claimed A." If Ben claims A and then the reader does: "You and Ben claimed A." Both name Ben last, though he no longer has A. Rule 4 allows it, since all the events are the clause's own, and rule 7 is only kept between clauses. Should different people's order-sensitive events on one object be told apart?
5. **A small team on many objects is about as slow as a crowd on a few,** and you've only accepted the latter. With 20 people viewing documents at random, about 8 views to a document, 100,000 events took 2.5 s, 200,000 took 15 s and 400,000 took 87 s. As many unrelated events took 2 s. README.md's table has no row for this. Its crowd of 400,000 also took 105 s here (50,000 people, 20 things), where the table says 48 s.

## 2027-01-07, a second review, of 486e74f
**No bug found.**

### What I tried
I looked where the review above didn't, from callers that I haven't committed.
- Histories built from a known best answer, to see how good the grouping is.
- 1,500 random histories of 100 to 2,000 events. The clauses stayed the same when I renamed every actor and object, repeated every event, or mixed in an unrelated history. Each clause was true, none merged an order-sensitive action across another event, and each event was covered once. Skipping lost nobody else's sentence, and lost none when it was given more room.
- A wrapper built for JavaScript, Wasm and Python, the last called from 8 threads at once. All three gave the native text for 5,000 histories with ids such as `__proto__`, emoji, a NUL and a byte order mark. JavaScript and Wasm also refused limits that were out of range, and took under 3 s for 200,000 events in each of five shapes.
- 15 shapes at 100,000 and 400,000 events, order-sensitive and not, such as nested sets, sliding windows, trees and bots. All took under 4 s but one, which is case 5 above again: with 100 people and 3 views to a document, 400,000 events took 12 to 15 s. Ids of 2,000 bytes were no trouble, and a million unrelated events took 2.4 s and 800 MB with their input.
- The demo, `stet release` of the package, and `stet prove deps` in a caller.

### For the owner to decide
README.md or NOTES.md allows each of these, but each could hurt a user. Approving and locking are order-sensitive, editing isn't, and importances are equal.

1. **An edit after an approval reads the same as one before it.** Ana edits A and then Ben approves it: "Ben approved A. Ana edited A." That's also the text if she edits it afterward, so a reader may think that an approved document has changed. NOTES.md gives this order. Marking editing as order-sensitive too tells the two apart, but README.md only advises on actions that undo each other. Should it advise that, or should equally important sentences on one object keep their order?
2. **Order-sensitive batches that overlap are broken into many small sentences.** Ana approves A, B, C and D, then Ben approves A, B, E and F, and then Cy approves A, C, E and G. A sentence for each person would tell it all and keep every rule. We get "Ana and Cy approved C. Ana approved D. Ben and Cy approved E. Ben approved F. Cy approved G. And 5 more updates.", which leaves out A, the one that all three approved. When 8 people in turn each approved about half of 1,000 documents, it took 246 sentences where 8 would do, and the five that fit told 18 of 3,991 events. README.md says that grouping "favors large groups", though it may not find the fewest sentences. Is this too far from that?
3. **The newest change can be the first to be left out.** Ana locks A, Ben locks B, Cy locks C and Ana locks D, with room for two: "Ben locked B. Cy locked C. And 2 more updates." Ana's sentence is the largest and has the latest event, but NOTES.md makes it as old as its first. So README.md's "the latest is the last to be left out" only holds on one object. Should a sentence's last event count in choosing what fits?
4. **A large group is missed if each of its people and objects has one other event.** Ten people each edit the same ten documents and one of their own, and each shared document has a different guest editor. The group of 100 events is never told. Five people get a sentence each, and then comes "And 65 more updates." Remove one guest's edit, and the group is told first, with 15 left over. With 100 people and documents, that one edit takes the count from 195 to 9,695. README.md says that the largest group may be missed. Is that enough?
