# Notes

## Open questions
- **What is "an intervening event on the same object" when a sentence has several objects?** We take the strict reading. Between an order-sensitive sentence's first and last events, every event on any of its objects belongs to that sentence, whatever its action. So "Ana closed A, Ben reopened B, Ana closed B" stays three sentences, since "Ana closed A and B. Ben reopened B." would suggest that B is open.
- **Should importance outrank the order of events?** SPEC.md orders sentences by importance, so it does. If closing matters more than reopening, a later reopening is told after every closing, or only counted. Order-sensitive actions of equal importance are told in the order that they happened, so give the same importance to actions that undo each other. They still come before other actions, so an edit and then a deletion read "Ben deleted A. Ana edited A." The alternative is to tell each object's events in time order wherever one is order-sensitive, which would let a less important sentence come first.
- **What if someone's own name is "You"?** Names are shown exactly as given, so "You closed the plan" could then be about them, against the spirit of rule 6. A name such as "Ana and Ben" or "A. Ana deleted the budget" misleads in the same way, and one such as "Acme Inc." ends a sentence with two periods. We leave that to the application, since refusing a name would let one person block everyone's summaries, and a sentence's `actors` still has the true ids. The alternative is to put names in quotes, or to return the text in parts that an application can style.
- **Does a summary have to be quick for hundreds of thousands of events?** We assume not. Where a crowd shares a few objects, each person is compared with much of the crowd, so the time grows with its square (README.md has the times). The alternative is to cap that search, which would miss some groups.

## Rules that must always hold
1. A sentence never says that someone did something that they didn't do: each of its actors did its action to each of its objects.
2. Nothing is lost or told twice: each event is in exactly one sentence, or in the closing count.
3. The events that come with a sentence are ones that it describes.
4. An order-sensitive action is never merged across something else that happened to the same object.
5. Something more important is never told after something less important, or left out in its favor.
6. I am called "you", and nobody else is.
7. Of equally important order-sensitive events on one object, an earlier one is never told after a later one, or in its place.
8. The text says what the sentence holds: each actor and object is named or counted, once.

## Other rules
- Between actions of equal importance, order-sensitive sentences come first. The others follow by how many combinations of actor and object they tell, which repeats don't add to.
- Of sentences that still tie, the newest are kept, and they're told oldest first. A sentence is as old as its first event.
- With room for no sentences, the closing count reads "20 updates." and not "And 20 more updates."
- The reader comes first in a list, takes the plural verb, and is "yourself" as an object only when they are the sole actor.
- Names are shown exactly as given, even at the start of a sentence.
- A list that's cut short never ends in "1 other", and never hides the reader among the others.
