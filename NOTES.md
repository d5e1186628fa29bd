# Notes

## Open questions
- **What does "leaving room to grow" mean?** Here one share of every shelf is left empty at its right end. It isn't set for each subject.
- **What is "above the chosen height"?** Here it's the top of a shelf's opening, so no part of a children's book is above it. Measuring the board would allow one more shelf.
- **How far is a leap?** Here it's a walk around the cases that is longer than a distance the librarian chooses.
- **Is a double-sided run of cases one row or two?** Here it's two, each with its own sign.

## Rules that must always hold
1. Subjects stay in the order that I listed them, and no two share the same stretch of shelf.
2. Each case fills from left to right as seen from its front, whichever way I drew the path past it.
3. Every centimetre of the collection is either on a shelf or reported as overflow, and nothing overflows while there's a shelf further on that could take it.
4. Children's books never go above the height that I chose.
5. Every shelf keeps the room to grow that I asked for.
6. Every leap is marked, and every row has a sign that says what is really on it.
7. My plan is never lost or overwritten without my being told.
