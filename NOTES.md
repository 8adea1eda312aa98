# Notes

## Open questions
- Does "the saddest one after a waltz" mean anywhere after a waltz, or in the very next slot? They make different puzzles, so the game has a request for each.
- The spec doesn't say what happens when two records are equally sad. Here no rack has two such records, so a request never has two answers.
- The spec doesn't ask for saved games, so nothing is kept after the program ends.

## Rules that must always hold
1. The arm never copies or loses a record.
2. My cards count as a solution exactly when they play the requested record on every test rack.
3. A shrunken example still makes my cards fail, and it's a fair rack: it has the requested record in it.
4. If the machine comes back to exactly the same state, I'm told that it's an endless loop. I'm never told so about cards that would have stopped.
5. The card count and the steps that I'm shown are the true ones, and the same seed gives the same racks.
6. Every request can be solved.
