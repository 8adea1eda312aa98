# Notes

## Open questions
- Does "the saddest one after a waltz" mean anywhere after a waltz, or in the very next slot? They make different puzzles, so the game has a request for each.
- The spec doesn't say what happens when two records are equally sad. Here no rack has two such records, so a request never has two answers.
- The spec doesn't ask for saved games, so nothing is kept after the program ends.
- Should `run` stop at the first endless loop? It works out every rack, to give an exact count of failures, and can't be interrupted without ending the game and losing its cards. Cards that are searched out to shuffle a rack for millions of steps take 30 seconds (these ten) or 90 (twenty), and more cards could take longer. Stopping early would cut that to one rack's work, but the count would become "at least".
  `a: jump c unless first; b: jump e if sadder; c: left; d: jump a if sadder; e: swap; jump g unless sadder; g: jump d if last; right; swap; jump b unless first`
- Should `watch` say on its first page that a run is an endless loop? It keeps the ending for the last page, and until then says only "That's 40 of 510 steps", so a long loop looks like a long run that stops.

## Rules that must always hold
1. The arm never copies or loses a record.
2. My cards count as a solution exactly when they play the requested record on every test rack.
3. A shrunken example still makes my cards fail, and it's a fair rack: it has the requested record in it.
4. If the machine comes back to exactly the same state, I'm told that it's an endless loop. I'm never told so about cards that would have stopped.
5. The card count and the steps that I'm shown are the true ones, and the same seed gives the same racks.
6. Every request can be solved.

## Other rules
- A request is about the rack as it stood before the arm moved.
- `sadder` is on for any record when the hand is empty, and is never on at a gap.
- Every card that's worked is one step, even a jump that isn't taken. Reaching for a card after the last is a step too, and fails. A label isn't a card.
- A state is the next card, the arm's slot, the hand and every slot's contents. There's no limit on steps or cards.
- The seed is 1959 unless `--seed` gives another. Each request has its own racks, which are the same on every `run`, and may include the same rack twice. If 100 draws in a row lacked the requested record, the rack dealt would be 2 3w 5 1w 4, but that's too unlikely to happen for any seed.
- Shrinking starts from the first rack that failed. It leaves out records, turns waltzes into plain songs and lowers the numbers, but keeps the order. An endless loop stays one, and a run that stopped still stops, though maybe in a different way. The report describes the result's failure.
- If the first rack that failed isn't an endless loop and a later one is, `run` also names the first such rack, as it was dealt.
- A label begins with a letter from a to z, and goes on with those, digits or `_`. It may be a command's name.
- A missing or repeated label is allowed while editing, and is refused by `run` and `watch`, which name a repeated one first. A label moves with its card, and goes when its card is removed or replaced.
- Capitals and small letters are the same, and `#` begins a comment. A line with any mistake in it changes nothing.
- Requests can be taken in any order. Each keeps its own cards, undo history and best score, in which the fewest cards and the fewest steps may come from different solutions.
- The house's scores are good but not the best possible.
- `watch` shows 40 steps at a time, and refuses a rack that doesn't have the requested record. Changing the cards or the request ends the replay.
- The exit code is 0 after `quit` or the end of input, whether or not anything was solved, 2 for a bad option or input that can't be read, 101 if the output can't be written, and 141 if its pipe is closed.
