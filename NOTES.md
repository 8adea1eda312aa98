# Notes

## Rules that must always hold
1. The arm never copies or loses a record.
2. Cards count as a solution exactly when they play the requested record on every one of this game's test racks, however the save file was edited.
3. A shrunken example still makes my cards fail, and it's a fair rack: it has the requested record in it.
4. If the machine comes back to exactly the same state, I'm told that it's an endless loop. I'm never told so about cards that would have stopped.
5. The card count and the steps that I'm shown are the true ones, and recalled cards earn the best score that's listed.
6. A seed always deals the same racks, however it was chosen. Once I'm told the seed, `run` judges my cards and the house's on exactly those racks.
7. Every request can be solved.
8. Changing the seed never changes the cards that I'm working on, in any request.
9. When I come back, my request, cards, kept solutions and best scores are exactly as I left them.
10. Whenever the game is killed, the save file still opens, with every change that I saw answered without a warning.
11. While my sitting is alive, no other gets its save file, however a save has failed.
12. Neither opening my game nor changing its seed ever costs my save file a solution's cards, and no save loses a comment.

## Other rules

### Racks and the machine
- A request is about the rack as it stood before the arm moved.
- "The saddest one after a waltz" has a request for each reading: anywhere after, and in the very next slot.
- Each request has its own racks, which may include the same rack twice. No rack has two equally sad records. If 100 draws in a row lacked the requested record, the rack dealt would be 2 3w 5 1w 4, but that's too unlikely to happen for any seed.
- `sadder` is on for any record when the hand is empty, and is never on at a gap.
- Every card that's worked is one step, even a jump that isn't taken. Reaching for a card after the last is a step too, and fails. A label isn't a card.
- A state is the next card, the arm's slot, the hand and every slot's contents. There's no limit on steps or cards.

### Typing and editing
- Capitals and small letters are the same, and a line with any mistake in it changes nothing. What's typed after a `#` is ignored, and isn't saved.
- A label begins with a letter from a to z, and goes on with those, digits or `_`. It may be a command's name.
- A missing or repeated label is allowed while editing, and is refused by `run` and `watch`, which name a repeated one first. A label moves with its card, and goes when its card is removed or replaced.
- Requests can be taken in any order. Each keeps its own cards and undo history.
- `undo` passes over an edit or a `recall` that changed nothing.

### Failures, solutions and seeds
- Shrinking starts from the first rack that failed. It leaves out records, turns waltzes into plain songs and lowers the numbers, but keeps the order. An endless loop stays one, and a run that stopped still stops, though maybe in a different way. The report describes the result's failure.
- If the first rack that failed isn't an endless loop and a later one is, `run` also names the first such rack, as it was dealt.
- `watch` shows 40 steps at a time, gives the ending on its last page, and refuses a rack that doesn't have the requested record. Changing the cards or the request ends the replay, and changing the seed doesn't.
- The shortest solution has the fewest cards, and then the fewest steps. The fastest has the fewest steps, and then the fewest cards. A full tie keeps the earlier one. The best score is the shortest's cards and the fastest's steps.
- The house's scores are good but not the best possible.
- The seed is 1959 unless `--seed`, the saved game or `seed N` gives another. Naming the seed that's in use only shows it.
- `seed N` judges each request's kept solutions afresh, the shortest first. There, and when a saved game is opened, a solution is judged only as far as the first rack that it fails.

### The save file
- A file that's missing or has only white space starts a new game, and is written at once. A resumed file is left as it was typed until something changes. If the file is a link, the game is kept where it leads.
- After the seed and the current request, the file has each request's cards, shortest solution and, if that differs, its fastest. Those lines are read in any order. Scores, undo history and `watch`'s rack aren't saved.
- A comment runs from a line's first `#` to its end. It's kept as typed, even if it's a repeat, less trailing white space, which includes Unicode's. Bytes that aren't UTF-8 become U+FFFD.
- A solution's comment is added last, unless it's already there, letter for letter. The file's unkept solutions are added in the file's order, and those that `seed N` drops in the order shown, in the very save that has the new seed.
- A solution gets no comment if `run` beats it, or if it repeats a kept one, labels and all.
- After a failed save, each answer ends with the warning until a save works. A blank line has no answer, and tries nothing. A game that's unsaved when it ends tries once more, and says why on standard error if that fails too.
- A file is also refused, and left as it was, if it can't be read or created, isn't a regular file, or has only comments. The first bad line is the one that's named, and a missing one is numbered as the line after the last. A file that can be read but not written is played, with the warning.

### Exit codes
- The exit code is 0 after `quit` or the end of input, whether or not anything was solved. It's 2 for a bad option, input that can't be read, a refused save file or a game that ends unsaved. It's 101 if the output can't be written, and 141 if its pipe is closed.
