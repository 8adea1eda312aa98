# Notes

## Open questions
None.

## Rules that must always hold
1. The arm never copies or loses a record.
2. My cards count as a solution exactly when they play the requested record on every test rack.
3. A shrunken example still makes my cards fail, and it's a fair rack: it has the requested record in it.
4. If the machine comes back to exactly the same state, I'm told that it's an endless loop. I'm never told so about cards that would have stopped.
5. The card count and the steps that I'm shown are the true ones, and the same seed gives the same racks.
6. Every request can be solved.
7. When I come back, my request, cards, kept solutions and best scores are exactly as I left them.
8. However the save file was edited, a request counts as solved only by cards that solve it on this game's racks, and recalled cards earn the best score that's listed.
9. Whenever the game is killed, the save file still opens, with every change that I saw answered without a warning.
10. Once I'm told that the seed is N, `run` judges my cards and the house's on exactly the racks that `--seed N` deals.
11. Changing the seed never changes the cards that I'm working on, in any request.
12. While my sitting is alive, no other gets its save file, however a save has failed.
13. Neither opening my game nor changing its seed ever costs my save file a solution's cards, and no save loses a comment.

## Other rules
- A request is about the rack as it stood before the arm moved.
- "The saddest one after a waltz" has a request for each reading: anywhere after, and in the very next slot. No rack has two equally sad records.
- `sadder` is on for any record when the hand is empty, and is never on at a gap.
- Every card that's worked is one step, even a jump that isn't taken. Reaching for a card after the last is a step too, and fails. A label isn't a card.
- A state is the next card, the arm's slot, the hand and every slot's contents. There's no limit on steps or cards.
- The seed is 1959 unless `--seed`, the saved game or `seed N` gives another. Each request has its own racks, which are the same on every `run` with that seed, and may include the same rack twice. If 100 draws in a row lacked the requested record, the rack dealt would be 2 3w 5 1w 4, but that's too unlikely to happen for any seed.
- `run` works out every rack for an exact count, however long that takes, and Ctrl-C ends the sitting. Opening a saved game and `seed N` judge a solution only as far as the first rack that it fails.
- Shrinking starts from the first rack that failed. It leaves out records, turns waltzes into plain songs and lowers the numbers, but keeps the order. An endless loop stays one, and a run that stopped still stops, though maybe in a different way. The report describes the result's failure.
- If the first rack that failed isn't an endless loop and a later one is, `run` also names the first such rack, as it was dealt.
- A label begins with a letter from a to z, and goes on with those, digits or `_`. It may be a command's name.
- A missing or repeated label is allowed while editing, and is refused by `run` and `watch`, which name a repeated one first. A label moves with its card, and goes when its card is removed or replaced.
- Capitals and small letters are the same, and `#` begins a comment. A line with any mistake in it changes nothing.
- Requests can be taken in any order. Each keeps its own cards, undo history and two solutions. The shortest has the fewest cards, and then the fewest steps. The fastest has the fewest steps, and then the fewest cards. A full tie keeps the earlier one. The best score is the shortest's cards and the fastest's steps.
- `recall` is an edit like `replace`, so `undo` passes over one that changed nothing.
- `seed N` judges each request's kept solutions afresh, the shortest first, as opening a saved game does. It isn't an edit, so `undo` doesn't take it back, and a replay goes on. Naming the seed that's in use only shows it.
- A solution that `seed N` drops, whether it failed or was overtaken, becomes a comment in the very save that has the new seed, in the order shown. The comment is `# ` and the line that a kept solution would have, and isn't added if it's already there, letter for letter. Comments are never judged, and solve nothing, even back on the old seed.
- The house's scores are good but not the best possible.
- `watch` shows 40 steps at a time, gives the ending on its last page, and refuses a rack that doesn't have the requested record. Changing the cards or the request ends the replay.
- Without `--save`, no file is touched. With it, a file that's missing or has only white space starts a new game and is written at once, and every change is saved before its answer is printed. A resumed file is left as it was typed until something changes. If the file is a link, the game is kept where it leads.
- The save file has the seed that's in use, the current request, and then each request's cards, shortest solution and, if that differs, its fastest. Lines after the first two are read in any order, and each `solution` is judged afresh. Scores, undo history and `watch`'s rack aren't saved.
- Comments are saved after the game's own lines, one to a line: the file's own, in order and with any repeats, then its unkept solutions, in order, and then those that `seed` drops. A comment runs from any line's first `#` to its end, and is kept as typed, less trailing white space, which includes Unicode's. Bytes that aren't UTF-8 become U+FFFD. Blank lines aren't kept, and nor is a comment that's typed during play.
- A valid `solution` in the file that's neither the shortest nor the fastest becomes a comment, as a dropped one does. A repeat of a kept solution gets none, but with other labels it isn't a repeat. A kept solution that `run` beats gets none.
- If saving fails, that answer ends with "Couldn't save your game.", and so does each later one until a save works. A blank line has no answer, and tries nothing. A game that's unsaved when it ends tries once more, and says why on standard error if that fails too.
- A save file is refused, and left as it was, if it can't be read or created, isn't a regular file, is in use by a sitting that's still alive, has another seed than `--seed`, has only comments, or has a bad line. The first bad line is named, and a missing one is numbered as the line after the last. A file that can be read but not written is played, with the warning.
- The exit code is 0 after `quit` or the end of input, whether or not anything was solved, 2 for a bad option, input that can't be read, a refused save file or a game that ends unsaved, 101 if the output can't be written, and 141 if its pipe is closed.
