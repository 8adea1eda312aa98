# Reviews

## 2027-01-07, at 139488a
No bug found.

### For the owner to decide
README.md or NOTES.md names each of these gaps, but each could hurt a player.

1. **Trying another seed can lose a solution for good.** This is the open question in NOTES.md, and the ticket says "Kept solutions come along". With `--seed 0 --save g`, on request 2, type `jump done if waltz; right` seven times, then `done: swap; play`, `run` and `clear`. After `seed 7` and `seed 0`, `recall shortest` says "You haven't solved this request yet.", and the cards are gone from g. Those cards pass 115 of the seeds from 0 to 199, so a player who unrolls a loop can easily meet this. The only copy is in the answer, which is printed after the file is saved. So `echo 'seed 7' | tmp/main --save g > /dev/full` loses the solution without ever showing it. Should `seed` ask first, or the file keep such cards?
2. **The first change erases what a player has added to the save file.** Give the file some comments, a commented-out deck, and a second `solution` that's neither the shortest nor the fastest. Open it and type `request 2`. All three are gone, without a word. README.md invites editing, and says only that each change writes the whole file. Should it warn of this, or should the lines be kept?
3. **A slow `run` prints nothing, and stopping it ends the game.** The ten cards called `slow` in test/saving.sh take 34 s, though they fail on all 500 racks. With 20 jumps to the next card before their first `swap`, they take 89 s. As a `solution` in a save file, the ten take 33 s to be refused. Ctrl-C ends the sitting, so without `--save` every solution is lost. It seems to take cards that were built for it: of 67,000 randomly damaged solutions, none took over 10 ms. Is an exact count of failures worth the wait?

### What was tried
- About 9,800 generated sittings, each checked against a separate model of the machine, requests, edits, undo, `recall` and kept solutions. They used six seeds and reopened their save files, and had 130,000 runs and 700 dropped solutions. Counts, first failures, shrunken racks, loops and best scores all agreed.
- `seed N` beside `--seed N`, with signs, leading zeros, commas, hex and both ends of the 64-bit range.
- 300,000 lines of junk and 3,000 junk save files, with control characters, bad UTF-8, Unicode spaces and commands as labels. Also CR LF, a byte-order mark, two million cards on one line, and the game piped into itself.
- A save file that's cut at every byte, replaced or deleted during a sitting, behind a dangling or hard link, named with 255 bytes, a device, a folder, or the game's own input or output. One that's cut after a whole card or line opens as if it had been edited so, but the game never wrote such a file.
- A save that fails and later works, 40 kills while saving, and 30 races of four sittings. No change that was answered without a warning was lost. A kill can leave one hidden `.saving~` file beside the save.
- Not tried: files that the player may not read or write, since the review ran as root.
