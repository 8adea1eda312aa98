# Reviews

## 2027-01-07, at 139488a
No bug found.

### For the owner to decide
README.md or NOTES.md names each of these gaps, but each could hurt a player.

1. **Trying another seed can lose a solution for good.** This is the open question in NOTES.md, and the ticket says "Kept solutions come along". With `--seed 0 --save g`, on request 2, type `jump done if waltz; right` seven times, then `done: swap; play`, `run` and `clear`. After `seed 7` and `seed 0`, `recall shortest` says "You haven't solved this request yet.", and the cards are gone from g. Those cards pass 115 of the seeds from 0 to 199, so a player who unrolls a loop can easily meet this. The only copy is in the answer, which is printed after the file is saved. So `echo 'seed 7' | tmp/main --save g > /dev/full` loses the solution without ever showing it. Should `seed` ask first, or the file keep such cards?
2. **The first change erases what a player has added to the save file.** Give the file some comments, a commented-out deck, and a second `solution` that's neither the shortest nor the fastest. Open it and type `request 2`. All three are gone, without a word. README.md invites editing, and says only that each change writes the whole file. Should it warn of this, or should the lines be kept?
3. **A slow `run` prints nothing, and stopping it ends the game.** The ten cards called `slow` in test/saving.sh take 34 s, though they fail on all 500 racks. With 20 jumps to the next card before their first `swap`, they take 89 s. As a `solution` in a save file, the ten take 33 s to be refused. Ctrl-C ends the sitting, so without `--save` every solution is lost. It seems to take cards that were built for it: of 67,000 randomly damaged solutions, none took over 10 ms. Is an exact count of failures worth the wait?

### What was tried
- About 9,800 generated sittings, each checked against a separate model of the machine, requests, edits, undo, `recall` and kept solutions. They used six seeds and reopened their save files, and had 130,000 runs and 700 dropped solutions. Counts, first failures, shrunken racks, loops and best scores all agreed.
- `seed N` beside `--seed N`, with signs, leading zeros, commas, hex and both ends of the 64-bit range.
- 300,000 lines of junk and 3,000 junk save files, with control characters, bad UTF-8, Unicode spaces and commands as labels. Also CR LF, a byte-order mark, two million cards on one line, and the game piped into itself.
- A save file that's cut at every byte, replaced or deleted during a sitting, behind a dangling or hard link, named with 255 bytes, a device, a folder, or the game's own input or output. One that's cut after a whole card or line opens as if it had been edited so, but the game never wrote such a file.
- A save that fails and later works, 40 kills while saving, and 30 races of four sittings. No change that was answered without a warning was lost. A kill can leave one hidden `.saving~` file beside the save.
- Not tried: files that the player may not read or write, since the review ran as root.

## 2027-01-07, at 0ed3b38
One bug found. It loses data, but it takes a failing system call and two sittings at once, and it was seen only with an injected fault.

### Bugs
1. **After some failed saves, a second sitting is let in, and the first then erases its work.** Here one `open` fails, as if the system had too many open files:

       printf 'seed 1959\nrequest 1\n' > g
       (echo swap; sleep 2; echo quit) |
         strace -o /dev/null -P g -e inject=openat2:error=ENFILE:when=2 tmp/main --save g &
       sleep 1
       printf 'request 2\njump b; a: right; b: jump a unless waltz; swap; play\nrun\n' | tmp/main --save g
       wait
       printf 'request 2\nrecall shortest\n' | tmp/main --save g

   - Right answer: the second sitting is refused with "another sitting is using it", as it is with `when=1`. README.md says "One sitting can use the file at a time", and NOTES.md refuses a file that's "in use by a sitting that's still alive". A solution that was answered without a warning has to be there on coming back (rule 7).
   - What it did: the first sitting said "Couldn't save your game.", which is right. The second was let in, said "Solved!" with no warning, and exited with 0. The first one's `quit` then wrote over the file and exited with 0. The last line got "You haven't solved this request yet.", and request 2's cards were gone too.
   - Each open, stat, lock, write, chmod, sync and rename of a save was failed in turn with EIO. Three of them let a second sitting in: the `openat2`, `newfstatat` and `fcntl` that come straight after the rename.

### For the owner to decide
The three gaps above are still open. On the third, slow cards needn't be built for it, but they're rare. Of 1.7 million random looping decks, four took over 0.1 s, and one took over a second. This one takes 7 s on request 6: `c0: swap; jump c5 if first; left; c2: swap; c3: jump c3 if first; left; c4: jump c9 if sadder; c5: jump c2 if last; right; jump c5 if sadder; swap; swap; c9: jump c4 if first; jump c5 if last; right; jump c0`.

### What else was tried
- File permissions, with root's right to override them dropped: nine modes of file, five of folder, and five umasks. Each game was saved, refused or played with the warning, and a private file stayed private. Files that belong to another user weren't tried.
- 1,935 single sittings, each with EIO, ENOSPC, EINTR, SIGINT or SIGHUP at one file call. The file always reopened, with every change that had no warning. Also low limits on open files and on file size, and closed input and output.
- `watch` and `more` on 40,000 decks and racks, against a separate model. All 3 million rows, the endings and the page counts agreed, including runs that end exactly on a page's last row.
- A terminal: Ctrl-D within a line, Ctrl-C, a hang-up, arrow keys, non-blocking mode, and a second sitting while the first is stopped.
- Chains of links, `..` through a linked folder, odd file names, and four games at once in one folder, with names that share their first 250 bytes.
- The 3,200 batches of seeds -200 to 199 all differ. With `--save`, 16,000 cards piped in one to a line take 7 s, so that gap in README.md is unlikely to hurt.
