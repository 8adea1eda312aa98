# The Jukebox Picks Heartbreak

A small machine puzzle for the terminal. An old jukebox's arm can step along a rack, hold one record, compare it with the one in front, and swap them. You arrange its instruction cards to fill eight requests, such as the second saddest record, or the saddest one after a waltz. The game runs your cards on 500 seeded racks. It scores a solution's cards and steps against the house's, and shrinks a failure to a small rack that you can watch step by step.

## Playing

    stet build
    tmp/main

Type `help` for all the cards and commands. `tmp/main --seed 7` deals other racks. The game reads and prints whole lines, so you can keep your solutions in a file and pipe them in.

The first request is for the last record in the rack. Here's a first try:

    printf 'top: right; jump top unless last; swap; play\nrun\n' | tmp/main

After the welcome, it prints:

      1  top:    right
      2          jump top unless last
      3          swap
      4          play
    Not yet. Your 4 cards failed on 56 of 500 racks.
      Failed on:  3w
      Shrunk to:  1
      Wanted:     1, "Rain on My Hat"
    At step 1 the arm ran off the right end of the rack.
    Type `watch` to see it happen.

A rack has one to nine records. Each is written as its sadness, from 1 to 9, with a `w` if it's a waltz. The arm starts at the left with an empty hand.

| Card | What it does |
|-|-|
| `left`, `right` | Steps one slot. Stepping off the rack fails. |
| `swap` | Exchanges the hand with the slot in front. Either may be empty. |
| `play` | Plays the record in the hand, and stops. |
| `jump LABEL` | Goes on from the card that begins with `LABEL:`. |
| `jump LABEL if SENSOR`, `jump LABEL unless SENSOR` | The same, depending on a sensor: `sadder`, `waltz`, `gap`, `first` or `last`. |

## Keeping your game

Each request keeps the shortest and the fastest of the solutions that `run` has passed. `recall shortest` and `recall fastest` bring them back, and `undo` takes that back.

    tmp/main --save bar.txt

This keeps your request, cards and solutions in bar.txt, and goes on from there next time, with the same seed. Every change is saved before it's answered. If that fails, the answer ends with `Couldn't save your game.` One sitting can use the file at a time. Between sittings, you can edit it:

    seed 1959
    request 3
    1 solution jump look; on: right; look: jump on unless last; swap; play
    3 cards top: swap; jump nowhere

Each `solution` is judged afresh. A file with a mistake in it is refused, with the line's number, and left as it was. Each change writes the whole file, so pipe in a very long deck on one line, with `;` between its cards.

A `#` begins a comment. Your comments are all kept, in order, but the first change moves them to the end of the file, one to a line, and drops blank lines. A `solution` that's neither the shortest nor the fastest becomes a comment after them. Comments are never judged, and solve nothing. Take the `#` off between sittings to make an ordinary line again.

Don't edit, replace or delete the file during a sitting. That isn't supported, and the sitting may overwrite what's there.

## Changing the seed

Steps can be compared only on the same racks. `seed` shows the seed, and `seed 7` gives every request the racks that `--seed 7` deals. Your cards stay as they are, and `undo` doesn't take the change back. With `--save`, the new seed is saved, and is then the one that `--seed` has to match.

Kept solutions come along, and `requests` lists their steps on the new racks. But a solution is dropped if it fails on them, and so is your fastest if your shortest is now at least as fast. The answer then shows its cards on one line. With `--save`, they also stay at the end of the file, as a comment:

    # 2 solution top: jump done if waltz; right; jump top; done: swap; play; play

Going back to the old seed doesn't restore a dropped solution. To get it back, first return to a seed whose racks it passes. Then go to its request, `clear`, type its cards and `run`. Or quit, and take the `#` off its line. It's then judged like any other `solution`, so the file is refused if those cards fail on the file's seed.

## What's proved
These hold for any cards, any rack and any seed.

The machine:
- The arm never copies or loses a record, however long it runs.
- On each rack, steps are counted until the machine stops or first repeats a state, and one of those always happens. The game finds that point in at most five times as many steps.
- Cards that are judged to loop have repeated a state exactly, and would never stop. Cards that are judged to stop do stop, in the way that was found.

The `run` command:
- It always comes to an end. It judges the current request's cards on all 500 of that request's racks, and each rack has the requested record in it. The house's score beside yours is for the same racks.
- It refuses the cards exactly when a label is repeated or missing. Otherwise each jump goes to the card with its label.
- Cards are judged a solution exactly when they play the requested record on every test rack. The record that the judge wants is the one that the request describes.
- Your card count, total steps and count of failures are the true ones, and the failure that's shrunk is the first.
- A shrunken rack is no larger, has the requested record in it, and still makes the cards fail. The ending and the wanted record that go with it are right for that rack. The cards loop on it exactly when they looped on the rack that it came from.
- If the cards loop on any test rack, the report says "endless loop".
- During play, a best score changes only when the seed does, or when `run` finds a solution to that request. `run` keeps the fewest cards and the fewest steps.

Kept solutions and saving:
- However the save file was edited, every kept solution solves its request on this game's racks, and a request has a best score only if it has one. Cards that are read as a saved solution are accepted exactly when `run` would pass them. There, and at a new seed, no rack is tried after one that they fail.
- Recalled cards solve the request. The shortest has the best score's cards, and the fastest has its steps.
- When a new solution is compared with the kept ones, fewer cards make the shortest and fewer steps make the fastest. The other number breaks a tie, and a full tie keeps the earlier solution.
- With `--save`, whenever the text to be saved changes, it's saved before you're answered, or else the answer ends with `Couldn't save your game.` It's only tested that this text has all your cards, solutions, request and seed, and that it reaches the disk and reads back.
- Opening a game keeps the comments that were found in its file, no command takes one away or reorders them, and the text to be saved has them all. Finding them, and writing them in order on lines of their own, are only tested.

The `seed` command:
- The seed that it tells you is the one that `run` then deals from, for your cards and the house's. No other command changes it.
- It never changes the current request, a replay, or any request's cards, undo history or rack for `watch`. Alone, or with the seed that's in use, it changes nothing.
- A kept solution that passes the new racks is still kept, unless a shorter one is at least as fast on them. Any that isn't kept has a comment in the text to be saved, and goes on a list of dropped solutions. That the comment spells out its cards, and that you're shown the list, are only tested.

The rest:
- Every request can be solved: the house's cards play the requested record on any rack that has it.
- A replay starts with your current cards, and follows them exactly at every step.
- An edit that's refused leaves the cards as they were.

## Where the proofs stop
- They take as given what each card and sensor does, apart from keeping the records.
- They begin once your line has been read as a command. They end where the numbers and racks are handed over to be put into words, apart from the words for a loop and for the seed.
- They don't say that `recall` brings back the solution that you asked for, or that `watch` shows the rack that you named. Both are only tested.
- They say that judging ends, but not that it ends soon. Ten cards that are built to keep shuffling a rack can hold up `run` for half a minute, and more cards for longer. Opening a saved game and changing the seed judge solutions too, so they can be held up by the racks as far as the first that fails.
- They don't say which racks a seed deals, or that those are varied.
- They don't rule out every crash. It's checked at run time, and not proved, that counts of steps fit in 64 bits, that shrinking makes only valid racks, and that edits and printing stay within their lists.

## What's only tested
- What each card and sensor does, against a separate model.
- What `run` prints, against the same model, on generated cards and seeds. That includes never speaking of a loop when there's none.
- That a seed always deals the same racks. Every request's batch is pinned by a checksum for six seeds, and the house's scores for two.
- That a shrunken rack is small, and that it's the one that `watch` then shows.
- That `request` goes to the request that you name, and that each request keeps its own cards.
- That `requests` lists your true best scores.
- That `seed N` and `--seed N` take the same numbers, and read them as the same seed.
- That `seed` shows just the solutions that it dropped, each with the right reason.
- That `run` keeps the very cards that you typed, and that `recall` brings them back with their labels.
- That a saved game reads back exactly as it was left, on generated games. The reading of an edited file, the refusals, and the count in "Welcome back".
- That a file's solutions that are neither shortest nor fastest become comments, and that taking off the `#` brings a solution back.
- That the save file still opens, with every change that had no warning, after a kill, a power cut or a failing disk. That's simulated at each file operation, and tried with real kills.
- That a second sitting is refused, even one that starts at the same moment or comes by a link, and whichever step of a save has failed.
- That reading, editing and checking the labels of a long deck is quick, and so is saving a file with very many comments.
- The reading of what you type, the edits and undo, the exit codes, and all else that's printed, including the rows of `watch`.
