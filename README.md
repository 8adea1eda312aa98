# The Jukebox Picks Heartbreak

This is a small programming puzzle for the terminal. Everyone left in the bar wants a sad song, and the jukebox's arm is nearly blind. It can only step along a rack, hold one record, compare it with the one in front, and swap them. You arrange its instruction cards to fill eight requests, such as the second saddest record, or the saddest one after a waltz.

Your cards solve a request if they play the right record on all 500 of its test racks. Then you can try to beat the house, with fewer cards or fewer steps.

## Playing

Build the game and start it:

    stet build
    tmp/main

A rack has one to nine records. Each is written as its sadness, from 1 to 9, with a `w` if it's a waltz, as in `3 1w 2`. The arm starts at the left with an empty hand, and works through your cards in order.

| Card | What it does |
|-|-|
| `left`, `right` | The arm steps one slot. Stepping off the rack fails. |
| `swap` | The arm exchanges what it holds with what's in the slot. Either may be empty. |
| `play` | The jukebox plays the record in the hand, and stops. |
| `jump LABEL` | The arm goes on from the card that begins with `LABEL:`. |
| `jump LABEL if SENSOR`, `jump LABEL unless SENSOR` | The jump depends on a sensor. |

The sensors tell whether the record in front is `sadder` than the one in the hand or is a `waltz`, whether the slot is a `gap`, and whether it's the `first` or the `last`.

Type a card to add it, or several with `;` between them. `requests` lists the requests, `hint` asks the bartender, `help` lists every command, and `quit` ends the game. The game reads and prints whole lines, so you can also pipe them in.

### A first game

The first request is for the last record in the rack. Type what follows each `>` below. A first try is to step right as far as the last slot, pick up the record and play it:

    > top: right; jump top unless last; swap; play
      1  top:    right
      2          jump top unless last
      3          swap
      4          play
    > run
    Not yet. Your 4 cards failed on 56 of 500 racks.
      Failed on:  3w
      Shrunk to:  1
      Wanted:     1, "Rain on My Hat"
    At step 1 the arm ran off the right end of the rack.
    Type `watch` to see it happen.

The game has shrunk the failure to a simple rack. When you watch it, brackets show where the arm is, and `_` means empty:

    > watch
      Step  Card         Hand   Rack
         0               _     [1]
         1     1  right  _     [1]
    At step 1 the arm ran off the right end of the rack.
    The request was for 1, "Rain on My Hat".

With only one record, the arm starts at the last slot, so it has to look before it steps. Give the second card a label, and jump there first:

    > replace 2 look: jump top unless last
      1  top:    right
      2  look:   jump top unless last
      3          swap
      4          play
    > insert 1 jump look
      1          jump look
      2  top:    right
      3  look:   jump top unless last
      4          swap
      5          play
    > run
    Solved! The right record played on all 500 racks.
                 Cards  Steps  Steps a rack
      You            5  5,924          11.8
      The house      5  5,924          11.8
    You've matched the house. The bartender gives you a slow nod.
    Someone at the bar is waiting for First Dance: type `request 2`.

Each request keeps your shortest solution and your fastest. `recall shortest` and `recall fastest` bring them back, and `undo` takes back a recall or an edit.

`run` tries every rack, so cards that keep shuffling the records can take half a minute or more. Ctrl-C ends the whole game.

## Keeping your game

The game touches no file unless you name one:

    tmp/main --save bar.txt

This keeps your seed, request, cards and solutions in bar.txt, and goes on from there next time. Every change is saved before it's answered. If that fails, the answer ends with `Couldn't save your game.` Killing the game during a save can leave a hidden file beside bar.txt, which you can delete. Each change writes the whole file, so pipe in a very long deck on one line.

Only one sitting can use the file at a time. Don't edit, replace or delete it during a sitting, which may overwrite what's there. Between sittings, you can edit it:

    seed 1959
    request 3
    1 solution jump look; on: right; look: jump on unless last; swap; play
    3 cards top: swap; jump nowhere

Each `solution` is judged afresh. A file with a mistake in it is refused, with the line's number, and left as it was.

A `#` begins a comment, which is never judged and solves nothing. Your comments are all kept, in order, but the first change moves them to the end of the file, one to a line, and drops blank lines. A `solution` that's neither the shortest nor the fastest becomes a comment after them.

## Changing the seed

The seed decides the test racks, so steps can be compared only on the same seed. `seed` shows it, and `seed 7` deals other racks, as starting with `tmp/main --seed 7` does. Your cards stay as they are, and `undo` doesn't take the change back. A saved game keeps its new seed, and is refused if `--seed` names another.

Kept solutions come along, and `requests` lists their steps on the new racks. But a solution is dropped if it fails on them, and so is your fastest if your shortest is now at least as fast. The answer then shows its cards on one line. With `--save`, they also stay at the end of the file, as a comment:

    # 2 solution top: jump done if waltz; right; jump top; done: swap; play; play

Going back to the old seed doesn't restore a dropped solution. To get it back, first return to a seed whose racks it passes. Then go to its request, `clear`, type its cards and `run`. Or quit, and take the `#` off its line. It's then judged like any other `solution`, so the file is refused if those cards fail on the file's seed.

## What's proved

`stet prove` shows that these hold for any cards, rack and seed:

- The arm never copies or loses a record.
- Your cards count as a solution exactly when they play the requested record on all 500 racks of the seed that you were told. Editing the save file can't get around that.
- Cards, steps and failures are counted correctly. `run` keeps your fewest cards and fewest steps as your best score, and recalled cards earn their part of it.
- A shrunken rack is no larger, has the requested record in it, and still makes your cards fail.
- `run` always ends. If the machine repeats a state on any test rack, you're told of an endless loop, and cards that are judged to loop would never have stopped.
- Every request can be solved, on any rack that has its record.
- Changing the seed leaves your cards alone. It drops a solution only for the two reasons above, and makes a comment for each one.
- A refused edit leaves your cards as they were, and no command loses a comment that was read from your file.
- With `--save`, you're answered only after any save that's needed has reported success, or else you're warned.

## What's only tested

`stet test --scripts` checks the rest:

- The proofs take for granted what each card and sensor does. Tests compare that with a separate model.
- Tests check how your typing is read, what edits and `undo` do, which cards `run` keeps and `recall` picks, and which rack `watch` shows. They also check how answers and comments are worded, including the numbers in them.
- Tests check that a seed always deals the same varied racks, and that a shrunken rack is small.
- Tests check that the save file holds your whole game and reads back, even after a kill, a power cut or a disk failure, and that a second sitting is kept out.
- Nothing proves that the game is quick or never crashes. Tests give it junk, very long decks and very large save files.
