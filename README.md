# The Jukebox Picks Heartbreak

A small machine puzzle for the terminal. An old jukebox's arm can step along a rack, hold one record, compare it with the one in front, and swap them. You arrange its instruction cards to fill eight requests, such as the second saddest record, or the saddest one after a waltz. The game runs your cards on 500 seeded racks. It scores a solution's cards and steps against the house's, and shrinks a failure to a small rack that you can watch step by step.

## Playing

    stet build
    tmp/main

Type `help` for all the cards and commands. `tmp/main --seed 7` deals other racks. The game reads and prints whole lines, so you can keep your solutions in a file and pipe them in.

The first request is for the last record in the rack. Here's a first try:

    printf 'top: right; jump top unless last; swap; play\nrun\n' | tmp/main

After the welcome, it prints:

      1  top:    right
      2          jump top unless last
      3          swap
      4          play
    Not yet. Your 4 cards failed on 56 of 500 racks.
      Failed on:  3w
      Shrunk to:  1
      Wanted:     1, "Rain on My Hat"
    At step 1 the arm ran off the right end of the rack.
    Type `watch` to see it happen.

A rack has one to nine records. Each is written as its sadness, from 1 to 9, with a `w` if it's a waltz. The arm starts at the left with an empty hand.

| Card | What it does |
|-|-|
| `left`, `right` | Steps one slot. Stepping off the rack fails. |
| `swap` | Exchanges the hand with the slot in front. Either may be empty. |
| `play` | Plays the record in the hand, and stops. |
| `jump LABEL` | Goes on from the card that begins with `LABEL:`. |
| `jump LABEL if SENSOR`, `jump LABEL unless SENSOR` | The same, depending on a sensor: `sadder`, `waltz`, `gap`, `first` or `last`. |

## What's proved
These hold for any cards and any rack:
- The arm never copies or loses a record, however long it runs.
- Cards are judged a solution exactly when they play the requested record on every test rack. There are 500 test racks, and each has the requested record in it.
- The record that the judge wants is the one that the request describes.
- A shrunken rack has the requested record in it, and the cards still fail to play it.
- A run that's judged endless has repeated a state exactly, and would never stop. A run that's judged to have stopped did so in that way, at that step.
- A jump goes to the card with its label, and an edit that's refused leaves the cards as they were.

## What's only tested
- What each card and sensor does. The proofs about runs take that as given, and it's compared with a separate model.
- That a loop is always found, and is reported at its first repeat.
- That a shrunken rack is small.
- That every request can be solved, and that a seed always deals the same racks.
- The totals of cards, steps and failures, the reading of what you type, the edits and undo, and all that's printed, including `watch`.
