// Whole games, word for word.
import ./game { Game }

// Types each line that begins with "> " into a new game, and expects the other lines as answers.
fn expect_transcript(expected: Str) {
  var game = Game.new(1959), transcript = List<Text>()
  for line in expected.lines() {
    typed = line.strip_prefix("> ") else continue
    transcript.push(line)
    if game.answer(typed) is some(answer) { transcript.push(answer) }
  }

  expect transcript.join("\n") == expected
}

test "a new game opens with the welcome and the first request" {
  expect Game.new(1959).opening() == """
    THE JUKEBOX PICKS HEARTBREAK

    It's late, and everyone left in the bar wants a sad song. The jukebox's arm is
    nearly blind, and does only what its instruction cards say. Arrange the cards
    so that it plays the right record from any rack.

    Type a card, such as `swap` or `play`, to add it, and `run` to try your cards.
    `help` lists all the cards and commands.

    Request 1: Closing Time
    Play the last record in the rack.
    """
}

test "each edit shows the cards, or says why it can't be made" {
  expect_transcript("""
    > play; top: right; swap
      1          play
      2  top:    right
      3          swap
    > move 1 3
      1  top:    right
      2          swap
      3          play
    > insert 2 jump top unless last
      1  top:    right
      2          jump top unless last
      3          swap
      4          play
    > insert 6 left
    There's no card 6.
    > insert 5 left
      1  top:    right
      2          jump top unless last
      3          swap
      4          play
      5          left
    > remove 0
    There's no card 0.
    > remove 5
      1  top:    right
      2          jump top unless last
      3          swap
      4          play
    > replace 1 left; right
      1          left
      2          right
      3          jump top unless last
      4          swap
      5          play
    > run
    A card jumps to top, but no card has that label.
    > move 2 2
      1          left
      2          right
      3          jump top unless last
      4          swap
      5          play
    > undo
      1  top:    right
      2          jump top unless last
      3          swap
      4          play
    > replace 3 top: jump away
      1  top:    right
      2          jump top unless last
      3  top:    jump away
      4          play
    > watch
    More than one card has the label top.
    """)
}

test "an endless loop can be watched as far as its first repeat" {
  expect_transcript("""
    > top: right; left; jump top
      1  top:    right
      2          left
      3          jump top
    > run
    Not yet. Your 3 cards failed on 500 of 500 racks.
      Failed on:  2 4 9 1
      Shrunk to:  1 2
      Wanted:     2, "You Took the Good Skillet"
    Endless loop: after step 3, everything is exactly as it was at the start.
    Type `watch` to see it happen.
    > watch
      Step  Card            Hand   Rack
         0                  _     [1]  2
         1     1  right     _      1  [2]
         2     2  left      _     [1]  2
         3     3  jump top  _     [1]  2
    Endless loop: after step 3, everything is exactly as it was at the start.
    The request was for 2, "You Took the Good Skillet".
    > clear
    You have no cards.
    > top: jump top if last; swap; play
      1  top:    jump top if last
      2          swap
      3          play
    > run
    Not yet. Your 3 cards failed on 500 of 500 racks.
      Failed on:  2 4 9 1
      Shrunk to:  1 2
      Wanted:     2, "You Took the Good Skillet"
    At step 3 the jukebox played 1, "Rain on My Hat".
    Type `watch` to see it happen.
    Another rack gives an endless loop: type `watch 3w`.
    > watch 3w
      Step  Card                    Hand   Rack
         0                          _     [3w]
         1     1  jump top if last  _     [3w]
    Endless loop: after step 1, everything is exactly as it was at the start.
    The request was for 3w, "The Last Bus Waltz".
    """)
}

test "a long replay comes in pages, and outlasts a new seed but not an edit" {
  first_page = """
      Step  Card                          Hand   Rack
         0                                _     [3]  1w  2
         1     1  swap                    3     [_]  1w  2
         2     2  jump back if last       3     [_]  1w  2
         3     3  right                   3      _  [1w] 2
         4     4  jump top                3      _  [1w] 2
         5     1  swap                    1w     _  [3]  2
         6     2  jump back if last       1w     _  [3]  2
         7     3  right                   1w     _   3  [2]
         8     4  jump top                1w     _   3  [2]
         9     1  swap                    2      _   3  [1w]
        10     2  jump back if last       2      _   3  [1w]
        11     5  left                    2      _  [3]  1w
        12     6  jump back unless first  2      _  [3]  1w
        13     5  left                    2     [_]  3   1w
        14     6  jump back unless first  2     [_]  3   1w
        15     7  jump top                2     [_]  3   1w
        16     1  swap                    _     [2]  3   1w
        17     2  jump back if last       _     [2]  3   1w
        18     3  right                   _      2  [3]  1w
        19     4  jump top                _      2  [3]  1w
        20     1  swap                    3      2  [_]  1w
        21     2  jump back if last       3      2  [_]  1w
        22     3  right                   3      2   _  [1w]
        23     4  jump top                3      2   _  [1w]
        24     1  swap                    1w     2   _  [3]
        25     2  jump back if last       1w     2   _  [3]
        26     5  left                    1w     2  [_]  3
        27     6  jump back unless first  1w     2  [_]  3
        28     5  left                    1w    [2]  _   3
        29     6  jump back unless first  1w    [2]  _   3
        30     7  jump top                1w    [2]  _   3
        31     1  swap                    2     [1w] _   3
        32     2  jump back if last       2     [1w] _   3
        33     3  right                   2      1w [_]  3
        34     4  jump top                2      1w [_]  3
        35     1  swap                    _      1w [2]  3
        36     2  jump back if last       _      1w [2]  3
        37     3  right                   _      1w  2  [3]
        38     4  jump top                _      1w  2  [3]
        39     1  swap                    3      1w  2  [_]
        40     2  jump back if last       3      1w  2  [_]
    That's 40 of 60 steps. Type `more` to go on.
    """

  expect_transcript("""
    > more
    There's no more to see. Type `watch` to start again.
    > top: swap; jump back if last; right; jump top; back: left; jump back unless first; jump top
      1  top:    swap
      2          jump back if last
      3          right
      4          jump top
      5  back:   left
      6          jump back unless first
      7          jump top
    > watch 3 1w 2
    {first_page}
    > seed 7
    Fresh racks! The seed is now 7.
    > more
      Step  Card                          Hand   Rack
        41     5  left                    3      1w [2]  _
        42     6  jump back unless first  3      1w [2]  _
        43     5  left                    3     [1w] 2   _
        44     6  jump back unless first  3     [1w] 2   _
        45     7  jump top                3     [1w] 2   _
        46     1  swap                    1w    [3]  2   _
        47     2  jump back if last       1w    [3]  2   _
        48     3  right                   1w     3  [2]  _
        49     4  jump top                1w     3  [2]  _
        50     1  swap                    2      3  [1w] _
        51     2  jump back if last       2      3  [1w] _
        52     3  right                   2      3   1w [_]
        53     4  jump top                2      3   1w [_]
        54     1  swap                    _      3   1w [2]
        55     2  jump back if last       _      3   1w [2]
        56     5  left                    _      3  [1w] 2
        57     6  jump back unless first  _      3  [1w] 2
        58     5  left                    _     [3]  1w  2
        59     6  jump back unless first  _     [3]  1w  2
        60     7  jump top                _     [3]  1w  2
    Endless loop: after step 60, everything is exactly as it was at the start.
    The request was for 2, "You Took the Good Skillet".
    > more
    There's no more to see. Type `watch` to start again.
    > watch
    {first_page}
    > undo
    You have no cards.
    > more
    There's no more to see. Type `watch` to start again.
    """)
}

test "the game goes on after each kind of mistake" {
  expect_transcript("""
    > swap
      1          swap
    > left; dance
    The jukebox doesn't know "dance". `help` lists what it knows.
    > my-loop: swap
    "my-loop" can't be a label. Begin with a to z, and go on with a to z, 0 to 9 or _.
    > jump a if blue
    The arm can't sense "blue". Its sensors are: sadder, waltz, gap, first, last.
    > top:
    A card is missing there. `help` lists the cards.
    > move 1
    Type `move N M` to make card N card M.
    > watch 1 10
    "10" isn't a record. Write 1 to 9, with a w after it for a waltz.
    > watch 4 4w
    No two records in a rack can be equally sad.
    > request 9
    There's no request 9. They go from 1 to 8.
    > watch 2
      Step  Card             Hand   Rack
         0                   _     [2]
         1     1  swap       2     [_]
         2        (no card)  2     [_]
    At step 2 there was no card left, and nothing had been played.
    The request was for 2, "You Took the Good Skillet".
    > request 7
    Request 7: When the Music Stops
    Play the saddest record that comes right after a waltz.
    You have no cards.
    > watch 1 2w
    That rack doesn't have the saddest record that comes right after a waltz.
    > hint
    The bartender leans over.
      A swap changes what's in the slot. Try working from right to left.
    """)
}

const readme: Str = embed "../README.md"

test "the first game in README.md runs as shown" {
  (_, some(rest)) = readme.cut_text("### A first game\n") else panic("the section is there")
  section = rest.cut_text("\n#").0
  shown = section.lines().filter_map(line => line.strip_prefix("    ")).join("\n")
  expect shown.contains("Solved!")
  expect_transcript(shown)
}
