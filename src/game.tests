// Returns the answer to the last line.
fn answer_to(lines: [Str]) -> Text {
  var game = Game.new(), answer = ""
  for line in lines { answer = game.answer(line) else "" }
  answer
}

expect answer_to(["swap", "top: right; jump top"]) == "  2  top:    right\n  3          jump top"
expect answer_to(["play; swap", "move 2 1"]) == "  1          swap\n  2          play"
expect answer_to(["play", "clear"]) == "You have no cards."
expect answer_to(["play", "clear", "undo"]) == "  1          play"

test "each request keeps its own cards" {
  expect answer_to(["swap", "request 3"])
    == "Request 3: Heartbreak\nPlay the saddest record.\nYou have no cards."
  expect answer_to(["swap", "request 3", "play", "request 1"]).ends_with("rack.\n  1          swap")
}

test "a mistake is explained, and changes nothing" {
  (line, expected) = each(
    ("left; dance", "The jukebox doesn't know \"dance\". `help` lists what it knows."),
    ("jump 2", "\"2\" can't be a label. Use one word that begins with a letter."),
    ("move 1", "Type `move N M` to make card N card M."),
    ("move 1 2", "There's no card 2."),
    ("request 9", "There's no request 9. They go from 1 to 8."),
  )

  var game = Game.new()
  _ = game.answer("swap")
  before = game
  expect game.answer(line) == expected
  expect game == before
}

expect not answer_to(["\u{1b}[2J"]).contains("\u{1b}")
