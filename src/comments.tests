expect comment_in("1 cards swap") is none
expect comment_in("#") == "#"
expect comment_in("seed 7## Two\t#Words \t\r") == "## Two\t#Words"
expect comment_in("é #  Café\u{a0}\u{b}") == "#  Café"

test "a file's repeats are kept, and a comment is added unless it's there letter for letter" {
  var comments = Comments.of(["# a", "", "play # a "])
  for line in ["# a", "# A", "#a", "# A"] { comments.add_if_new(line) }
  expect comments.lines == ["# a", "# a", "# A", "#a"]
}
