import ./cards { BadCard, Card, Condition }

expect parse_command("  # a comment") == :nothing
expect parse_command("Top: SWAP; play # go") == :change(:add(parse_cards("top: swap; play")))
expect parse_command("clear: play") == :change(:add(parse_cards("clear: play")))
expect parse_command("more : right") == :change(:add(parse_cards("more: right")))
expect parse_command(" insert\t2  a: left") == :change(:insert(2, parse_cards("a: left")))
expect parse_command("replace 1 left; play") == :change(:replace(1, parse_cards("left; play")))
expect parse_command("move 3 1") == :change(:move(3, 1))
expect parse_command("remove 3") == :change(:remove(3))
expect parse_command("RECALL  Fastest # please") == :recall(:fastest)
expect parse_command("request 6") == :choose(:second_saddest)

test "a labelled card is added, whatever word its label is and however it's spaced" (
  condition: Condition,
) {
  label = each(Verb.all.map(verb => verb.name) + ["top", "swap", "jump", "if", "last"])
  space = each("", " ", " \t ")
  card = Card { label, action: :jump(label, condition) }
  line = [label, ":", card.action_text()].join(space)
  expect parse_command("{space}{line}") == :change(:add([card]))
  expect parse_command("insert 1 {line}") == :change(:insert(1, [card]))
  expect parse_command("replace 1 {line}") == :change(:replace(1, [card]))
}

test "a bad command is refused" {
  expect parse_command(
    each("move", "move 1", "move 1 2 3", "move a 1")
  ) fails BadCommand.wrong_usage(:move)
  expect parse_command(
    each("recall", "recall best", "recall shortest fastest")
  ) fails BadCommand.wrong_usage(:recall)
  expect parse_command("clear 2") fails BadCommand.wrong_usage(:clear)
  expect parse_command("insert left") fails BadCommand.wrong_usage(:insert)
  expect parse_command("insert 1") fails BadCard.no_card
  expect parse_command("request 0") fails BadCommand.no_such_request(0)
  expect parse_command("request 9") fails BadCommand.no_such_request(9)
}

test "no text crashes the reader" (verb: Verb?, text: Text) {
  _ = parse_command("{verb?.name else ""} {text}") catch _ { Command.nothing }
}
