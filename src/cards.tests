expect link(parse_cards("top: right; jump top unless last; jump end if gap;; swap; end : play;"))
  == [:right, :jump(0, :unless(:last)), :jump(4, :when(:gap)), :swap, :play]

expect link(parse_cards("left; a: jump a")) == [:left, :jump(1, :always)]
expect link(parse_cards("jump away")) fails BadLabel.missing("away")
expect link(parse_cards("a: left; a: right")) fails BadLabel.repeated("a")
expect link(parse_cards("jump away; a: left; a: right")) fails BadLabel.repeated("a")

test "a card reads back as it was printed" (has_label: Bool, condition: Condition) {
  action: Action<Text> = each(:left, :right, :swap, :play, :jump("top_2", condition))
  card = Card { label: if has_label { "here" } else { none }, action }
  expect parse_cards("{card.label_text()} {card.action_text()}") == [card]
}

test "a bad card is refused" {
  expect parse_cards(each("", " ; ", "top:")) fails BadCard.no_card
  expect parse_cards("swap; dance") fails BadCard.not_a_card("dance")
  expect parse_cards("top: left 2") fails BadCard.not_a_card("left 2")
  expect parse_cards("jump") fails BadCard.not_a_card("jump")
  expect parse_cards("jump 3") fails BadCard.not_a_label("3")
  expect parse_cards("my top: play") fails BadCard.not_a_label("my top")
  expect parse_cards(": play") fails BadCard.not_a_label("")
  expect parse_cards("jump top if blue") fails BadCard.not_a_sensor("blue")
}

test "no text crashes the reader" (text: Text) {
  _ = parse_cards(text) catch _ { [] }
}
