import ./helpers { rack_from }

expect parse_rack(" 3  1w ")
  == [Record { sadness: 3, is_waltz: false }, Record { sadness: 1, is_waltz: true }]

test "a rack reads back as it was printed" (first: Record, others: List<Record>) {
  rack = rack_from(first, others)
  expect parse_rack(rack_text(rack)) == rack
}

test "a bad rack is refused" {
  word = each("0", "10", "-1", "w", "3ww", "w3", "99999999999999999999999")
  expect parse_rack("1 {word}") fails BadRack.not_a_record(word)
  expect parse_rack(" ") fails BadRack.empty
  expect parse_rack("4 2 4w") fails BadRack.equally_sad
  expect parse_rack("1 2 3 4 5 6 7 8 9 1w") fails BadRack.equally_sad
}

test "different records have different titles" (a: Record, b: Record) {
  expect (a.title() == b.title()) == (a == b)
}
