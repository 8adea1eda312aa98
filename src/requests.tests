import ./records { parse_rack }

fn wanted(request: Request, text: Str) -> Text {
  rack = parse_rack(text)
  if request.wanted_slot(rack) is some(slot) { rack[slot].code() } else { "nothing" }
}

expect Request.all.map(request => wanted(request, "8 3 9 2w 4 7 5w 6 1"))
  == ["1", "2w", "9", "5w", "7", "8", "6", "3"]

// A waltz doesn't come after itself, but it can come after another.
expect wanted(:after_first_waltz, "9w 1 2w") == "2w"
expect wanted(:right_after_waltz, "9w 2w 1") == "2w"

test "some racks can't fill a request" {
  expect wanted(each(:first_waltz, :saddest_waltz), "1 2") == "nothing"
  expect wanted(each(:after_first_waltz, :right_after_waltz), "1 2w") == "nothing"
  expect wanted(:second_saddest, "5") == "nothing"
  expect wanted(:before_saddest, "5 1") == "nothing"
}
