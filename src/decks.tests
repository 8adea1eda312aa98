import ./cards { parse_cards }

fn four_cards() -> Deck {
  var deck = Deck.new()
  deck.apply(:add(parse_cards("left; right; swap; play")))
  deck
}

fn expect_edit(change: Edit, expected: Str) {
  var deck = four_cards()
  deck.apply(change)
  expect deck.cards.map(card => card.action_text()).join("; ") == expected
  deck.undo()
  expect deck == four_cards()
}

test "each edit works, and can be undone" {
  added = parse_cards("jump a; jump b")
  expect_edit(:add(added), "left; right; swap; play; jump a; jump b")
  expect_edit(:insert(1, added), "jump a; jump b; left; right; swap; play")
  expect_edit(:insert(5, added), "left; right; swap; play; jump a; jump b")
  expect_edit(:replace(2, added), "left; jump a; jump b; swap; play")
  expect_edit(:move(1, 4), "right; swap; play; left")
  expect_edit(:move(4, 2), "left; play; right; swap")
  expect_edit(:remove(3), "left; right; play")
  expect_edit(:clear, "")
  expect_edit(:replace_all(added), "jump a; jump b")
}

test "a card that isn't there can't be edited" {
  var deck = four_cards()
  number = each(Int.min_value(), 0, 5, Int.max_value())
  expect deck.apply(:remove(number)) fails BadEdit.no_such_card(number)
  expect deck.apply(:replace(number, [])) fails BadEdit.no_such_card(number)
  expect deck.apply(:move(number, 1)) fails BadEdit.no_such_card(number)
  expect deck.apply(:move(1, number)) fails BadEdit.no_such_card(number)
  expect deck.apply(:insert(6, [])) fails BadEdit.no_such_card(6)
}

test "undo passes over an edit that changed nothing" {
  var deck = four_cards()
  deck.apply(:move(2, 2))
  deck.undo()
  expect deck.cards.is_empty()
  expect deck.undo() fails BadEdit.nothing_to_undo
}

test "any edits can be undone, one at a time" (changes: List<Edit>) {
  var deck = four_cards(), earlier = List<List<Card>>()
  for change in changes {
    before = deck.cards
    deck.apply(change) catch _ {}
    if deck.cards != before { earlier.push(before) }
  }

  for cards in reverse earlier {
    deck.undo()
    expect deck.cards == cards
  }

  expect deck == four_cards()
}
