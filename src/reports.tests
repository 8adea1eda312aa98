test "the bartender compares both cards and steps with the house's" {
  (cards, steps, expected) = each(
    (5, 200, "Fewer cards"),
    (7, 99, "Fewer steps"),
    (6, 100, "matched"),
    (6, 101, "has you beat"),
    (7, 100, "has you beat"),
  )

  expect success(Score { cards, steps }, Score { cards: 6, steps: 100 }).contains(expected)
}
