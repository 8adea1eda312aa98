import ./batches { deal }
import ./judging { attempt, judge }
import ./records { Rack, Record }

test "the house's cards solve every request" {
  request = each(Request.all)
  expect judge(request, program(request), deal(request, each(1959, 0, -7))) is :solved(_)
}

// Tries the rack, and every longer one that begins with it and uses sadness up to 5.
fn expect_solved_from(start: [Record], request: Request, cards: Program) {
  if Rack.of(copy start) is some(rack) and attempt(request, cards, rack) is some(made) {
    expect made.is_right()
  }

  for sadness in 1..=5 {
    if start.any(record => record.sadness == sadness) { continue }
    for is_waltz in [false, true] {
      expect_solved_from(start + [Record { sadness, is_waltz }], request, cards)
    }
  }
}

test "the house's cards work on every arrangement of up to five records" {
  request = each(Request.all)
  expect_solved_from([], request, program(request))
}

test "the house's scores on the usual seed never change" {
  scores = Request.all.map(request => score(request, deal(request, 1959)))
  expect scores.map(house => Int(house.cards)) == [5, 5, 6, 7, 9, 10, 10, 14]
  expect scores.map(house => house.steps) == [5924, 2684, 9052, 12611, 10673, 17939, 18299, 25058]
}
