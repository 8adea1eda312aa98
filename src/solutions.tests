// These are small, so that ties are common.
type Small = Int where 1 <= it <= 3
data Drawn { card_count: Small, steps: Small }

// The label tells apart two solutions that tie.
fn solution_from(drawn: Drawn, label: Str) -> Solution {
  Solution {
    cards: List.filled(drawn.card_count, Card { label, action: :play }),
    steps: drawn.steps,
  }
}

test "the best score's cards and steps may come from different solutions" {
  var kept = Kept.new(solution_from(Drawn { card_count: 1, steps: 3 }, "short"))
  kept.offer(solution_from(Drawn { card_count: 3, steps: 2 }, "fast"))
  expect kept.best() == Score { cards: 1, steps: 2 }
}

test "the kept solutions are the earliest of the best" (first: Drawn, later: List<Drawn>) {
  var found: List<Solution> = [solution_from(first, "first")]
  var kept = Kept.new(found[0])
  for at, drawn in later {
    solution = solution_from(drawn, "later{at}")
    found.push(solution)
    kept.offer(solution)
  }

  // Sorting is stable, so the last sort decides, and each one before it breaks its ties.
  expect kept.shortest == found.sorted_by(one => one.steps).sorted_by(one => one.cards.size)[0]
  expect kept.fastest == found.sorted_by(one => one.cards.size).sorted_by(one => one.steps)[0]
  expect kept.best().cards == found.map(one => one.cards.size).min()
  expect kept.best().steps == found.map(one => one.steps).min()
}
