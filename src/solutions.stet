// The two solutions that a request keeps: its shortest and its fastest.
import ./cards { Card }

pub type Measure = shortest | fastest

// In both of these, the steps are added up over the whole batch.
pub data Solution { cards: List<Card>, steps: Int }
pub data Score { cards: Size, steps: Int }

pub fn Solution.score(self) -> Score { Score { cards: @cards.size, steps: @steps } }

spec fn is_shorter(a: Solution, b: Solution) -> Bool {
  a.cards.size < b.cards.size or (a.cards.size == b.cards.size and a.steps < b.steps)
}

spec fn is_faster(a: Solution, b: Solution) -> Bool {
  a.steps < b.steps or (a.steps == b.steps and a.cards.size < b.cards.size)
}

fn Solution.beats(self, other: Solution, measure: Measure) -> Bool {
  match measure {
    :shortest => (@cards.size, @steps) < (other.cards.size, other.steps)
    :fastest => (@steps, @cards.size) < (other.steps, other.cards.size)
  }
}

pub type Kept { pub readonly shortest: Solution, pub readonly fastest: Solution }
  // Neither is better than the other at the other's own measure.
  claim not is_shorter(@fastest, @shortest) and not is_faster(@shortest, @fastest)
  claim if @shortest.score() == @fastest.score() { @shortest == @fastest }

pub fn Kept.new(first: Solution) -> Kept { Kept { shortest: first, fastest: first } }

// A full tie keeps the earlier solution.
pub fn Kept.offer(edit self, found: Solution) {
  claim @shortest == if is_shorter(found, old @shortest) { found } else { old @shortest }
  claim @fastest == if is_faster(found, old @fastest) { found } else { old @fastest }

  if found.beats(@shortest, :shortest) { @shortest = found }
  if found.beats(@fastest, :fastest) { @fastest = found }
}

pub fn Kept.by(self, measure: Measure) -> read Solution {
  match measure {
    :shortest => @shortest
    :fastest => @fastest
  }
}

pub fn Kept.has(self, cards: [Card]) -> Bool { @shortest.cards == cards or @fastest.cards == cards }

// The shortest, and then the fastest if that differs. They're borrowed, since a deck may be very
// long.
pub fn Kept.solutions(self) -> List<read Solution> {
  if @fastest == @shortest { [@shortest] } else { [@shortest, @fastest] }
}

pub fn Kept.best(self) -> Score {
  claim result.cards == @shortest.cards.size and result.steps == @fastest.steps

  Score { cards: @shortest.cards.size, steps: @fastest.steps }
}

spec fn chosen_from(first: Solution, second: Solution) -> Kept {
  var kept = Kept.new(first)
  kept.offer(second)
  kept
}

// A saved game has just these two solutions, in this order, and they're enough to choose again.
pub proof fn is_chosen_again(kept: Kept) { claim chosen_from(kept.shortest, kept.fastest) == kept }
