// The two solutions that a request keeps: its shortest and its fastest.
import ./cards { Card }
import ./reports { Score }

pub type Measure = shortest | fastest

// The steps are added up over the whole batch.
pub data Solution { cards: List<Card>, steps: Int }

pub fn Solution.score(self) -> Score { Score { cards: @cards.size, steps: @steps } }

fn Solution.beats(self, other: Solution, measure: Measure) -> Bool {
  match measure {
    :shortest => (@cards.size, @steps) < (other.cards.size, other.steps)
    :fastest => (@steps, @cards.size) < (other.steps, other.cards.size)
  }
}

pub type Kept { pub readonly shortest: Solution, pub readonly fastest: Solution }

pub fn Kept.new(first: Solution) -> Kept { Kept { shortest: first, fastest: first } }

// A full tie keeps the earlier solution.
pub fn Kept.offer(edit self, found: Solution) {
  if found.beats(@shortest, :shortest) { @shortest = found }
  if found.beats(@fastest, :fastest) { @fastest = found }
}

pub fn Kept.by(self, measure: Measure) -> read Solution {
  match measure {
    :shortest => @shortest
    :fastest => @fastest
  }
}

pub fn Kept.best(self) -> Score { @shortest.score().best_with(@fastest.score()) }
