// Tells the player how their cards did, for `run` and at the end of `watch`. The game's other
// sentences are in wording.stet. Each function returns lines with no newline after the last.
import ./batches { batch_size }
import ./judging { Attempt, Failures }
import ./records { Record, rack_text }
import ./solutions { Score }
import ./wording { indented_table }

fn named(record: Record) -> Text { "{record.code()}, \"{record.title()}\"" }

fn ending(made: Attempt) -> Text {
  claim result.starts_with("Endless loop") == made.is_endless()

  steps = made.run.steps
  match made.run.ending {
    :stopped(:played(record)) => "At step {steps} the jukebox played {named(record)}."
    :stopped(:played_nothing) => "At step {steps} the arm played an empty hand. Only hiss."
    :stopped(:off_left) => "At step {steps} the arm ran off the left end of the rack."
    :stopped(:off_right) => "At step {steps} the arm ran off the right end of the rack."
    :stopped(:out_of_cards) =>
      "At step {steps} there was no card left, and nothing had been played."
    :endless(since) => {
      earlier = if since == 0 { "at the start" } else { "after step {since}" }
      "Endless loop: after step {steps}, everything is exactly as it was {earlier}."
    }
  }
}

pub fn outcome(made: Attempt) -> Text {
  verdict = if made.is_right() {
    "That's the one!"
  } else {
    "The request was for {named(made.wanted)}."
  }

  "{ending(made)}\n{verdict}"
}

pub fn failure(card_count: Size, failures: Failures, smallest: Attempt) -> Text {
  claim if smallest.is_endless() { result.contains("Endless loop") }
  claim if not smallest.is_endless() and failures.first_endless is not none {
    result.contains("endless loop")
  }

  first = failures.first
  var rows: List<List<Text>> = [["Failed on:", rack_text(first.rack)]]
  if smallest.rack != first.rack { rows.push(["Shrunk to:", rack_text(smallest.rack)]) }
  rows.push(["Wanted:", named(smallest.wanted)])
  report = """
    Not yet. Your {card_count.with_noun("card", "cards")} failed on {failures.count} of {batch_size} racks.
    {indented_table(rows)}
    {ending(smallest)}
    Type `watch` to see it happen.
    """

  if smallest.is_endless() { return report }
  rack = failures.first_endless else return report
  "{report}\nAnother rack gives an endless loop: type `watch {rack_text(rack)}`."
}

fn score_row(name: Str, score: Score) -> List<Text> {
  per_rack = F64(score.steps) / F64(batch_size)
  [name, "{score.cards}", score.steps.with_commas(), per_rack.to_fixed(1)]
}

fn remark(yours: Score, house: Score) -> Str {
  if yours.cards < house.cards {
    "Fewer cards than the house! The bartender pours you one for free."
  } else if yours.steps < house.steps {
    "Fewer steps than the house! The bartender slides you the peanuts."
  } else if yours == house {
    "You've matched the house. The bartender gives you a slow nod."
  } else {
    "Somebody weeps into a beer. The house still has you beat, though."
  }
}

pub fn success(yours: Score, house: Score) -> Text {
  var rows: List<List<Text>> = [["", "Cards", "Steps", "Steps a rack"]]
  rows.push(score_row("You", yours))
  rows.push(score_row("The house", house))
  """
    Solved! The right record played on all {batch_size} racks.
    {indented_table(rows, [:left, :right, :right, :right])}
    {remark(yours, house)}
    """
}
