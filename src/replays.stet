// Shows one run a step at a time. A run can be very long, so it comes a page at a time.
import ./cards { Card, Program }
import ./judging { Attempt }
import ./machine { Machine, after }
import ./records { Record }
import ./reports
import ./wording { indented_table }

const steps_per_page = 40

// `program` is `cards` after linking, and `made` is its attempt on the rack that's being shown.
pub type Replay {
  cards: List<Card>,
  program: Program,
  made: Attempt,
  machine: Machine,
  steps_shown: Int = 0,
}
  claim @steps_shown >= 0 and @machine == after(@program, @made.rack, @steps_shown)

pub fn Replay.new(take cards: List<Card>, take program: Program, take made: Attempt) -> Replay {
  Replay { cards, program, machine: Machine.new(made.rack), made }
}

pub fn Replay.is_finished(self) -> Bool { @steps_shown == @made.run.steps }

fn slot_text(slot: Record?) -> Text {
  if slot is some(record) { record.code() } else { "_" }
}

// Brackets mark the slot in front of the arm.
fn rack_picture(machine: Machine) -> Text {
  var picture = ""
  for at, slot in machine.slots {
    text = slot_text(slot)
    picture.add((if at == machine.arm { "[{text}]" } else { " {text}" }).pad_end(4))
  }

  picture
}

fn Replay.row(self, card_number: Str, card_text: Str) -> List<Text> {
  [
    "{@steps_shown}",
    card_number,
    card_text,
    slot_text(@machine.hand),
    rack_picture(@machine).trim_end(),
  ]
}

fn Replay.next_row(edit self) -> List<Text> {
  at = @machine.next_card
  @machine = @machine.step(@program)
  @steps_shown += 1
  card = @cards.get(at) else return @row("", "(no card)")
  @row("{at + 1}", card.action_text())
}

pub fn Replay.next_page(edit self) -> Text {
  var rows: List<List<Text>> = [["Step", "Card", "", "Hand", " Rack"]]
  if @steps_shown == 0 { rows.push(@row("", "")) }
  for _ in 0..min(steps_per_page, @made.run.steps - @steps_shown) { rows.push(@next_row()) }
  footer = if @is_finished() {
    reports.outcome(@made)
  } else {
    wording.more_steps(@steps_shown, @made.run.steps)
  }

  "{indented_table(rows, [:right, :right])}\n{footer}"
}
