// Builds racks and programs for the other modules' tests.
import ./cards { Action, Program, link, parse_cards }
import ./records { Rack, Record }

// Leaves out each record that's as sad as an earlier one.
pub fn rack_from(first: Record, others: [Record]) -> Rack {
  var rack: List<Record> = [first]
  for record in others {
    if rack.all(kept => kept.sadness != record.sadness) { rack.push(record) }
  }

  rack
}

pub fn program_of(text: Str) -> Program { link(parse_cards(text)) }

// Points each jump at one of the cards.
pub fn program_from(drawn: [Action<u8>]) -> Program {
  var program = List<Action<Size>>()
  for action in drawn {
    program.push(match action {
      :left => :left
      :right => :right
      :swap => :swap
      :play => :play
      :jump(target, condition) => :jump(Int(target) % drawn.size, condition)
    })
  }

  program
}
