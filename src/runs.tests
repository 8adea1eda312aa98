import ./cards { Condition }
import ./helpers { model_run, overshoot, program_from, program_of, rack_from }
import ./records { Record, parse_rack }

fn run_text(cards: Str, rack: Str) -> Run { run(program_of(cards), parse_rack(rack)) }

expect run_text(overshoot, "3 1 2w")
  == Run { steps: 6, ending: :stopped(:played(Record { sadness: 2, is_waltz: true })) }

expect run([], parse_rack("1")) == Run { steps: 1, ending: :stopped(:out_of_cards) }
expect run_text("top: jump top", "1") == Run { steps: 1, ending: :endless(0) }
expect run_text("swap; top: right; left; jump top", "1 2") == Run { steps: 4, ending: :endless(1) }

// Each pass comes back to the first card and slot, but the records take ten passes to come back.
const rotate =
  "top: swap; jump back if last; right; jump top; " + "back: left; jump back unless first; jump top"

test "coming back to a card with the records moved isn't a repeat" {
  steps_per_pass = 8 * 4 + 2 + 8 * 2 + 1
  expect run_text(rotate, "1 2 3 4 5 6 7 8 9")
    == Run { steps: 10 * steps_per_pass, ending: :endless(0) }
}

test "a run agrees with a model that remembers every state" (
  drawn: List<Action<u8>>,
  first: Record,
  others: List<Record>,
) {
  program = program_from(drawn)
  rack = rack_from(first, others)
  expect run(program, rack) == model_run(program, rack)
}

// Random cards mostly stop at once, so this changes one card of a program that loops for long.
test "long runs agree with the model too" (
  position: u8,
  condition: Condition,
  target: u8,
  first: Record,
  others: List<Record>,
) {
  var program = program_of(rotate)
  jump: Action<Size> = :jump(Int(target) % program.size, condition)
  program.insert(Int(position) % program.size, each(jump, :swap))
  rack = rack_from(first, others)
  expect run(program, rack) == model_run(program, rack)
}
