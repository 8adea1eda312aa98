import ./helpers { program_from, program_of, rack_from }
import ./records { parse_rack, rack_text }

fn shrunk(request: Request, cards: Str, rack: Str) -> Text {
  program = program_of(cards)
  failure = attempt(request, program, parse_rack(rack)) else panic("the rack is fair")
  expect not failure.is_right()
  rack_text(shrink(request, program, failure).rack)
}

expect shrunk(:saddest, "swap; play", "4w 2 9 7w 1 8w 3 5 6") == "1 2"

// The waltz stays, since the request needs one.
expect shrunk(:first_waltz, "swap; play", "4 2 9w 7w 1") == "1 2w"

// These cards move two slots at a time, so they fail only on an even number of records.
const strides = "top: jump done if last; right; right; jump top; done: swap; play"
expect shrunk(:last_record, strides, "1 2 3 4 5 6 7 8") == "1 2"

test "a shrunken rack still fails, is no larger, and has nothing more to lose" (
  request: Request,
  drawn: List<Action<u8>>,
  first: Record,
  others: List<Record>,
) {
  program = program_from(drawn)
  failure = attempt(request, program, rack_from(first, others)) else return
  if failure.is_right() { return }
  small = shrink(request, program, failure)
  expect attempt(request, program, small.rack) == small and not small.is_right()
  expect small.is_endless() == failure.is_endless()
  expect small.rack.size <= failure.rack.size
  expect small.rack.all(record => record.sadness <= small.rack.size)
  for slot in 0..small.rack.size {
    shorter = Rack.of(small.rack[..slot] + small.rack[slot + 1..]) else continue
    made = attempt(request, program, shorter) else continue
    expect made.is_right() or made.is_endless() != failure.is_endless()
  }
}
