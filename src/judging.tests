import ./helpers { overshoot, program_of }
import ./records { parse_rack, rack_text }

fn judged(cards: Str, racks: [Str]) -> Verdict {
  judge(:last_record, program_of(cards), racks.map(rack => parse_rack(rack)))
}

// These cards take two steps for each move to the right, and two to finish.
expect judged(overshoot, ["1 2", "3 2 1w", "1 2 3 4"]) == :solved(4 + 6 + 8)

test "one failure is enough, wherever it comes" {
  racks: List<Str> = each(["5", "1 2", "2 1"], ["1 2", "5", "2 1"], ["1 2", "2 1", "5"])
  expect judged(overshoot, racks) is :failed(Failures { first, count: 1, .. })
    and rack_text(first.rack) == "5"
}

test "all failures are counted, and the first is kept" {
  expect judged("swap; play", ["4", "1 2", "3", "2 1"]) is :failed(Failures { first, count: 2, .. })
    and rack_text(first.rack) == "1 2"
    and first.wanted.sadness == 2
}

test "holding the right record isn't enough" {
  expect judged(each("swap", "swap; left", "swap; top: jump top"), ["1"])
    is :failed(Failures { count: 1, .. })
}

expect attempt(:first_waltz, program_of("swap; play"), parse_rack("1")) is none
