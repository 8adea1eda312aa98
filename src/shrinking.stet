// Cuts a failing rack down to one that's easy to think about.
import ./cards { Action }
import ./judging { Attempt, attempt, is_true_failure }
import ./records { Rack, Record, Sadness }
import ./requests { Request }

// This falls with fewer records, fewer waltzes or lower numbers, so shrinking comes to an end.
spec fn weight(rack: [Record]) -> Int {
  claim result >= 0

  rack.sum(record => record.sadness + Int(record.is_waltz))
}

spec fn is_simpler(small: [Record], rack: [Record]) -> Bool {
  small.size <= rack.size and weight(small) < weight(rack)
}

// Every way to leave out some records. Leaving out one at a time would get stuck on a bug that
// needs an even number of them, and nine records have only 510 such parts.
fn parts_of(rack: Rack) -> List<List<Record>> {
  claim every part in result { is_simpler(part, rack) }

  var parts = List<List<Record>>()
  for kept in 1..(1 << rack.size) - 1 {
    var part = List<Record>()
    for slot, record in rack {
      invariant part.size <= slot and weight(part) + slot - part.size <= weight(rack[..slot])
      invariant if part.size == slot { kept + 1 == ((kept >> slot) + 1) << slot }

      if ((kept >> slot) & 1) == 1 { part.push(record) }
    }

    parts.push(part)
  }

  parts.sorted_by(part => part.size)
}

// Renumbers the records from 1 up, in the same order of sadness.
fn renumbered(rack: Rack) -> List<Record> {
  claim result.size == rack.size
  claim every i, record in rack {
    result[i].is_waltz == record.is_waltz and result[i].sadness <= record.sadness
  }

  prove every record in rack {
    rack.count(other => other.sadness < record.sadness) < record.sadness
  } by {
    few_are_less_sad(rack, record.sadness)
  }

  rack.map(record => Record {
    ..record,
    sadness: 1 + rack.count(other => other.sadness < record.sadness),
  })
}

fn simpler_racks(rack: Rack) -> List<Rack> {
  claim every small in result { is_simpler(small, rack) }

  var simpler = List<Rack>()
  for part in parts_of(rack) { simpler.push(part) }
  for slot, record in rack {
    if not record.is_waltz { continue }
    var changed: List<Record> = copy rack
    changed[slot].is_waltz = false
    simpler.push(changed)
  }

  lowest = renumbered(rack)
  if lowest != rack { simpler.push(lowest) }
  simpler
}

fn simpler_failure(request: Request, program: [Action<Size>], failure: Attempt) -> Attempt? {
  claim if result is some(found) { is_true_failure(found, request, program) }
  claim if result is some(found) { found.is_endless() == failure.is_endless() }
  claim if result is some(found) { is_simpler(found.rack, failure.rack) }

  for simpler in simpler_racks(failure.rack) {
    made = attempt(request, program, simpler) else continue
    if not made.is_right() and made.is_endless() == failure.is_endless() { return made }
  }

  none
}

// The cards still fail on the result. They may stop in another way, but shrinking never hides a
// loop or makes one.
pub fn shrink(request: Request, program: [Action<Size>], failure: Attempt) -> Attempt {
  proved require is_true_failure(failure, request, program)
  claim terminates
  claim is_true_failure(result, request, program)
  claim result.rack.size <= failure.rack.size
  claim result.is_endless() == failure.is_endless()

  var smallest = failure
  while simpler_failure(request, program, smallest) is some(simpler) {
    decreases weight(smallest.rack)

    smallest = simpler
  }

  smallest
}

proof fn few_are_less_sad(rack: Rack, sadness: Sadness) {
  claim rack.count(other => other.sadness < sadness) < sadness

  pigeonhole_in_range(
    rack.filter(other => other.sadness < sadness),
    other => other.sadness,
    1,
    sadness,
  )
}
