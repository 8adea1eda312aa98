// Deals the seeded racks that the player's cards are tested on.
import random
import ./records { Rack, Record, max_sadness }
import ./requests { Request }

pub const batch_size = 500

// Over two thirds of all racks can fill any given request, so the odds of this many in a row that
// can't are under 1 in 10^47. The limit is there so that dealing is certain to end.
const max_tries = 100

// The rack 2 3w 5 1w 4, which can fill every request.
pub fn sample_rack() -> Rack {
  claim every request: Request { request.wanted_slot(result) is not none }

  [
    Record { sadness: 2, is_waltz: false },
    Record { sadness: 3, is_waltz: true },
    Record { sadness: 5, is_waltz: false },
    Record { sadness: 1, is_waltz: true },
    Record { sadness: 4, is_waltz: false },
  ]
}

fn deal_rack(edit rng: random.Rng, size: Int) -> Rack {
  require 1 <= size <= max_sadness

  // The odds differ from rack to rack, so that some have a single waltz and some have little else.
  waltzes_in_four = rng.between(1, 3)
  var records = List<Record>()
  for sadness in 1..=max_sadness {
    records.push(Record { sadness, is_waltz: rng.below(4) < waltzes_in_four })
  }

  rng.shuffle(edit records)
  records.truncate(size)
  records
}

fn deal_fair_rack(edit rng: random.Rng, request: Request, tries: Int) -> Rack {
  claim request.wanted_slot(result) is not none

  for _ in 0..tries {
    size = rng.between(1, max_sadness)
    rack = deal_rack(edit rng, size)
    if request.wanted_slot(rack) is not none { return rack }
  }

  sample_rack()
}

pub fn deal(request: Request, seed: Int) -> List<Rack> {
  claim terminates
  claim never panics
  claim result.size == batch_size
  claim every rack in result { request.wanted_slot(rack) is not none }

  var rng = random.stream(seed, request.number()), racks = List<Rack>()
  for _ in 0..batch_size { racks.push(deal_fair_rack(edit rng, request, max_tries)) }
  racks
}
