// Deals the seeded racks that the player's cards are tested on.
import random
import ./records { Rack, Record, max_sadness }
import ./requests { Request }

pub const batch_size = 500

fn deal_rack(edit rng: random.Rng, size: Int) -> Rack {
  require 1 <= size <= max_sadness

  // The odds differ from rack to rack, so that some have a single waltz and some have little else.
  waltzes_in_four = rng.between(1, 3)
  var records = List<Record>()
  for sadness in 1..=max_sadness {
    records.push(Record { sadness, is_waltz: rng.below(4) < waltzes_in_four })
  }

  rng.shuffle(edit records)
  records.truncate(size)
  records
}

pub fn deal(request: Request, seed: Int) -> List<Rack> {
  claim result.size == batch_size
  claim every rack in result { request.wanted_slot(rack) is not none }

  var rng = random.stream(seed, request.number()), racks = List<Rack>()
  while racks.size < batch_size {
    size = rng.between(1, max_sadness)
    rack = deal_rack(edit rng, size)
    if request.wanted_slot(rack) is not none { racks.push(rack) }
  }

  racks
}
