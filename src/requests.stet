// What the customers ask for, and which record in a rack fills each request.
import ./records { Rack, Record }

pub table Request   | title: Str              | wish: Str {
  last_record       | "Closing Time"          | "the last record in the rack"
  first_waltz       | "First Dance"           | "the first waltz"
  saddest           | "Heartbreak"            | "the saddest record"
  saddest_waltz     | "Three-Quarter Tears"   | "the saddest waltz"
  after_first_waltz | "After the Ball"        | "the saddest record anywhere after the first waltz"
  second_saddest    | "Not Quite Rock Bottom" | "the second saddest record"
  right_after_waltz | "When the Music Stops"  | "the saddest record that comes right after a waltz"
  before_saddest    | "The Night Before"      | "the record that comes right before the saddest"
}

pub fn Request.number(self) -> Int { Int(self) + 1 }

// What each wish means, for the rack as it stands before the arm moves.
pub spec fn is_wanted(request: Request, rack: [Record], slot: Int) -> Bool {
  0 <= slot < rack.size and match request {
    :last_record => slot == rack.size - 1
    :first_waltz => rack[slot].is_waltz and every i in 0..slot { not rack[i].is_waltz }
    :saddest => every record in rack { record.sadness <= rack[slot].sadness }
    :saddest_waltz => rack[slot].is_waltz and every record in rack {
      if record.is_waltz { record.sadness <= rack[slot].sadness }
    }
    :after_first_waltz => any waltz in 0..slot {
      rack[waltz].is_waltz
        and every i in 0..waltz { not rack[i].is_waltz }
        and every i in waltz + 1..rack.size { rack[i].sadness <= rack[slot].sadness }
    }
    :second_saddest => any top in 0..rack.size {
      rack[top].sadness > rack[slot].sadness
        and every i in 0..rack.size { i == top or rack[i].sadness <= rack[slot].sadness }
    }
    :right_after_waltz => slot > 0 and rack[slot - 1].is_waltz and every i in 1..rack.size {
      if rack[i - 1].is_waltz { rack[i].sadness <= rack[slot].sadness }
    }
    :before_saddest => slot + 1 < rack.size
      and every record in rack { record.sadness <= rack[slot + 1].sadness }
  }
}

fn saddest_slot(rack: [Record], is_eligible: fn(Int) -> Bool) -> Size? {
  var best: Size? = none
  for slot, record in rack {
    invariant (best is none) == every i in 0..slot { not is_eligible(i) }
    invariant if best is some(found) {
      found < slot and is_eligible(found) and every i in 0..slot {
        if is_eligible(i) { rack[i].sadness <= rack[found].sadness }
      }
    }

    if is_eligible(slot) and (best is not some(found) or record.sadness > rack[found].sadness) {
      best = slot
    }
  }

  best
}

// Returns none if the rack can't fill the request, as when it has no waltz.
pub fn Request.wanted_slot(self, rack: Rack) -> Size? {
  claim if result is some(slot) { is_wanted(self, rack, slot) }
  claim every slot in 0..rack.size {
    if is_wanted(self, rack, slot) { result == slot }
  }

  match self {
    :last_record => rack.size - 1
    :first_waltz => rack.find_where(record => record.is_waltz)
    :saddest => saddest_slot(rack, _ => true)
    :saddest_waltz => saddest_slot(rack, slot => rack[slot].is_waltz)
    :after_first_waltz => {
      waltz = try rack.find_where(record => record.is_waltz)
      saddest_slot(rack, slot => slot > waltz)
    }
    :second_saddest => {
      saddest = try saddest_slot(rack, _ => true)
      saddest_slot(rack, slot => slot != saddest)
    }
    :right_after_waltz => saddest_slot(rack, slot => slot > 0 and rack[slot - 1].is_waltz)
    :before_saddest => Size.of((try saddest_slot(rack, _ => true)) - 1)
  }
}
