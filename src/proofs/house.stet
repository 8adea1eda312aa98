// Proves that the house's cards play the requested record from any rack that has it.
//
// For each solution, a function says what's true whenever each card is next, and gives a countdown
// that falls at every step. Cards count from 0, and `wanted` is the requested record's slot.
part of house

spec data Course { holds: Bool, countdown: Int }

spec fn course(holds: Bool, countdown: Int) -> Course { Course { holds, countdown } }

spec fn sadness_of(place: Record?) -> Int {
  if place is some(record) { record.sadness } else { 0 }
}

spec fn is_waltz_at(rack: Rack, slot: Int) -> Bool {
  rack.get(slot) is some(record) and record.is_waltz
}

spec fn record_at(machine: Machine, slot: Int) -> Record? {
  if 0 <= slot < machine.slots.size { machine.slots[slot] } else { none }
}

// These slots still hold what was dealt.
spec fn is_untouched(machine: Machine, rack: Rack, from: Int, to: Int) -> Bool {
  every i in from..to { record_at(machine, i) == rack.get(i) }
}

// The arm has yet to look at these slots. If the wanted record is among them, the hand is less sad
// than it, and otherwise it's in the hand.
spec fn has_yet_to_see(machine: Machine, rack: Rack, wanted: Int, from: Int, to: Int) -> Bool {
  is_untouched(machine, rack, from, to)
    and if from <= wanted < to {
      sadness_of(machine.hand) < sadness_of(rack.get(wanted))
    } else {
      machine.hand == rack.get(wanted)
    }
}

// Requests 1 and 2 walk to the record, and pick it up.
spec fn walking(machine: Machine, rack: Rack, wanted: Int) -> Course {
  arm = machine.arm
  ahead = 10 * (rack.size - arm)
  is_whole = is_untouched(machine, rack, 0, rack.size)
  match machine.next_card {
    0 => course(is_whole and arm <= wanted, ahead + 3)
    1 => course(is_whole and arm < wanted, ahead + 1)
    2 => course(is_whole and arm <= wanted, ahead + 2)
    3 => course(is_whole and arm == wanted, 1)
    4 => course(machine.hand == rack.get(wanted), 0)
    else => course(false, 0)
  }
}

// Request 3 trades up as it goes. So does request 5, whose same six cards begin later.
spec fn trading_up(machine: Machine, rack: Rack, wanted: Int, first_card: Int) -> Course {
  arm = machine.arm
  ahead = 10 * (rack.size - arm)
  is_unseen = has_yet_to_see(machine, rack, wanted, arm, rack.size)
  is_seen = has_yet_to_see(machine, rack, wanted, arm + 1, rack.size)
  none_sadder = every i in arm + 1..rack.size {
    sadness_of(rack.get(i)) <= sadness_of(rack.get(wanted))
  }

  is_no_sadder = sadness_of(rack.get(arm)) <= sadness_of(rack.get(wanted))
  match machine.next_card - first_card {
    0 => course(none_sadder and is_no_sadder and is_unseen and arm <= wanted, ahead + 3)
    1 => course(none_sadder and is_seen, ahead + 2)
    2 => course(none_sadder and is_seen and arm + 1 < rack.size, ahead + 1)
    3 => course(none_sadder and is_no_sadder and is_unseen, ahead + 4)
    4 => course(none_sadder and is_seen, ahead + 3)
    5 => course(machine.hand == rack.get(wanted), 0)
    else => course(false, 0)
  }
}

// Request 4 trades up only for a waltz.
spec fn trading_waltzes(machine: Machine, rack: Rack, wanted: Int) -> Course {
  arm = machine.arm
  ahead = 10 * (rack.size - arm)
  is_unseen = has_yet_to_see(machine, rack, wanted, arm, rack.size)
  is_seen = has_yet_to_see(machine, rack, wanted, arm + 1, rack.size)
  match machine.next_card {
    0 => course(is_unseen, ahead + 5)
    1 => course(is_unseen and is_waltz_at(rack, arm), ahead + 4)
    2 => course(is_unseen and is_waltz_at(rack, arm) and arm <= wanted, ahead + 3)
    3 => course(is_seen, ahead + 2)
    4 => course(is_seen and arm + 1 < rack.size, ahead + 1)
    5 => course(is_unseen, ahead + 6)
    6 => course(machine.hand == rack.get(wanted), 0)
    else => course(false, 0)
  }
}

// Request 5 first walks to the first waltz.
spec fn passing_a_waltz(machine: Machine, rack: Rack, wanted: Int) -> Course {
  arm = machine.arm
  ahead = 100 + 10 * (rack.size - arm)
  is_seeking = has_yet_to_see(machine, rack, wanted, 0, rack.size)
    and every i in 0..arm { not is_waltz_at(rack, i) }
  match machine.next_card {
    0 => course(is_seeking, ahead + 2)
    1 => course(is_seeking and not is_waltz_at(rack, arm), ahead + 1)
    2 => course(is_seeking, ahead + 3)
    else => trading_up(machine, rack, wanted, 3)
  }
}

// Request 7 goes to the far end, and trades up on the way back.
spec fn trading_leftward(machine: Machine, rack: Rack, wanted: Int) -> Course {
  arm = machine.arm
  ahead = 200 + 10 * (rack.size - arm)
  behind = 10 * arm
  is_unseen = arm > 0 and has_yet_to_see(machine, rack, wanted, 0, arm + 1)
  is_next_unseen = arm + 1 < rack.size and has_yet_to_see(machine, rack, wanted, 0, arm + 2)
  is_whole = has_yet_to_see(machine, rack, wanted, 0, rack.size)
  match machine.next_card {
    0 => course(is_whole and arm + 1 < rack.size, ahead + 1)
    1 => course(is_whole and arm > 0, ahead + 2)
    2 => course(is_unseen, behind + 6)
    3 => course(is_next_unseen, behind + 15)
    4 => course(is_next_unseen and is_waltz_at(rack, arm), behind + 14)
    5 => course(is_unseen and is_waltz_at(rack, arm - 1), behind + 3)
    6 => course(is_unseen and is_waltz_at(rack, arm - 1) and wanted <= arm, behind + 2)
    7 => course(arm > 0 and has_yet_to_see(machine, rack, wanted, 0, arm), behind + 1)
    8 => course(has_yet_to_see(machine, rack, wanted, 0, arm + 1), behind + 7)
    9 => course(machine.hand == rack.get(wanted), 0)
    else => course(false, 0)
  }
}

// This is the record, or is less sad than it.
spec fn is_up_to(place: Record?, record: Record?) -> Bool {
  place == record or sadness_of(place) < sadness_of(record)
}

// The slots before `end` have nothing sadder than the record, and the first is a gap.
spec fn is_cleared(machine: Machine, record: Record?, end: Int) -> Bool {
  (end == 0 or record_at(machine, 0) is none)
    and every i in 0..end { is_up_to(record_at(machine, i), record) }
}

spec fn has_before(machine: Machine, record: Record?, end: Int) -> Bool {
  any i in 0..end { record_at(machine, i) == record }
}

// On its way out, the arm has taken the saddest of the slots before `end`.
spec fn has_carried(machine: Machine, rack: Rack, wanted: Int, end: Int) -> Bool {
  record = rack.get(wanted)
  has_met_saddest = any i in 0..end { sadness_of(rack.get(i)) > sadness_of(record) }
  is_untouched(machine, rack, end, rack.size)
    and is_cleared(machine, record, end)
    and (end > 0 or machine.hand is none)
    and (if has_met_saddest {
      sadness_of(machine.hand) > sadness_of(record)
    } else {
      is_up_to(machine.hand, record)
    })
    and (wanted >= end or machine.hand == record or has_before(machine, record, end))
}

// On its way back, the arm has only the slots before `end` to look at.
spec fn is_returning(machine: Machine, record: Record?, end: Int) -> Bool {
  record_at(machine, 0) is none
    and is_cleared(machine, record, end)
    and is_up_to(machine.hand, record)
    and (machine.hand == record or has_before(machine, record, end))
}

// Request 6 leaves the saddest at the far end, and trades up on the way back.
spec fn out_and_back(machine: Machine, rack: Rack, wanted: Int) -> Course {
  arm = machine.arm
  ahead = 200 + 10 * (rack.size - arm)
  behind = 10 * arm
  record = rack.get(wanted)
  is_unseen = has_carried(machine, rack, wanted, arm)
  is_seen = has_carried(machine, rack, wanted, arm + 1)
  is_sadder = sadness_of(rack.get(arm)) > sadness_of(machine.hand)
  match machine.next_card {
    0 => course(is_unseen and is_sadder, ahead + 3)
    1 => course(is_seen, ahead + 2)
    2 => course(is_seen and arm + 1 < rack.size, ahead + 1)
    3 => course(is_unseen and arm > 0, ahead + 4)
    4 => course(is_seen, ahead + 3)
    5 => course(
      is_cleared(machine, record, arm + 1) and has_before(machine, record, arm + 1),
      behind + 2,
    )
    6 => course(is_returning(machine, record, arm) and arm > 0, behind + 1)
    7 => course(is_returning(machine, record, arm + 1), behind + 3)
    8 => course(is_returning(machine, record, arm), behind + 2)
    9 => course(machine.hand == record, 0)
    else => course(false, 0)
  }
}

// Request 8 lifts each record in turn, and puts it back if there's a sadder one further on.
spec fn bookmarking(machine: Machine, rack: Rack, wanted: Int) -> Course {
  arm = machine.arm
  saddest = wanted + 1
  gap = machine.slots.find_where(place => place is none) else arm
  round = 300 * (rack.size - gap)
  ahead = round + 100 + 10 * (rack.size - arm)
  behind = round + 10 * arm
  is_whole = is_untouched(machine, rack, 0, rack.size) and machine.hand is none
  is_lifted = machine.hand == rack.get(gap) and gap <= arm and every i in 0..rack.size {
    record_at(machine, i) == if i == gap { none } else { rack.get(i) }
  }

  is_searching = is_lifted and (gap == saddest or arm < saddest)
  match machine.next_card {
    0 => course(is_whole and arm <= saddest, round + 200)
    1 => course(is_searching, ahead + 2)
    2 => course(is_searching and arm + 1 < rack.size, ahead + 1)
    3 => course(is_lifted and gap < arm and (gap == saddest or arm <= saddest), ahead + 3)
    4 => course(is_lifted and gap < arm and gap < saddest, behind + 3)
    5 => course(is_lifted and gap < saddest, behind + 4)
    6 => course(is_lifted and gap == arm and gap < saddest, round + 2)
    7 => course(is_whole and arm < saddest, round + 1)
    8 => course(is_whole and arm <= saddest, round + 201)
    9 => course(is_lifted and gap < arm and gap == saddest, behind + 3)
    10 => course(is_lifted and gap == saddest, behind + 4)
    11 => course(is_lifted and gap == arm and gap == saddest, 2)
    12 => course(record_at(machine, arm) == rack.get(wanted), 1)
    13 => course(machine.hand == rack.get(wanted), 0)
    else => course(false, 0)
  }
}

spec fn course_of(request: Request, machine: Machine, rack: Rack, wanted: Int) -> Course {
  match request {
    :last_record | :first_waltz => walking(machine, rack, wanted)
    :saddest => trading_up(machine, rack, wanted, 0)
    :saddest_waltz => trading_waltzes(machine, rack, wanted)
    :after_first_waltz => passing_a_waltz(machine, rack, wanted)
    :second_saddest => out_and_back(machine, rack, wanted)
    :right_after_waltz => trading_leftward(machine, rack, wanted)
    :before_saddest => bookmarking(machine, rack, wanted)
  }
}

// The machine is on course, and will play the record within `limit` more steps.
spec fn is_on_course(
  request: Request,
  machine: Machine,
  rack: Rack,
  wanted: Int,
  limit: Int,
) -> Bool {
  now = course_of(request, machine, rack, wanted)
  machine.stop is none
    and machine.slots.size == rack.size
    and now.holds
    and 0 <= now.countdown < limit
}

proof fn keeps_course(request: Request, machine: Machine, rack: Rack, wanted: Int, limit: Int) {
  require is_wanted(request, rack, wanted), is_on_course(request, machine, rack, wanted, limit)
  claim machine.step(program(request)).stop == :played(rack[wanted])
      or is_on_course(request, machine.step(program(request)), rack, wanted, limit - 1) by {
    cases request
    cases min(machine.next_card, 14)
  }
}

proof fn follows_course(request: Request, rack: Rack, wanted: Int, steps: Int) {
  require is_wanted(request, rack, wanted), 0 <= steps <= 3000
  require is_on_course(request, after(program(request), rack, steps), rack, wanted, 3000 - steps)
  claim any n in 0..=3000 {
    after(program(request), rack, n).stop == :played(rack[wanted])
  }

  decreases 3000 - steps

  keeps_course(request, after(program(request), rack, steps), rack, wanted, 3000 - steps)
  if after(program(request), rack, steps + 1).stop is none {
    follows_course(request, rack, wanted, steps + 1)
  }
}

// Every request can be solved, whatever the racks.
pub proof fn works_on_any_rack(request: Request, rack: Rack) {
  claim if request.wanted_slot(rack) is not none { fills(request, program(request), rack) }

  if request.wanted_slot(rack) is some(wanted) { follows_course(request, rack, wanted, 0) }
}
