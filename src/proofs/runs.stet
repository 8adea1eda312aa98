// The lemmas behind the claims about runs.
part of runs

proof fn stays_stopped(program: [Action<Size>], rack: Rack, early: Int, late: Int) {
  claim if early <= late and after(program, rack, early).stop is not none {
    after(program, rack, late) == after(program, rack, early)
  }

  decreases max(late - early, 0)

  if early < late { stays_stopped(program, rack, early, late - 1) }
}

// A running machine that repeats a state never stops, so `run` can only call it endless.
pub proof fn repeat_never_stops(program: [Action<Size>], rack: Rack, early: Int, late: Int) {
  require 0 <= early < late, after(program, rack, late).stop is none
  require after(program, rack, early) == after(program, rack, late)
  claim every n: Int { after(program, rack, n).stop is none } by {
    runs_at(program, rack, early, late, n)
  }
}

proof fn runs_at(program: [Action<Size>], rack: Rack, early: Int, late: Int, n: Int) {
  require 0 <= early < late, after(program, rack, late).stop is none
  require after(program, rack, early) == after(program, rack, late)
  claim after(program, rack, n).stop is none
  decreases max(n, 0)

  if n <= late {
    stays_stopped(program, rack, n, late)
  } else {
    same_future(program, rack, early, late, n - late)
    runs_at(program, rack, early, late, n - late + early)
  }
}

proof fn same_future(program: [Action<Size>], rack: Rack, early: Int, late: Int, n: Int) {
  require early >= 0, late >= 0, n >= 0, after(program, rack, early) == after(program, rack, late)
  claim after(program, rack, early + n) == after(program, rack, late + n)

  if n > 0 { same_future(program, rack, early, late, n - 1) }
}

// A rack has only so many states. To count them, each is given a number of its own, with a digit
// for each slot. There are 20 digits: past the end of the rack, a gap, and the 18 records.
spec fn record_digit(place: Record?) -> Int {
  claim 1 <= result < 20

  if place is some(record) { 2 * record.sadness + Int(record.is_waltz) } else { 1 }
}

spec fn slots_number(slots: [Record?], digits: Int) -> Int {
  claim 0 <= result < 20.power(digits)

  if digits <= 0 { return 0 }
  digit = if digits <= slots.size { record_digit(slots[digits - 1]) } else { 0 }
  20 * slots_number(slots, digits - 1) + digit
}

proof fn same_slots(a: [Record?], b: [Record?], digits: Int) {
  require digits >= 0, slots_number(a, digits) == slots_number(b, digits)
  claim min(a.size, digits) == min(b.size, digits)
  claim every i in 0..min(a.size, digits) { a[i] == b[i] }

  if digits > 0 { same_slots(a, b, digits - 1) }
}

spec fn state_number(machine: Machine) -> Int {
  states_per_card * machine.next_card
    + 9 * (20 * slots_number(machine.slots, 9) + record_digit(machine.hand))
    + machine.arm
}

proof fn same_state(a: Machine, b: Machine) {
  require a.slots.size <= 9, b.slots.size <= 9, a.stop == b.stop
  claim if state_number(a) == state_number(b) { a == b }

  if state_number(a) == state_number(b) { same_slots(a.slots, b.slots, 9) }
}

proof fn keeps_its_slots(program: [Action<Size>], rack: Rack, steps: Int) {
  claim after(program, rack, steps).slots.size == rack.size
}

// By the pigeonhole principle, a machine can't stay in new states for longer than this.
proof fn comes_to_an_end(program: [Action<Size>], rack: Rack) {
  claim any n in 0..=most_steps(program) { is_over_at(program, rack, n) }

  count = most_steps(program)
  if every n in 0..=count { not is_over_at(program, rack, n) } {
    prove every n in 0..count { 0 <= state_number(after(program, rack, n)) < count - 1 } by {
      keeps_its_slots(program, rack, n)
      prove not is_over_at(program, rack, n + 1)
    }

    prove every n in 0..count {
      every earlier in 0..n {
        state_number(after(program, rack, n)) != state_number(after(program, rack, earlier))
      }
    } by {
      same_state(after(program, rack, n), after(program, rack, earlier))
    }

    pigeonhole_in_range(
      range_list(0, count),
      n => state_number(after(program, rack, n)),
      0,
      count - 1,
    )
  }
}

// In a run that never stops, this is the earlier step whose state is the first to come back.
spec fn loop_entry(program: [Action<Size>], rack: Rack) -> Int {
  opaque

  claim 0 <= result < run_length(program, rack)
  claim if after(program, rack, run_length(program, rack)).stop is none {
    after(program, rack, result) == after(program, rack, run_length(program, rack))
  }

  length = run_length(program, rack)
  range_list(0, length).find_where(n => after(program, rack, n) == after(program, rack, length))
    else 0
}

spec fn loop_size(program: [Action<Size>], rack: Rack) -> Int {
  run_length(program, rack) - loop_entry(program, rack)
}

// A machine that's still running at the end of its run has entered a loop, which it goes round.
proof fn goes_round(program: [Action<Size>], rack: Rack, n: Int) {
  claim if n >= loop_entry(program, rack)
      and after(program, rack, run_length(program, rack)).stop is none {
    after(program, rack, n + loop_size(program, rack)) == after(program, rack, n)
  }
}

// If a running machine's state comes back, it's on that one loop, and has been all the way round.
proof fn has_one_loop(program: [Action<Size>], rack: Rack, early: Int, late: Int) {
  require 0 <= early < late, after(program, rack, late).stop is none
  require after(program, rack, early) == after(program, rack, late)
  claim after(program, rack, run_length(program, rack)).stop is none
  claim early >= loop_entry(program, rack) and late - early >= loop_size(program, rack)
  decreases early + late

  entry = loop_entry(program, rack)
  length = run_length(program, rack)
  size = loop_size(program, rack)
  runs_at(program, rack, early, late, length)
  if early >= length {
    goes_round(program, rack, early - size)
    goes_round(program, rack, late - size)
    has_one_loop(program, rack, early - size, late - size)
  } else {
    goes_round(program, rack, late - size)
    if late - size > early {
      has_one_loop(program, rack, early, late - size)
    } else {
      // Anything else would be a repeat before the first one.
      prove late - size == early or is_over_at(program, rack, early)
    }
  }
}

// A machine that stops does so at the end of its run.
proof fn stops_at_the_end(program: [Action<Size>], rack: Rack, n: Int) {
  claim if after(program, rack, run_length(program, rack)).stop is not none
      or after(program, rack, n).stop is not none {
    (after(program, rack, n).stop is not none) == (n >= run_length(program, rack))
      and after(program, rack, run_length(program, rack)).stop is not none
  }

  length = run_length(program, rack)
  if after(program, rack, length).stop is none {
    runs_at(program, rack, loop_entry(program, rack), length, n)
  }
}
