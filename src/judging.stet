// Decides whether a program fills a request.
import ./cards { Action }
import ./machine { after }
import ./records { Rack, Record }
import ./requests { Request, is_wanted }
import ./runs { Run, is_true_run, never_stops, run_length }

pub data Attempt { rack: Rack, wanted: Record, run: Run }

// The first failure may not be a loop, so the first rack with a loop is kept as well.
pub data Failures { first: Attempt, count: Int, first_endless: Rack? }
pub type Verdict = solved(total_steps: Int) | failed(Failures)

// Sooner or later, the machine plays the requested record.
pub spec fn fills(request: Request, program: [Action<Size>], rack: Rack) -> Bool {
  request.wanted_slot(rack) is some(slot)
    and any n: Int { after(program, rack, n).stop == :played(rack[slot]) }
}

// The rack has the requested record, and the machine never plays it.
pub spec fn misses(request: Request, program: [Action<Size>], rack: Rack) -> Bool {
  request.wanted_slot(rack) is not none and not fills(request, program, rack)
}

// The wanted record and the run are the right ones for the attempt's own rack.
pub spec fn is_true_attempt(made: Attempt, request: Request, program: [Action<Size>]) -> Bool {
  request.wanted_slot(made.rack) is some(slot)
    and made.wanted == made.rack[slot]
    and is_true_run(made.run, program, made.rack)
}

pub spec fn is_true_failure(made: Attempt, request: Request, program: [Action<Size>]) -> Bool {
  is_true_attempt(made, request, program) and misses(request, program, made.rack)
}

pub spec fn solves(request: Request, program: [Action<Size>], racks: [Rack]) -> Bool {
  every rack in racks { fills(request, program, rack) }
}

pub spec fn steps_over(program: [Action<Size>], racks: [Rack]) -> Int {
  racks.sum(rack => run_length(program, rack))
}

// The count is exact, and each example is the first of its kind.
pub spec fn are_true_failures(
  failures: Failures,
  request: Request,
  program: [Action<Size>],
  racks: [Rack],
) -> Bool {
  failures.count == racks.count(rack => misses(request, program, rack))
    and is_true_failure(failures.first, request, program)
    and racks.find_where(rack => misses(request, program, rack)) is some(at)
    and failures.first.rack == racks[at]
    and match racks.find_where(rack => never_stops(program, rack)) {
      some(endless_at) => failures.first_endless == racks[endless_at]
      none => failures.first_endless is none
    }
}

pub fn Attempt.is_right(self) -> Bool { @run.ending == :stopped(:played(@wanted)) }

pub fn Attempt.is_endless(self) -> Bool { @run.ending is :endless(_) }

// Returns none if the rack can't fill the request.
pub fn attempt(request: Request, program: [Action<Size>], rack: Rack) -> Attempt? {
  claim terminates
  claim (result is none) == (request.wanted_slot(rack) is none)
  claim if result is some(made) {
    made.rack == rack and is_true_attempt(made, request, program)
  }

  claim if result is some(made) { made.is_right() == fills(request, program, rack) }
  claim if result is some(made) { made.is_endless() == never_stops(program, rack) }

  slot = try request.wanted_slot(rack)
  run = runs.run(program, rack)
  Attempt { rack, wanted: rack[slot], run }
}

// Returns none at the first rack that fails, where `judge` would go on to count the others.
pub fn steps_if_solved(request: Request, program: [Action<Size>], racks: [Rack]) -> Int? {
  require every rack in racks { request.wanted_slot(rack) is not none }
  claim (result is not none) == solves(request, program, racks)
  claim if result is some(total_steps) { total_steps == steps_over(program, racks) }

  var total_steps = 0
  for rack in racks {
    made = attempt(request, program, rack) else panic("every test rack has the requested record")
    if not made.is_right() { return none }
    total_steps += made.run.steps
  }

  total_steps
}

pub fn judge(request: Request, program: [Action<Size>], racks: [Rack]) -> Verdict {
  require every rack in racks { request.wanted_slot(rack) is not none }
  claim terminates
  claim (result is :solved(_)) == solves(request, program, racks)
  claim if result is :solved(total_steps) { total_steps == steps_over(program, racks) }
  claim if result is :failed(failures) { are_true_failures(failures, request, program, racks) }

  var total_steps = 0, count = 0, first_failure: Attempt? = none, first_endless: Rack? = none
  for at, rack in racks {
    invariant (first_failure is none) == every i in 0..at { fills(request, program, racks[i]) }

    // The total covers just the racks so far.
    invariant total_steps == steps_over(program, racks[..at])

    // So does the count of failures.
    invariant count == racks[..at].count(other => misses(request, program, other))
    invariant if first_failure is some(first) {
      is_true_failure(first, request, program)
        and racks.find_where(other => misses(request, program, other)) is some(i)
        and first.rack == racks[i]
    }

    invariant (first_endless is none) == every i in 0..at { not never_stops(program, racks[i]) }
    invariant if first_endless is some(first) {
      racks.find_where(other => never_stops(program, other)) is some(i) and first == racks[i]
    }

    made = attempt(request, program, rack) else panic("every test rack has the requested record")
    total_steps += made.run.steps
    if not made.is_right() {
      count += 1
      if first_endless is none and made.is_endless() { first_endless = rack }
      if first_failure is none { first_failure = made }
    }
  }

  first = first_failure else return :solved(total_steps)
  :failed(Failures { first, count, first_endless })
}
