// The lemmas behind the claims about runs.
part of runs

proof fn stays_stopped(program: [Action<Size>], rack: Rack, early: Int, late: Int) {
  claim if early <= late and after(program, rack, early).stop is not none {
    after(program, rack, late) == after(program, rack, early)
  }

  decreases max(late - early, 0)

  if early < late { stays_stopped(program, rack, early, late - 1) }
}

// A running machine that repeats a state never stops, so `run` can only call it endless.
pub proof fn repeat_never_stops(program: [Action<Size>], rack: Rack, early: Int, late: Int) {
  require 0 <= early < late, after(program, rack, late).stop is none
  require after(program, rack, early) == after(program, rack, late)
  claim every n: Int { after(program, rack, n).stop is none } by {
    runs_at(program, rack, early, late, n)
  }
}

proof fn runs_at(program: [Action<Size>], rack: Rack, early: Int, late: Int, n: Int) {
  require 0 <= early < late, after(program, rack, late).stop is none
  require after(program, rack, early) == after(program, rack, late)
  claim after(program, rack, n).stop is none
  decreases max(n, 0)

  if n <= late {
    stays_stopped(program, rack, n, late)
  } else {
    same_future(program, rack, early, late, n - late)
    runs_at(program, rack, early, late, n - late + early)
  }
}

proof fn same_future(program: [Action<Size>], rack: Rack, early: Int, late: Int, n: Int) {
  require early >= 0, late >= 0, n >= 0, after(program, rack, early) == after(program, rack, late)
  claim after(program, rack, early + n) == after(program, rack, late + n)

  if n > 0 { same_future(program, rack, early, late, n - 1) }
}
