// Runs a program on one rack, until the machine stops or repeats itself.
import ./cards { Action }
import ./machine { Machine, Stop, after }
import ./records { Rack }

part proofs/runs

// An endless run ends at the first step that repeats a state, and `since` is the earlier step.
pub type Ending = stopped(Stop) | endless(since: Int)
pub data Run { steps: Int, ending: Ending }

pub spec fn never_stops(program: [Action<Size>], rack: Rack) -> Bool {
  every n: Int { after(program, rack, n).stop is none }
}

// Says that the machine really does this.
pub spec fn is_true_run(run: Run, program: [Action<Size>], rack: Rack) -> Bool {
  match run.ending {
    :stopped(stop) => run.steps >= 1 and every n: Int {
      after(program, rack, n).stop == if n >= run.steps { stop } else { none }
    }
    :endless(since) => 0 <= since < run.steps
      and after(program, rack, since) == after(program, rack, run.steps)
      and never_stops(program, rack)
  }
}

// There's no limit on steps, since a rack has only finitely many states. There can be millions,
// though, so this keeps just one for comparison, from steps 0, 1, 2, 4, 8 and so on (Brent's
// method).
pub fn run(program: [Action<Size>], rack: Rack) -> Run {
  claim is_true_run(result, program, rack)

  var current = Machine.new(rack), steps = 0
  var kept = Machine.new(rack), kept_at = 0
  loop {
    invariant 0 <= kept_at <= steps and current.stop is none
    invariant current == after(program, rack, steps) and kept == after(program, rack, kept_at)

    current = current.step(program)
    steps += 1
    if current.stop is some(stop) {
      prove every n: Int {
        after(program, rack, n).stop == if n >= steps { stop } else { none }
      } by {
        stays_stopped(program, rack, steps, n)
        stays_stopped(program, rack, n, steps - 1)
      }

      return Run { steps, ending: :stopped(stop) }
    }

    if current == kept {
      proof repeat_never_stops(program, rack, kept_at, steps)
      period = steps - kept_at
      since = loop_start(program, rack, period)
      return Run { steps: since + period, ending: :endless(since) }
    }

    if steps - kept_at >= kept_at {
      kept = current
      kept_at = steps
    }
  }
}

// Finds the first step whose state comes back `period` steps later. There has to be one.
fn loop_start(program: [Action<Size>], rack: Rack, period: Int) -> Int {
  require period > 0
  claim result >= 0 and after(program, rack, result) == after(program, rack, result + period)

  var behind = Machine.new(rack), ahead = Machine.new(rack), start = 0
  for steps in 0..period {
    invariant ahead == after(program, rack, steps)

    ahead = ahead.step(program)
  }

  while behind != ahead {
    invariant start >= 0 and behind == after(program, rack, start)
    invariant ahead == after(program, rack, start + period)

    behind = behind.step(program)
    ahead = ahead.step(program)
    start += 1
  }

  start
}
