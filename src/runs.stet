// Runs a program on one rack, until the machine stops or repeats itself.
import ./cards { Action }
import ./machine { Machine, Stop, after }
import ./records { Rack, Record }

part proofs/runs

// An endless run ends at the first step that repeats a state, and `since` is the earlier step.
pub type Ending = stopped(Stop) | endless(since: Int)
pub data Run { steps: Int, ending: Ending }

pub spec fn never_stops(program: [Action<Size>], rack: Rack) -> Bool {
  every n: Int { after(program, rack, n).stop is none }
}

// The machine has stopped by this step, or is in a state that it has been in before.
pub spec fn is_over_at(program: [Action<Size>], rack: Rack, n: Int) -> Bool {
  after(program, rack, n).stop is not none
    or any earlier in 0..n { after(program, rack, earlier) == after(program, rack, n) }
}

// Nine slots and a hand, with at most 20 things that each may hold, and nine places for the arm.
const states_per_card = 20.pow(10) * 9

spec fn most_steps(program: [Action<Size>]) -> Int { states_per_card * program.size + 1 }

// The first step at which the machine stops or repeats a state. There always is one.
pub spec fn run_length(program: [Action<Size>], rack: Rack) -> Int {
  opaque

  claim 1 <= result <= most_steps(program) and is_over_at(program, rack, result)
  claim every n in 0..result { not is_over_at(program, rack, n) }

  proof comes_to_an_end(program, rack)

  range_list(0, most_steps(program) + 1).find_where(n => is_over_at(program, rack, n)) else 0
}

// Says that the machine really does this, and that the run ends no sooner or later than it should.
pub spec fn is_true_run(run: Run, program: [Action<Size>], rack: Rack) -> Bool {
  run.steps == run_length(program, rack) and match run.ending {
    :stopped(stop) => every n: Int {
      after(program, rack, n).stop == if n >= run.steps { stop } else { none }
    }
    :endless(since) => 0 <= since < run.steps
      and after(program, rack, since) == after(program, rack, run.steps)
      and never_stops(program, rack)
  }
}

// There's no limit on steps, since a rack has only finitely many states. There can be millions,
// though, so this keeps just one for comparison, from steps 0, 1, 2, 4, 8 and so on (Brent's
// method).
pub fn run(program: [Action<Size>], rack: Rack) -> Run {
  claim terminates
  claim is_true_run(result, program, rack)

  // A count that overflows would end the call too, so this says that it ends in good time.
  claim Machine.step.calls.size <= 5 * run_length(program, rack)

  spec length = run_length(program, rack)
  var current = Machine.new(rack), steps = 0
  var kept = Machine.new(rack), kept_at = 0
  loop {
    invariant 0 <= kept_at <= steps and current.stop is none
    invariant current == after(program, rack, steps) and kept == after(program, rack, kept_at)
    invariant every n in kept_at + 1..=steps { after(program, rack, n) != kept }

    // A state that's kept after the run's end is on the loop, and comes back before it's replaced.
    invariant steps < max(2 * kept_at, 1) and kept_at < 2 * length and steps < 3 * length
    invariant Machine.step.calls.size == steps
    decreases 3 * length - steps

    proof stops_at_the_end(program, rack, steps)
    proof stops_at_the_end(program, rack, steps + 1)
    proof goes_round(program, rack, kept_at)
    current = current.step(program)
    steps += 1
    if current.stop is some(stop) {
      prove every n: Int {
        after(program, rack, n).stop == if n >= steps { stop } else { none }
      } by {
        stays_stopped(program, rack, steps, n)
      }

      return Run { steps, ending: :stopped(stop) }
    }

    if current == kept {
      // The machine is in a loop, and has just been round it once.
      proof repeat_never_stops(program, rack, kept_at, steps)
      proof has_one_loop(program, rack, kept_at, steps)
      period = steps - kept_at
      since = loop_start(program, rack, period)
      return Run { steps: since + period, ending: :endless(since) }
    }

    if steps - kept_at >= kept_at {
      kept = current
      kept_at = steps
    }
  }
}

// Finds the first step whose state comes back `period` steps later. There has to be one.
fn loop_start(program: [Action<Size>], rack: Rack, period: Int) -> Int {
  require period > 0
  proved require period == loop_size(program, rack)
  proved require after(program, rack, run_length(program, rack)).stop is none
  claim terminates
  claim result == loop_entry(program, rack)
  claim Machine.step.calls.size <= period + 2 * loop_entry(program, rack)

  var behind = Machine.new(rack), ahead = Machine.new(rack), start = 0
  for steps in 0..period {
    invariant ahead == after(program, rack, steps) and Machine.step.calls.size == steps

    ahead = ahead.step(program)
  }

  while behind != ahead {
    invariant 0 <= start <= loop_entry(program, rack) and behind == after(program, rack, start)
    invariant ahead == after(program, rack, start + period)
    invariant Machine.step.calls.size == period + 2 * start
    decreases loop_entry(program, rack) - start

    behind = behind.step(program)
    ahead = ahead.step(program)
    start += 1
  }

  start
}
