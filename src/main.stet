// Plays the game on standard input and output, a line at a time.
import cli
import io
import ./saves { BadSave }
import ./sittings { Sitting }

// The Jukebox Picks Heartbreak: arrange instruction cards so that a nearly blind arm finds the
// right sad record. Type `help` in the game for the cards and commands.
data Options {
  seed: Int?,       // chooses the test racks (default: the saved game's, or 1959)
  save: cli.File?,  // keeps the game in FILE between sittings
}

Options is cli.Cli { seed as "--seed N", save as "--save FILE" }

fn play(edit sitting: Sitting) {
  var input = io.stdin()
  Console.print(sitting.opening())
  while not sitting.game.is_over and input.read_line() is some(line) {
    if sitting.answer(line.utf8_lossy()) is some(answer) { Console.print(answer) }
  }
}

fn trouble(problem: io.Error) -> LogLine {
  if problem.reason is :busy { return "another sitting is using it" }
  "{problem.reason}"
}

fn play_saved(path: Path, seed: Int?) -> u8 {
  var sitting = Sitting.with_file(path, seed) catch e {
    reason: LogLine = match e {
      io.Error(problem) => trouble(problem)
      BadSave(:other_seed(saved)) => "it was saved with seed {saved}"
      BadSave(:bad_line(number, flaw)) => "line {number}: {flaw.message}"
    }

    return io.report(2, "jukebox: {path}: {reason}")
  }

  play(edit sitting)

  // This is one more try, if the last save failed.
  sitting.save() catch e {
    return io.report(2, "jukebox: couldn't save {path}: {trouble(e)}")
  }

  0
}

fn play_as_asked(options: Options) -> u8 {
  if options.save is some(file) { return play_saved(file.path(), options.seed) }
  var sitting = Sitting.without_file(options.seed)
  play(edit sitting)
  0
}

fn main() -> u8 {
  options = cli.read<Options>("jukebox") catch e { return cli.report(e) }
  play_as_asked(options) catch e { io.report(2, "jukebox: {e}") }
}
