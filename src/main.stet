// Plays the game on standard input and output, a line at a time.
import cli
import io
import ./game { Game }

// The Jukebox Picks Heartbreak: arrange instruction cards so that a nearly blind arm finds the
// right sad record. Type `help` in the game for the cards and commands.
data Options {
  seed: Int = 1959,  // chooses the test racks
}

Options is cli.Cli { seed as "--seed N" }

fn play(seed: Int) {
  var game = Game.new(seed), input = io.stdin()
  Console.print(game.opening())
  while not game.is_over and input.read_line() is some(line) {
    if game.answer(line.utf8_lossy()) is some(answer) { Console.print(answer) }
  }
}

fn main() -> u8 {
  options = cli.read<Options>("jukebox") catch e { return cli.report(e) }
  play(options.seed) catch e { return io.report(2, "jukebox: {e}") }
  0
}
