// ants [--seed N]
//
// Only this module reads and prints. The rest of the game takes lines and returns lines.
import cli
import io
import ./game { Game }
import ./session { Session }

// Lead an army ant colony whose roads and home are built from its own workers.
data Options {
  seed: u64?,  // play the forest with this number, in place of a new one
}

Options is cli.Cli { seed as "--seed N" }

fn main() -> u8 {
  options = cli.read<Options>("ants") catch e { return cli.report(e) }
  play(options.seed else u64(Random.below(1_000_000))) catch e { return io.report(1, "ants: {e}") }

  0
}

fn play(seed: u64) {
  var session = Session.new(Game.new(seed)), input = io.stdin()
  show(["BRIDGES MADE OF ANTS, forest {seed}"])
  show(session.opening())
  while not session.is_over() {
    line = input.read_line() else return
    show(session.reply(line.utf8_lossy()))
  }
}

// A blank line follows each reply, and sets it off from the next order.
fn show(lines: [Text]) {
  for line in lines { Console.print(line) }
  if not lines.is_empty() { Console.print("") }
}
