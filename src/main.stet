// scraps [--seed N]
//
// Plays Scraps and Sugar, a line at a time, on standard input and output.
import cli
import io
import ./session { Reply, Session }

// Run a cookie stall where awkward shapes sell best.
data Options {
  seed: u32?,  // play the same season again
}

Options is cli.Cli { seed as "--seed N" }

fn print(reply: Reply) {
  for line in reply.lines { Console.print(line) }
  Console.print("")
}

fn play(seed: u32) {
  var sitting = Session(seed), input = io.stdin()
  print(sitting.welcome())
  while input.read_line() is some(line) {
    reply = sitting.respond(line.utf8_lossy())
    print(reply)
    if reply.is_last { return }
  }
}

pub fn main() -> u8 {
  options = cli.read<Options>("scraps") catch e { return cli.report(e) }
  play(options.seed else u32(Random.below(1_000_000))) catch e {
    return io.report(2, "scraps: {e}")
  }

  0
}
