import cli
import io
import random
import ./bedroom { Bedroom }
import ./layout
import ./memory { Memory }

// That's Not How It Goes: a bedtime story, read by a father who is falling asleep.
data Options {
  seed: Int?,  // make the same slips for the same replies
  command: Command = :play,
}

type Command =
  | play  // hear tonight's story (the default)
  | book  // print the original book

Options is cli.Cli { command as "COMMAND" }

fn play(seed: Int?) {
  var room = Bedroom(Memory {}, random.new(seed else Random.below(Int.max_value())))
  var input = io.stdin()
  io.write_stdout(room.opening())
  while not room.is_over() {
    reply = if input.read_line() is some(line) {
      room.respond(line.utf8_lossy())
    } else {
      room.quit()
    }

    io.write_stdout(reply)
  }
}

fn run(options: Options) {
  match options.command {
    :play => play(options.seed)
    :book => io.write_stdout(layout.book)
  }
}

fn main() -> u8 {
  options = cli.read<Options>("bedtime") catch e { return cli.report(e) }
  run(options) catch e { return io.report(1, "bedtime: {e}") }
  0
}
