import cli
import io
import ./layout

// That's Not How It Goes: a bedtime story, read by a father who is falling asleep.
data Options { command: Command }

type Command =
  | book  // print the original book

Options is cli.Cli { command as "COMMAND" }

fn main() -> u8 {
  _ = cli.read<Options>("bedtime") catch e { return cli.report(e) }
  io.write_stdout(layout.book) catch e { return io.report(1, "bedtime: {e}") }
  0
}
