// The command line.
import cli
import io
import system
import ./rules

// Keeps the kernel's out-of-memory victim order in line with your preferences.
data Options { command: Command }

type Command =
  | check(rules: cli.File)  // check the rules

Options is cli.Cli { command as "COMMAND" }

fn main() -> u8 {
  options = cli.read<Options>("oomorder") catch e { return cli.report(e) }
  :check(file) = options.command
  text = io.read_text(file.path()) catch e { return io.report(2, "oomorder: {e}") }
  _ = rules.parse(text) catch mistake {
    return io.report(2, "oomorder: {system.unquoted_line(mistake.message())}")
  }

  0
}
