// The command line.
import cli
import error
import io
import settings
import system
import unix { Process }
import ./commands
import ./keeper
import ./kernel { Kernel }
import ./ledger
import ./linux { Linux }
import ./rules { Rules }

// Keeps the kernel's out-of-memory victim order in line with your preferences.
data Options {
  state: cli.File?,  // where to remember the starting biases
  command: Command,
}

type Command =
  | check(rules: cli.File)         // show the order and the planned biases, and change nothing
  | apply(rules: cli.File)         // set the biases once
  | watch(rules: cli.File, Watch)  // keep setting them as sizes change
  | restore                        // put every bias back where it started

data Watch {
  interval: Interval = 2s,  // the time between checks
}

type Interval = Duration where it > 0s, "has to be more than zero"

Options is cli.Cli { state as "--state FOLDER", command as "COMMAND" }

// Every write is covered by the claims on `enforce`.
claim never uses Kernel.set_bias except [keeper.enforce]

// So is every change to the ledger.
claim never uses ledger.Ledger.save except [keeper.enforce]
claim never uses files except [files.read, ledger.Ledger.save, commands.lock, linux.write_bias]

fn read_rules(file: Path) -> Rules {
  text = io.read_text(file)
  rules.parse(text) catch mistake {
    fail error.other("{system.unquoted_line(mistake.message())}")
  }
}

// Both defaults are in RAM, which spares an SD card.
fn default_state_folder() -> Path {
  if Process.user() == 0 { return "/run/oomorder" }
  settings.path("XDG_RUNTIME_DIR/oomorder")
    else fail error.other("XDG_RUNTIME_DIR isn't set, so name a folder with --state")
}

fn run(options: Options) -> Bool {
  folder = options.state?.path() else default_state_folder()
  with Kernel = Linux {} {
    match options.command {
      :check(file) => commands.check(read_rules(file.path()), folder)
      :apply(file) => commands.apply(read_rules(file.path()), folder)
      :watch(file, watch) => {
        commands.watch(read_rules(file.path()), folder, watch.interval)
        true
      }
      :restore => commands.restore(folder)
    }
  }
}

fn main() -> u8 {
  options = cli.read<Options>("oomorder") catch e { return cli.report(e) }
  is_as_wished = run(options) catch e { return io.report(2, "oomorder: {e}") }
  if is_as_wished { 0 } else { 1 }
}
