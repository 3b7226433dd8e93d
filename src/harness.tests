// Runs the commands as the owner would, for the tests that go by what they do and print.
import system { FakeStdout }
import ./commands
import ./rules

// Each test brings its own. This only says which fake that is.
with Stdout, Console = FakeStdout.new()

// Returns what has been printed since the last call.
pub fn printed() -> Text {
  text = Stdout.out.utf8_lossy()
  Stdout.out = []
  text
}

// The first word of each line.
pub fn first_words(text: Str) -> Text { text.lines().map(line => line.cut(' ').0).join(" ") }

// Returns what the command prints, and expects it to say whether all `is_well`.
fn run(is_well: Bool, command: fn() -> Bool) -> Text {
  _ = printed()
  expect command() == is_well
  printed()
}

pub fn apply(text: Str, is_well: Bool = true) -> Text {
  run(is_well, () => commands.apply(rules.parse(text), "state"))
}

pub fn check(text: Str, is_well: Bool = true) -> Text {
  run(is_well, () => commands.check(rules.parse(text), "state"))
}

pub fn restore(is_well: Bool = true) -> Text { run(is_well, () => commands.restore("state")) }
