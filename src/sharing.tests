// These test shared biases by what the commands do and print.
import clock
import system { FakeDisk, FakeStdout }
import tasks
import ./commands
import ./fake_kernel { FakeKernel }
import ./kernel { Kernel }
import ./rules

with Kernel = FakeKernel.new(),
  Fs, Disk, FileInfo, FileControl = FakeDisk.new(),
  Stdout, Console = FakeStdout.new(),
  Random = clock.FakeRandom.new()

// Returns what it prints.
fn apply(text: Str, is_well: Bool = true) -> Text {
  Stdout.out = []
  expect commands.apply(rules.parse(text), "state") == is_well
  Stdout.out.utf8_lossy()
}

// The controller is 101, its helper is 102 and media is 103.
fn spawn_three() {
  _ = Kernel.share(Kernel.spawn("controller", 200), "helper")
  _ = Kernel.spawn("media", 300)
}

fn biases() -> List<Int> { Kernel.running().values().map(task => Int(task.bias)) }

const shared = "; helper[102] shares its bias with controller[101]\n"
const as_one = "helper before media\nhelper = name controller\nhelper = name helper"

test "a watch tries a shared bias once, takes it back, and says why the preference is unmet" {
  spawn_three()
  wishes = rules.parse(
    each(
      "helper before controller",
      "helper before media",
      "others before controller\nothers = name h*\ncontroller at most 0",
    )
  )
  tasks.cancel_when(
    () => commands.watch(wishes, "state", 2s),
    () => for _ in 0..10 {
      _ = tasks.sleep(2.1s)
      expect biases() == [0, 0, 0] and Kernel.set_bias.calls.size == 2
    },
  )

  said = Stdout.out.utf8_lossy()
  expect said.starts_with("UNMET ") and said.ends_with(shared) and said.count("\n") == 1
}

test "sharers that count as one name are raised together, and restored together" {
  spawn_three()
  expect apply(as_one) == """
    set    helper[102] from 0 to 178
    met    helper before media: scores 918 > 866; media has room to grow by 78.0 MiB

    """

  expect biases() == [178, 178, 0]
  expect commands.restore("state") and Kernel.is_as_it_started()
}
