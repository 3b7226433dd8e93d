// These test shared biases by what the commands do and print.
import clock
import io
import system { FakeDisk, FakeStdout }
import tasks
import ./commands
import ./fake_kernel { FakeKernel }
import ./harness { apply, check, restore }
import ./kernel { Kernel }
import ./rules

with Kernel = FakeKernel.new(),
  Fs, Disk, FileInfo, FileControl = FakeDisk.new(),
  Stdout, Console = FakeStdout.new(),
  Random = clock.FakeRandom.new()

// The controller is 101, its helper is 102 and media is 103.
pub fn spawn_three() {
  _ = Kernel.share(Kernel.spawn("controller", 200), "helper")
  _ = Kernel.spawn("media", 300)
}

pub fn biases() -> List<Int> { Kernel.running().values().map(task => Int(task.bias)) }

pub const shared_reason = "; helper[102] shares its bias with controller[101]\n"
const as_one = "helper before media\nhelper = name controller\nhelper = name helper"

test "sharers that count as one name are raised together, and restored together" {
  spawn_three()
  expect apply(as_one) == """
    set    helper[102] from 0 to 178
    met    helper before media: scores 918 > 866; media has room to grow by 78.0 MiB

    """

  expect biases() == [178, 178, 0]
  _ = restore()
  expect Kernel.is_as_it_started()
}

test "the rest are planned around the sharers, and later runs know of them" {
  spawn_three()
  _ = Kernel.spawn("indexer", 10)
  text = "indexer before helper before media"
  expect apply(text, is_well: false).starts_with("set    indexer[104] from 0 to 368\nmet ")
  expect biases() == [0, 0, 0, 368]

  writes = Kernel.set_bias.calls.size
  expect apply(text, is_well: false).ends_with(shared_reason)
    and Kernel.set_bias.calls.size == writes
  expect check(text, is_well: false).ends_with(shared_reason)
}

test "a process is raised again once it has its bias to itself, but not while that's in doubt" {
  spawn_three()
  _ = apply("helper before media", is_well: false)
  Kernel.hide(101)
  expect apply("helper before media", is_well: false).ends_with(shared_reason)
    and biases() == [0, 0, 0]

  Kernel.show_all()
  match each("ends", "execs", "restarts") {
    "ends" => Kernel.end(101)
    "execs" => Kernel.exec(102)
    else => {
      Kernel.restart()
      Kernel.hide(101)
      Kernel.exec(101)
    }
  }

  expect apply("helper before media").starts_with("set    helper[102] from 0 to 178\n")
}

test "of several forks that get the same bias, only those that share it are held" {
  _ = Kernel.spawn("media", 300)
  workers = [Kernel.spawn("worker", 200)] + List.filled_by(3, _ => Kernel.fork(102, "worker", 200))
  helpers = [Kernel.share(workers[1], "helper"), Kernel.share(workers[3], "helper")]
  expect apply("worker before media", is_well: false)
    .ends_with("; worker[103] shares its bias with helper[106]\n")
  expect biases() == [0, 178, 0, 178, 0, 0, 0]

  Kernel.end(helpers[0])
  expect apply("worker before media", is_well: false)
    .ends_with("; worker[105] shares its bias with helper[107]\n")
  expect Kernel.bias(103) == 178
}

test "a sharer that begins after the raise brings its parent back to its start" {
  _ = Kernel.spawn("controller", 300)
  indexer = Kernel.spawn("indexer", 200, 7)
  _ = apply("indexer before controller")
  _ = Kernel.share(indexer, "helper")
  expect apply("indexer before controller", is_well: false).contains("shares its bias with")
  expect biases() == [0, 7, 7]
}

test "so does one that begins between a round's survey and its write" {
  _ = Kernel.spawn("controller", 300)
  indexer = Kernel.spawn("indexer", 200)
  outdated = Kernel.survey(rules.parse("indexer before controller").selectors, [])
  _ = Kernel.share(indexer, "helper")
  Kernel.survey.answer_next(outdated)
  expect apply("indexer before controller", is_well: false).contains("shares its bias with")
  expect biases() == [0, 0, 0]
}

test "sharers that no longer count as one name come down, though each would get the same bias" {
  spawn_three()
  _ = apply(as_one)
  _ = apply("helper before media\ncontroller before media", is_well: false)
  expect biases() == [0, 0, 0]
}

test "with nothing running, the rules for a guarded controller are idle" {
  expect apply("others before zq-ctl\nothers = name zq-*\nzq-ctl at most 0\n")
    == "idle   others before zq-ctl: no process matches others\n"
  expect restore() == ""

  text = "controller before zq-db\ncontroller = command *zq-hass*\ncontroller at most 0\n"
  expect check(text) == """
    GROUP  PROCESS  SIZE  SCORE  START  BIAS  PLANNED

    idle   controller before zq-db: no process matches controller

    """
}

fn wait_for_the_raise() {
  while Kernel.bias(102) == 0 { _ = tasks.sleep(100us) }
}

test "if taking a write back is refused, the other process is lowered" {
  spawn_three()
  (said, _) = tasks.all(
    () => apply("helper before media", is_well: false),
    () => {
      wait_for_the_raise()
      Kernel.lock(102)
    },
  )
  expect said.contains("FAILED to set helper[102] from 178 to 0")
  expect biases() == [0, 0, 0]
}

test "a round ends, with the write taken back, though the sharing is never confirmed" {
  spawn_three()
  for _ in 0..2 { Kernel.read_bias.answer_next(:unseen) }
  _ = apply("helper before media", is_well: false)
  expect biases() == [0, 0, 0] and Kernel.set_bias.calls.size == 4
}

test "a write is taken back though the disk has filled up since it was made" {
  spawn_three()
  _ = tasks.all(
    () => {
      expect commands.apply(rules.parse("helper before media"), "state") fails io.Error {
        reason: :full,
        ..,
      }
    },
    () => {
      wait_for_the_raise()
      Fs.free_bytes = 0
    },
  )
  expect biases() == [0, 0, 0]
}

test "a fork is raised again, however often it's taken back along with a sharer" {
  controller = Kernel.spawn("controller", 200)
  indexer = Kernel.spawn("indexer", 10)
  _ = apply("indexer before controller")
  Kernel.resize(controller, 100)
  _ = Kernel.fork(indexer, "indexer", 10)
  _ = Kernel.share(Kernel.fork(indexer, "helper", 10), "indexer")
  _ = Kernel.share(indexer, "indexer")

  said = apply("indexer before controller", is_well: false)
  expect biases() == [0, 118, 118, 0, 0, 118]
  expect said.starts_with("""
    set    helper[104] from 243 to 0
    set    indexer[102] from 243 to 118
    set    indexer[103] from 243 to 118
    set    indexer[105] from 243 to 0
    set    indexer[106] from 243 to 118
    UNMET
    """)
}
