// These test `others` by what the commands do and print.
import clock
import system { FakeDisk, FakeStdout }
import ./fake_kernel { FakeKernel }
import ./harness { apply, check, restore }
import ./kernel { Kernel }

with Kernel = FakeKernel.new(),
  Fs, Disk, FileInfo, FileControl = FakeDisk.new(),
  Stdout, Console = FakeStdout.new(),
  Random = clock.FakeRandom.new()

const guarded = "others before controller"
pub const nobody_counts = "idle   others before controller: no process matches others\n"

pub fn protected_note(label: Str, mib: Int) -> Text {
  "note   {label} holds {mib}.0 MiB, but is protected and isn't one of the others\n"
}

test "the large processes that have no name are raised, each as if it had one" {
  for (name, mib) in [("controller", 900), ("backup", 700), ("dashboard", 400), ("shell", 5)] {
    _ = Kernel.spawn("zq-{name}", mib)
  }

  _ = apply("zq-backup before zq-controller\nzq-dashboard before zq-controller")
  if_named = Kernel.running()
  _ = restore()

  text = "others before zq-controller\nothers = name zq-*"
  expect apply(text) == """
    set    zq-dashboard[103] from 0 to 603
    set    zq-backup[102] from 0 to 303
    met    others before zq-controller: scores 1335 > 1266; zq-controller has room to grow by 103.0 MiB

    """

  expect Kernel.running() == if_named
  expect check(text).starts_with("""
    GROUP          PROCESS                  SIZE  SCORE  START  BIAS  PLANNED
    others         zq-backup[102]      700.0 MiB   1335      0   303      303
    others         zq-dashboard[103]   400.0 MiB   1335      0   603      603
    zq-controller  zq-controller[101]  900.0 MiB   1266      0     0        0

    met
    """)
}

test "others can stand in the middle of a chain, which goes on around it when nobody counts" {
  indexer = Kernel.spawn("zq-indexer", 10)
  backup = Kernel.spawn("zq-backup", 400)
  controller = Kernel.spawn("zq-controller", 900)
  text = "zq-indexer before others before zq-controller\nothers = name zq-*"
  expect apply(text).count("met    ") == 2
  running = Kernel.running()
  expect running[indexer].score() > running[backup].score() > running[controller].score()

  Kernel.end(backup)
  expect apply(text) == """
    set    zq-indexer[101] from 1000 to 993
    idle   zq-indexer before others: no process matches others
    idle   others before zq-controller: no process matches others
    met    zq-indexer before zq-controller (implied): scores 1335 > 1266; zq-controller has room to grow by 103.0 MiB

    """

  _ = restore()
  expect Kernel.is_as_it_started()
}

test "others can go last, and has a growth of its own" {
  _ = Kernel.spawn("indexer", 10)
  _ = Kernel.spawn("backup", 100)
  expect apply("indexer before others\nothers grows 200M") == """
    set    indexer[101] from 0 to 293
    met    indexer before others: scores 868 > 733; others has room to grow by 203.0 MiB

    """
}

test "a process has to hold more than 50M, even if it's called others" {
  _ = Kernel.spawn("controller", 100)
  job = Kernel.spawn(each("job", "others", ""), 50)
  expect apply(guarded) == nobody_counts
  Kernel.resize(job, 51)
  expect apply(guarded).contains("met    ") and Kernel.bias(job) == 77
}

test "a raised process counts down to half the floor, and then has to pass the floor again" {
  _ = Kernel.spawn("zq-controller", 900)
  job = Kernel.spawn("zq-job", 1)
  for at, mib in each([80, 120, 80, 30, 80], [100, 101, 51, 50, 100]) {
    Kernel.resize(job, mib)
    said = apply("others before zq-controller\nothers over 100M\nothers = name zq-*")
    if at is 1 | 2 {
      expect said.contains("met    ") and Kernel.bias(job) != 0
    } else {
      expect said.ends_with(": no process matches others\n") and Kernel.bias(job) == 0
    }
  }
}

test "a bias that the owner set doesn't keep a process in below the floor" {
  _ = Kernel.spawn("controller", 100)
  job = Kernel.spawn("job", 60)
  _ = apply(guarded)
  Kernel.resize(job, 40)
  Kernel.set_by_hand(job, 10)
  expect apply(guarded) == nobody_counts and Kernel.bias(job) == 10
}

test "with nothing running, each preference is idle for its first missing name" {
  expect apply("""
    zq-indexer before others before zq-controller
    others = name zq-*
    others over 0M
    others grows 50%
    """)
    == """
      idle   zq-indexer before others: no process matches zq-indexer
      idle   others before zq-controller: no process matches others

      """

  expect check("others over 1024G\nothers before zq-controller") == """
    GROUP  PROCESS  SIZE  SCORE  START  BIAS  PLANNED

    idle   others before zq-controller: no process matches others

    """
}

test "a process that matches another name is never one of the others, and gets no note" {
  _ = Kernel.spawn("controller", 100)
  narrowing = each("", "others = name contr*", "others = command *")
  definition = each("", "controller = name *troller")
  lines = each([narrowing, definition], [definition, narrowing])
  expect apply("others before controller\n{lines.join("\n")}") == nobody_counts
  expect apply("controller before others\n{lines.join("\n")}")
    == "idle   controller before others: no process matches others\n"
}

test "definitions narrow the others to the processes that match one of them" {
  _ = Kernel.spawn("controller", 100)
  jobs = ["backup", "browser", "database"].map(name => Kernel.spawn(name, 60))
  _ = apply("others before controller\nothers = name b*\nothers = name *up")
  expect jobs.map(pid => Kernel.bias(pid) else -1) == [68, 68, 0]
}

test "a protected process isn't one of the others, though it can be named" {
  _ = Kernel.spawn("controller", 100)
  daemon = Kernel.spawn("daemon", 60, -1)
  _ = apply("daemon before controller")
  expect Kernel.bias(daemon) == 68

  // They go by where they started, and not by the bias that they have now.
  heir = Kernel.fork(daemon, "helper", 60)
  expect apply(guarded).contains(nobody_counts)
  expect Kernel.bias(daemon) == -1 and Kernel.bias(heir) == -1
}

test "the machine's init doesn't leave the preference unmet" {
  _ = Kernel.spawn("controller", 100)
  Kernel.spawn_init(60)
  expect apply(guarded) == nobody_counts + protected_note("init[1]", 60)
}

test "the tool isn't one of the others, and only root's others run as any user" {
  _ = Kernel.spawn("controller", 100)
  tool = Kernel.spawn_oomorder("tool", 60)
  pids = [tool] + ["mine", "theirs", "roots"].map(name => Kernel.spawn(name, 60))
  for at, user in [1000, 1000, 1001, 0] { Kernel.set_user(pids[at], user) }
  (user, biases) = each((1000, [0, 68, 0, 0]), (0, [0, 68, 68, 68]))
  Kernel.run_as(user)
  _ = apply(guarded)
  expect pids.map(pid => Kernel.bias(pid) else -1) == biases
}

test "an indexer's large helper stays disposable, and its small one goes back to its start" {
  _ = Kernel.spawn("controller", 100)
  indexer = Kernel.spawn("indexer", 10)
  _ = apply("indexer before others before controller")
  (large, small) = (Kernel.fork(indexer, "pdftotext", 60), Kernel.fork(indexer, "sh", 1))
  _ = apply("indexer before others before controller")
  expect Kernel.bias(large) == 68 and Kernel.bias(small) == 0
}

test "the child that a protected process starts as it's raised isn't reported as one of the others" {
  _ = Kernel.spawn("controller", 100)
  _ = Kernel.spawn("media", 10)
  Kernel.keep_busy(Kernel.spawn("indexer", 10, -1), 60)
  said = apply("indexer before media before controller\nothers before controller")
  expect said.contains(nobody_counts)
}

test "the largest protected process is noted last, and the lowest pid wins a tie" {
  _ = Kernel.spawn("controller", 100)
  _ = Kernel.spawn("controller-ui", 200)
  _ = Kernel.spawn("journald", 60, -250)
  _ = Kernel.spawn("dockerd", 410, each(-1000, -500, -1))
  _ = Kernel.spawn("containerd", 410, -999)
  text =
    "jobs before controller\nothers before controller\njobs = name *-ui\ncontroller = name contr*"
  notes = "note   controller-ui[102] counts as jobs, but also matches controller\n"
    + protected_note("dockerd[104]", 410)
  expect apply(text).ends_with(nobody_counts + notes)
    and check(text).ends_with(nobody_counts + notes)
}

test "a protected process isn't noted if anything else keeps it out" {
  _ = Kernel.spawn("controller", 100, -500)
  _ = Kernel.spawn("d-small", 50, -500)
  _ = Kernel.spawn("unlisted", 60, -500)
  _ = Kernel.spawn("d-roots", 60, -500)
  tool = Kernel.spawn_oomorder("d-tool", 60, -500)
  for pid in [101, 102, 103, tool] { Kernel.set_user(pid, 1000) }
  Kernel.run_as(1000)
  expect apply("others before controller\nothers = name d-*\nothers = name c*") == nobody_counts
}
