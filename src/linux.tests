import exec { FakeExec, FakeStreams, Script, Scripts }
import net
import sim
import system { FakeDisk }
import tasks
import ./keeper
import ./ledger
import ./rules { Rules }

fn stat_line(pid: Int, name: Str, parent: Int = 0, stack: Int? = none) -> Text {
  "{pid} ({name}) S {parent} {"0 ".repeat(17)}77 {"0 ".repeat(5)}{stack else pid} 0\n"
}

// For a process whose main thread has exited.
fn headless_stat_line(pid: Int, name: Str, threads: Int) -> Text {
  "{pid} ({name}) Z {"0 ".repeat(16)}{threads} 0 77 {"0 ".repeat(6)}0\n"
}

fn add_process(edit disk: FakeDisk, pid: Int, name: Str, rss: Int?) {
  sizes = if rss is some(kib) {
    "VmRSS: {kib} kB\nRssFile: 4 kB\nVmPTE: 1 kB\nVmSwap: 2 kB\n"
  } else {
    ""
  }

  disk.write_file("/proc/{pid}/stat", stat_line(pid, name))
  disk.write_file("/proc/{pid}/status", "Name:\t{name}\nUid:\t0\t{pid}\t0\t0\n{sizes}")
  disk.write_file("/proc/{pid}/task/{pid}/comm", name)
  disk.write_file("/proc/{pid}/cmdline", if rss is none { "" } else { "/bin/{name}\0--serve\0" })
  disk.write_file("/proc/{pid}/cgroup", "0::/system.slice/{name}.service\n")
  disk.write_file("/proc/{pid}/oom_score_adj", "-5\n")
  disk.write_file("/proc/{pid}/oom_score", "670\n")
}

fn machine() -> FakeDisk {
  var disk = FakeDisk.new()
  disk.write_file("/proc/meminfo", "MemTotal: 900000 kB\nSwapTotal: 100000 kB\n")
  disk.write_file("/proc/loadavg", "0.06 0.57 0.35 1/148 150\n")
  disk.write_file("/proc/sys/kernel/random/boot_id", "abc\n")
  add_process(edit disk, 20, "kworker", none)
  add_process(edit disk, 30, "hass", 500)
  add_process(edit disk, 40, "server", none)
  add_process(edit disk, 100, "indexer", 40)
  disk
}

with Fs, Disk, FileInfo, FileControl = machine(),
  Exec, Scripts = FakeExec.new(),
  Net = FakeStreams.new(),
  unix.Process = unix.FakeProcess.new(),
  Machine = unix.FakeMachine.new()

fn pids(kind: Kind, pattern: Str, tracked: [ProcessId] = []) -> List<Int> {
  survey_all([Selector { group: 0, kind, pattern }], tracked).processes.map(each => each.id.pid)
}

fn hass() -> Process {
  id = ProcessId { pid: 30, started: 77 }
  Process {
    id,
    user: 30,
    stack: 30,
    name: "hass",
    matched: [3],
    size: 503,
    mapped: 4,
    bias: -5,
    score: 670,
  }
}

test "a survey measures the machine and the processes that match" {
  sim.set_max_delay(0ms)
  unix.Process.time_asleep = 2.5s
  unix.Process.own_pid = 150
  unix.Process.own_user = 1000
  expect survey_all([Selector { group: 3, kind: :name, pattern: "hass" }], []) == Survey {
    boot: "abc",
    at: Instant { tick: 250, last_pid: 150 },
    user: 1000,
    memory: Memory { total: 1_000_000, step: 1000 },
    processes: [hass()],
  }

  expect pids(:name, "*") == [30, 100]
  expect pids(:command, "*/indexer --serve") == [100] and pids(:unit, "hass.service") == [30]
}

test "a tracked process is measured though it doesn't match, unless its pid has been reused" {
  expect pids(:name, "x", [hass().id, ProcessId { pid: 100, started: 5 }]) == [30]
}

test "the descendants of a tracked process are measured too, whatever their pids" {
  Fs.write_file("/proc/20/status", read("/proc/100/status"))
  for (pid, parent) in [(20, 100), (100, 30)] {
    Fs.write_file("/proc/{pid}/stat", stat_line(pid, "helper", parent))
  }

  expect survey_all([], [hass().id]).processes.map(each => each.parent) == [100, 0, 30]
  expect pids(:name, "x", [ProcessId { pid: 100, started: 77 }]) == [20, 100]
  expect pids(:name, "hass", [ProcessId { pid: 30, started: 5 }]) == [30]
}

test "a process with the same stack as a measured one is measured too" {
  Fs.write_file("/proc/100/stat", stat_line(100, "indexer", stack: 30))
  expect pids(:name, each("hass", "indexer")) == [30, 100] and pids(:name, "x") == []

  Fs.write_file("/proc/40/stat", headless_stat_line(40, "server", 2))
  Fs.write_file("/proc/40/task/30/comm", "worker")
  expect pids(:name, "indexer") == [30, 40, 100]
}

test "a tracked process has ended if its pid is free or reused, or if it's a zombie" {
  ids = [(30, 77), (31, 77), (100, 5), (40, 77), (0, 77)].map(((pid, started)) => ProcessId {
    pid,
    started,
  })

  for (threads, ended) in [(1, "31 100 40 0"), (2, "31 100 0")] {
    Fs.write_file("/proc/40/stat", headless_stat_line(40, "server", threads))
    expect survey_all([], ids).ended.map(id => "{id.pid}").join(" ") == ended
  }
}

test "a process whose main thread has exited is measured by another" {
  Fs.write_file("/proc/40/task/30/comm", "worker")
  expect pids(:name, "server") == [40]
}

test "a process that ends during a survey is left out, but a file that makes no sense fails it" {
  _ = Fs.files.swap_remove("/proc/30/{each("stat", "status", "oom_score", "oom_score_adj")}")
  expect pids(:name, "*") == [100]

  Fs.write_file("/proc/100/oom_score_adj", "1001")
  expect pids(:name, "*") fails io.Error { path: "/proc/100/oom_score_adj", .. }
}

test "a process that's there but can't be read fails the survey, or its start would be dropped" {
  Fs.read.answer_next(:failed(:other))
  expect pids(:name, "*") fails io.Error { reason: :other, .. }
}

test "a running process that a round can't measure keeps its start" with Kernel = Linux {} {
  var saved = ledger.Ledger("abc")
  saved.record(hass(), -50, -5)
  saved.save(".")
  unix.Process.live_pids = [30]
  match each("denied", "invisible", "between threads") {
    "denied" => Fs.denied = ["/proc/30/stat"]
    "invisible" => io.remove_tree("/proc/30")
    else => Fs.write_file("/proc/30/status", "Name:\thass\n")
  }

  expect keeper.enforce(Rules.empty(), ".").snapshot.survey.processes.is_empty()
  expect ledger.load(".").start_of(hass().id, -5) == -50
}

test "a long name is recovered, though no selector is for a command" {
  Fs.write_file("/proc/30/stat", stat_line(30, "tracker-miner-f"))
  Fs.write_file("/proc/30/cmdline", "/opt/tracker-miner-fs-3\0")
  expect pids(:name, "tracker-miner-fs-3") == [30]
}

test "a command pattern doesn't match the tool itself" {
  unix.Process.own_pid = 100
  expect pids(:command, "*--serve") == [30]
  expect pids(:command, "*") == [30]
}

test "whatever the command pattern, the tool is left out and nothing else is" {
  pieces = ["", "*", "?", "indexer", "--serve"]
  for a in pieces {
    for b in pieces {
      for c in pieces {
        unix.Process.own_pid = 1
        others = pids(:command, "{a}{b}{c}").filter(pid => pid != 100)
        unix.Process.own_pid = 100
        expect pids(:command, "{a}{b}{c}") == others
      }
    }
  }

  expect pids(:name, "indexer") == [100] and pids(:unit, "indexer.service") == [100]
}

test "another oomorder is known by its name, or by its program's file" {
  unix.Process.own_pid = 100
  Machine.processes[100] = unix.ProcessInfo { name: "guard-2", parent: 1, memory: none }
  (name, program, is_oomorder) = each(
    ("oomorder", "", true),
    ("indexer", "", true),
    ("guard-2", "", true),
    ("link", "oomorder", true),
    ("link", "guard-2", true),
    ("sudo", "sudo", false),
    ("oomorder-ui", "", false),
  )
  Fs.write_file("/proc/30/stat", stat_line(30, name))
  if program != "" {
    Machine.processes[30] = unix.ProcessInfo { name: program, parent: 1, memory: none }
  }

  expect pids(:command, "*").is_empty() == is_oomorder
  named = survey_all([Selector { group: 0, kind: :name, pattern: name }], []).processes
  expect named[0].is_oomorder == is_oomorder
}

test "a step of bias follows the machine's page size" {
  Machine.memory_info.page = 16 << 10
  expect survey_all([], []).memory.step == 992
}

test "a bias is set by choom, whose complaint is passed on" {
  Exec.register_once("choom", Script {})
  expect Linux {}.set_bias(hass(), -2) is :done(_)
  expect Exec.calls[0].join(" ") == "choom -p 30 --adjust=-2"

  Exec.register_once("choom", Script { code: 1, steps: [:stderr("choom: denied\n")] })
  expect Linux {}.set_bias(hass(), 9) is :refused("choom: denied")
}

test "a write that was made stays made, though its instant can't be read" {
  Exec.register("choom", Script {})
  expect Linux {}.set_bias(hass(), -2) is :done(some(Instant { last_pid: 150, .. }))
  io.remove("/proc/loadavg")
  expect Linux {}.set_bias(hass(), -2) is :done(none)
}

test "nothing is written to a process that isn't as it was measured" {
  stale = each(
    Process { ..hass(), bias: 0 },
    Process { ..hass(), id: ProcessId { pid: 30, started: 76 } },
    Process { ..hass(), id: ProcessId { pid: 31, started: 77 } },
  )
  expect Linux {}.set_bias(stale, 9) is :stale
  expect Exec.calls.is_empty()
}

test "a process that ends while choom starts hasn't refused anything" {
  Exec.register("choom", Script { code: 1, steps: [:sleep(2s), :stderr("No such process")] })
  (outcome, _) = tasks.all(
    () => Linux {}.set_bias(hass(), 9),
    () => {
      _ = tasks.sleep(1s)
      io.remove("/proc/30/stat")
    },
  )
  expect outcome is :stale
}

test "one process's bias is read, unless its pid is free or reused" {
  expect Linux {}.read_bias(hass().id) is :ok(-5)
  expect Linux {}.read_bias(ProcessId { pid: each(30, 31), started: 76 }) is :unseen
}

test "a missing choom is named" {
  Exec.only_scripts = true
  expect Linux {}.set_bias(hass(), 9) is :refused(`can't run "choom": no such file or folder`)
}

test "a choom that fails silently, or hangs, has refused" {
  Exec.register_once("choom", Script { code: 3 })
  expect Linux {}.set_bias(hass(), 9) is :refused("choom ended with code 3")

  Exec.register_once("choom", Script { steps: [:sleep(1h)] })
  began = Clock.monotonic()
  expect Linux {}.set_bias(hass(), 9) is :refused(_)
  expect Clock.monotonic() - began < 15s
}

test "a bias that can't be read back first is a refusal, and isn't written" {
  Fs.write_file("/proc/30/oom_score_adj", "?")
  expect Linux {}.set_bias(hass(), 9) is :refused(_)
  expect Exec.calls.is_empty()
}
