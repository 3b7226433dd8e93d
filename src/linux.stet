// The real kernel, by way of /proc. Stet's file calls only read there, so a bias is written by
// util-linux's choom.
import exec
import io
import unix { Machine }
import ./badness { Bias, Kib, Memory }
import ./kernel { Instant, Kernel, Process, ProcessId, Survey }
import ./procfs
import ./selectors { Identity, Kind, Selector, groups_of, matching, max_name_bytes }

const nanoseconds_per_tick = 10_000_000

pub data Linux {}

pub Linux is Kernel {
  fn survey(self, selectors: [Selector], tracked: [ProcessId]) -> Kernel.survey {
    found = survey_all(selectors, tracked) catch e { return :failed(e.unquoted()) }
    :ok(found)
  }

  fn set_bias(self, process: Process, bias: Bias) -> Kernel.set_bias {
    is_written = write_bias(process, bias) catch e {
      return match e {
        io.Error(failure) if is_out_of_sight(process.id.pid, failure) => :stale
        io.Error(failure) => :refused(failure.unquoted())
        exec.RunError(failure) => :refused("can't run {failure}")
        Complaint(complaint) => :refused(complaint.text)
      }
    }

    if not is_written { return :stale }

    // The write was made either way, and the next survey gives a later instant in its place.
    now = read_instant() catch _ { return :done(none) }
    :done(now)
  }

  fn read_bias(self, id: ProcessId) -> Kernel.read_bias {
    bias = bias_of(id) catch _ { none }
    :ok(bias else return :unseen)
  }
}

// What choom said when it failed.
data Complaint { text: Text }

// Returns false if the process isn't as it was measured.
fn write_bias(process: Process, bias: Bias) -> Bool {
  if not is_as_measured(process) { return false }
  run = exec.run("choom -p {process.id.pid} --adjust={bias}", timeout: 10s)
  if run.status is :exited(0) { return true }

  // The process may have ended while choom was starting.
  if not is_as_measured(process) { return false }
  said = run.error.trim().utf8_lossy()
  fail Complaint { text: if said.is_empty() { "choom ended with code {run.code()}" } else { said } }
}

// Names and arguments may have any bytes in them.
fn read(path: Path) -> Text { io.read(path).utf8_lossy() }

fn read_as<T: Owned>(path: Path, parse: fn(Str) -> T?) -> T {
  parse(read(path).trim()) else fail io.error(path, :unsupported)
}

fn read_stat(pid: Int) -> procfs.Stat { read_as("/proc/{pid}/stat", procfs.parse_stat) }

fn read_oom_score_adj(pid: Int) -> Bias {
  read_as<Bias>("/proc/{pid}/oom_score_adj", text => Bias.of(try text.to_int()))
}

// This is the clock by which /proc gives start times.
fn read_instant() -> Instant {
  tick = unix.Process.read_clock(:since_boot) / nanoseconds_per_tick
  Instant { tick, last_pid: read_as("/proc/loadavg", procfs.parse_last_pid) }
}

// The bias that this process has now, or none if another process has its pid.
fn bias_of(id: ProcessId) -> Bias? {
  if read_stat(id.pid).started == id.started { read_oom_score_adj(id.pid) } else { none }
}

fn is_as_measured(process: Process) -> Bool { bias_of(process.id) == process.bias }

// Whether a read failed because the process has ended, or is hidden from this user.
fn is_out_of_sight(pid: Int, failure: io.Error) -> Bool {
  failure.reason is :missing | :denied or not (io.exists("/proc/{pid}") catch _ { true })
}

// A thread that shows its process's memory and command line.
data LiveThread { id: Int, footprint: procfs.Footprint, user: Int }

fn LiveThread.of(id: Int, status: Str) -> LiveThread? {
  LiveThread {
    id,
    footprint: try procfs.parse_footprint(status),
    user: try procfs.parse_user(status),
  }
}

// A process lives on after its main thread has exited, and only the other threads then show a size.
fn find_live_thread(pid: Int) -> LiveThread? {
  if LiveThread.of(pid, read("/proc/{pid}/status")) is some(thread) { return thread }

  for name in io.list_names("/proc/{pid}/task") {
    id = name.to_int() else continue
    if id == pid { continue }
    status = read("/proc/{id}/status") catch e {
      if is_out_of_sight(id, e) { continue }
      fail e
    }

    if LiveThread.of(id, status) is some(thread) { return thread }
  }

  none
}

// A process's name, and that of its program's file if Linux shows it.
fn program_names(thread: Int, name: Str) -> List<Text> {
  match take Machine.process(thread) {
    :ok(info) => [name, info.name]
    :failed(_) => [name]
  }
}

fn has_ended(id: ProcessId) -> Bool {
  stat = read_stat(id.pid) catch e {
    if not is_out_of_sight(id.pid, e) { fail e }

    // With the mount option hidepid, /proc may not show a running process at all.
    return id.pid <= 0 or not unix.Process.is_alive(id.pid)
  }

  stat.started != id.started or stat.is_zombie
}

fn read_memory() -> Memory {
  page = match Machine.memory() {
    :ok(memory) => memory.page
    :failed(reason) => fail io.error("/proc/meminfo", reason)
  }

  read_as("/proc/meminfo", text => {
    Memory.of(try procfs.parse_total_memory(text), try Kib.of(page / 1024))
  })
}

fn read_stat_with_stack(pid: Int) -> procfs.Stat {
  stat = read_stat(pid)
  if stat.has_main_thread { return stat }
  thread = find_live_thread(pid) else return stat
  procfs.Stat { ..stat, stack: read_stat(thread.id).stack }
}

// The result is in order of pid.
fn read_stats() -> Map<Int, procfs.Stat> {
  var stats = Map<Int, procfs.Stat>()
  for pid in io.list_names("/proc").filter_map(name => name.to_int()).sorted() {
    stat = read_stat_with_stack(pid) catch e {
      if is_out_of_sight(pid, e) { continue }
      fail e
    }

    stats[pid] = stat
  }

  stats
}

// What one survey goes by. `stats` has every process that's in sight, in order of pid.
type Surveyor { selectors: [Selector], stats: Map<Int, procfs.Stat>, oomorder_names: List<Text> }

fn Surveyor.new(selectors: [Selector]) -> Surveyor {
  stats = read_stats()
  pid = unix.Process.pid()
  own_names = if stats.get(pid) is some(own) { program_names(pid, own.name) } else { [] }
  Surveyor { selectors, stats, oomorder_names: own_names + ["oomorder"] }
}

// Reads only what a selector needs, since reading a command line can pull it in from swap.
fn Surveyor.identify(self, thread: Int, name: Str) -> Identity {
  var identity = Identity { name }
  needs_arguments = name.size >= max_name_bytes or @selectors.any(each => each.kind is :command)
  if needs_arguments {
    identity.arguments = procfs.parse_arguments(read("/proc/{thread}/cmdline"))
  }

  if @selectors.any(each => each.kind is :unit) {
    identity.units = procfs.parse_units(read("/proc/{thread}/cgroup"))
  }

  identity
}

fn Surveyor.is_oomorder(self, thread: Int, name: Str) -> Bool {
  program_names(thread, name).any(each => @oomorder_names.has(each))
}

// Returns none if the process holds no memory, or if it matches nothing and isn't wanted anyway.
fn Surveyor.measure(self, pid: Int, is_wanted: Bool) -> Process? {
  stat = @stats[pid]
  thread = try find_live_thread(pid)
  var matches = matching(@selectors, @identify(thread.id, stat.name))

  // Most processes are of no interest, and aren't worth the reads that it takes to tell.
  is_oomorder = (is_wanted or not matches.is_empty()) and @is_oomorder(thread.id, stat.name)

  // Its command line names the rules file, which a pattern such as *indexer* might match.
  if is_oomorder { matches.retain(each => each.kind is not :command) }
  if matches.is_empty() and not is_wanted { return none }

  Process {
    id: ProcessId { pid, started: stat.started },
    parent: stat.parent,
    user: thread.user,
    stack: stat.stack,
    name: stat.name,
    is_oomorder,
    matched: groups_of(matches),
    size: thread.footprint.size,
    mapped: thread.footprint.mapped,
    bias: read_oom_score_adj(pid),
    score: read_as("/proc/{pid}/oom_score", text => text.to_int()),
  }
}

// Measures those of `pids` that match a selector or are `wanted`, and are still in sight.
fn Surveyor.measure_each(self, pids: [Int], wanted: Set<Int>) -> List<Process> {
  var processes = List<Process>()
  for pid in pids {
    found = @measure(pid, wanted.has(pid)) catch e {
      if is_out_of_sight(pid, e) { continue }
      fail e
    }

    if found is some(process) { processes.push(process) }
  }

  processes
}

// The pids of the tracked processes, and of all that descend from them.
fn Surveyor.with_descendants(self, tracked: [ProcessId]) -> Set<Int> {
  running = tracked.filter(id => @stats.get(id.pid)?.started == id.started)
  var pids = Set.of(running.map(id => id.pid))
  loop {
    count = pids.size
    for pid, stat in @stats {
      if pids.has(stat.parent) { pids.add(pid) }
    }

    if pids.size == count { return pids }
  }
}

// The pids of the other processes that a write to one of these may reach, as they have its stack.
fn Surveyor.possible_sharers(self, processes: [Process]) -> List<Int> {
  stacks = Set.of(processes.map(process => process.stack))
  pids = Set.of(processes.map(process => process.id.pid))
  @stats.keys().filter(pid => not pids.has(pid) and stacks.has(@stats[pid].stack))
}

fn survey_all(selectors: [Selector], tracked: [ProcessId]) -> Survey {
  surveyor = Surveyor(selectors)
  at = read_instant()
  var processes = surveyor.measure_each(surveyor.stats.keys(), surveyor.with_descendants(tracked))
  sharers = surveyor.possible_sharers(processes)
  processes.extend(surveyor.measure_each(sharers, Set.of(sharers)))
  processes.sort_by_int(process => process.id.pid)

  measured = Set.of(processes.map(process => process.id))
  Survey {
    boot: read("/proc/sys/kernel/random/boot_id").trim(),
    at,
    user: unix.Process.user(),
    memory: read_memory(),
    processes,
    ended: tracked.filter(id => not measured.has(id) and has_ended(id)),
  }
}
