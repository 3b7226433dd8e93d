// A kernel for tests, with 1,000 MiB of memory, so that a point of bias is worth 1 MiB.
import sim
import ./badness { Bias, Memory }
import ./kernel { Instant, Kernel, Process, ProcessId, Survey }
import ./selectors { Identity, Selector, groups_of, matching }

// `start` is the last bias that the tool didn't write, and `started` is the time since the boot.
// `mapped` is how many of its MiB are pages of files. A busy task's helpers have `helper_mib` each.
// Tasks with the same `space` share their address space, and so their size and their bias.
// Forks only have the same `stack`.
pub data Task {
  name: Text,
  started: Int,
  space: Int,
  stack: Int,
  mib: Int,
  start: Bias,
  bias: Bias,
  mapped: Int = 0,
  parent: Int = 0,
  user: Int = 0,
  is_init: Bool = false,
  is_oomorder: Bool = false,
  is_locked: Bool = false,
  is_hidden: Bool = false,
  helper_mib: Int? = none,
}

pub fn Task.is_exempt(self) -> Bool { @bias == -1000 or @is_init }

pub fn Task.score(self) -> Int {
  if @is_exempt() { 0 } else { (1000 + @mib + @bias) * 2 / 3 }
}

pub shared type FakeKernel {
  tasks: Map<Int, Task> = Map(),
  boots: Int = 0,
  spawned: Int = 0,
  own_user: Int = 0,
}

pub fn FakeKernel.new() -> FakeKernel { FakeKernel {} }

// Returns the pid. If one is given, the new process replaces any that has it.
pub fn FakeKernel.spawn(edit self, name: Str, mib: Int, bias: Bias = 0, pid: Int? = none) -> Int {
  @spawned += 1
  chosen = pid else (100 + @spawned)
  @tasks[chosen] = Task {
    name,
    started: @spawned,
    space: @spawned,
    stack: @spawned,
    mib,
    start: bias,
    bias,
  }

  chosen
}

// Starts the machine's init, which is exempt whatever its bias.
pub fn FakeKernel.spawn_init(edit self, mib: Int) {
  pid = @spawn("init", mib, pid: 1)
  @tasks[pid].is_init = true
}

// Starts a process that a survey takes for a running oomorder.
pub fn FakeKernel.spawn_oomorder(edit self, name: Str, mib: Int, bias: Bias = 0) -> Int {
  pid = @spawn(name, mib, bias)
  @tasks[pid].is_oomorder = true
  pid
}

// Starts a child, which gets its parent's bias. Any raise in that is still the tool's doing.
pub fn FakeKernel.fork(edit self, parent: Int, name: Str, mib: Int) -> Int {
  Task { start, bias, stack, .. } = @tasks[parent]
  child = @spawn(name, mib, bias)
  @tasks[child].start = start
  @tasks[child].parent = parent
  @tasks[child].stack = stack
  child
}

// Starts a child in its parent's address space.
pub fn FakeKernel.share(edit self, parent: Int, name: Str) -> Int {
  child = @fork(parent, name, 0)
  Task { space, mib, mapped, .. } = @tasks[parent]
  @tasks[child] = Task { ..@tasks[child], space, mib, mapped }
  child
}

// Gives a process an address space of its own, as running a new program does.
pub fn FakeKernel.exec(edit self, pid: Int) {
  @spawned += 1
  @tasks[pid].space = @spawned
  @tasks[pid].stack = @spawned
}

fn FakeKernel.edit_space(edit self, pid: Int, change: fn(edit Task)) {
  space = @tasks.get(pid)?.space
  for _, edit task in @tasks {
    if task.space == space { change(edit task) }
  }
}

// The same processes come back with the same pids and start times, and start from these biases.
pub fn FakeKernel.restart(edit self) {
  @boots += 1
  for _, edit task in @tasks { task.start = task.bias }
}

pub fn FakeKernel.boot(self) -> Text { "boot {@boots}" }

pub fn FakeKernel.running(self) -> Map<Int, Task> { @tasks }

pub fn FakeKernel.end(edit self, pid: Int) {
  _ = @tasks.swap_remove(pid)
  for _, edit task in @tasks {
    if task.parent == pid { task.parent = 1 }
  }
}

pub fn FakeKernel.resize(edit self, pid: Int, mib: Int) {
  @edit_space(pid, (edit task) => { task.mib = mib + task.mapped })
}

// Sets how much a process has in mapped files, on top of its own memory.
pub fn FakeKernel.map_files(edit self, pid: Int, mib: Int) {
  @edit_space(pid, (edit task) => {
    (task.mib, task.mapped) = (task.mib - task.mapped + mib, mib)
  })
}

// Sets a bias as the owner or the process itself would.
pub fn FakeKernel.set_by_hand(edit self, pid: Int, bias: Bias) {
  @edit_space(pid, (edit task) => { (task.start, task.bias) = (bias, bias) })
}

pub fn FakeKernel.set_user(edit self, pid: Int, user: Int) {
  if edit @tasks.get(pid) is some(task) { task.user = user }
}

pub fn FakeKernel.run_as(edit self, user: Int) { @own_user = user }

// Makes writes fail, as they do for another user's process.
pub fn FakeKernel.lock(edit self, pid: Int) {
  if edit @tasks.get(pid) is some(task) { task.is_locked = true }
}

pub fn FakeKernel.unlock_all(edit self) {
  for _, edit task in @tasks { task.is_locked = false }
}

// Has a process start a helper just before each write to any process.
pub fn FakeKernel.keep_busy(edit self, pid: Int, helper_mib: Int = 1) {
  if edit @tasks.get(pid) is some(task) { task.helper_mib = helper_mib }
}

// Keeps a running process out of the surveys, as /proc may.
pub fn FakeKernel.hide(edit self, pid: Int) {
  if edit @tasks.get(pid) is some(task) { task.is_hidden = true }
}

pub fn FakeKernel.show_all(edit self) {
  for _, edit task in @tasks { task.is_hidden = false }
}

pub fn FakeKernel.bias(self, pid: Int) -> Bias? { @tasks.get(pid)?.bias }

pub fn FakeKernel.is_as_it_started(self) -> Bool {
  @tasks.all((_, task) => task.bias == task.start)
}

// Each process begins in a tick of its own.
fn FakeKernel.now(self) -> Instant { Instant { tick: @spawned, last_pid: Int.max_value() } }

fn FakeKernel.is_followed(self, pid: Int, tracked: [ProcessId]) -> Bool {
  task = @tasks.get(pid) else return false
  tracked.has(ProcessId { pid, started: task.started }) or @is_followed(task.parent, tracked)
}

pub FakeKernel is Kernel {
  fn survey(self, selectors: [Selector], tracked: [ProcessId]) -> Kernel.survey {
    if sim.should_fail("survey") { return :failed("too many open files") }
    var processes = @tasks.map((pid, task) => Process {
      id: ProcessId { pid, started: task.started },
      parent: task.parent,
      user: task.user,
      stack: u64(task.stack),
      name: task.name,
      is_oomorder: task.is_oomorder,
      matched: groups_of(matching(selectors, Identity { name: task.name })),
      size: task.mib * 1024,
      mapped: task.mapped * 1024,
      bias: task.bias,
      score: task.score(),
    })

    processes.retain(process => not @tasks[process.id.pid].is_hidden)
    stacks = processes
      .filter(process => not process.matched.is_empty() or @is_followed(process.id.pid, tracked))
      .map(process => process.stack)
    processes.retain(process => stacks.has(process.stack))
    processes.sort_by(process => process.id.pid)
    ended = tracked.filter(id => @tasks.get(id.pid)?.started != id.started)
    :ok(Survey {
      boot: @boot(),
      at: @now(),
      user: @own_user,
      memory: Memory { total: 1_024_000, step: 1024 },
      processes,
      ended,
    })
  }

  fn set_bias(edit self, process: Process, bias: Bias) -> Kernel.set_bias {
    for pid in @tasks.keys() {
      if @tasks[pid].helper_mib is some(mib) {
        helper = @fork(pid, "helper", mib)
        @tasks[helper].is_locked = @tasks[pid].is_locked
      }
    }

    task = @tasks.get(process.id.pid) else return :stale
    if task.started != process.id.started or task.bias != process.bias { return :stale }
    if sim.should_fail("stale") { return :stale }
    if task.is_locked or sim.should_fail("set_bias") { return :refused("permission denied") }

    expect bias >= task.start and task.start != -1000
    @edit_space(process.id.pid, (edit each) => { each.bias = bias })
    :done(@now())
  }

  fn read_bias(self, id: ProcessId) -> Kernel.read_bias {
    if sim.should_fail("read_bias") { return :unseen }
    task = @tasks.get(id.pid) else return :unseen
    if task.started != id.started or task.is_hidden { :unseen } else { :ok(task.bias) }
  }
}
