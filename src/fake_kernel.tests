// A kernel for tests, with 1,000 MiB of memory, so that a point of bias is worth 1 MiB.
import sim
import ./badness { Bias, Memory }
import ./kernel { Kernel, Process, ProcessId, Survey }
import ./selectors { Identity, Selector, matching_groups }

// `start` is the last bias that the tool didn't write.
data Task { name: Text, mib: Int, start: Bias, bias: Bias, is_locked: Bool = false }

pub shared type FakeKernel { tasks: Map<Int, Task> = Map(), next_pid: Int = 100 }

pub fn FakeKernel.new() -> FakeKernel { FakeKernel {} }

// Returns the pid.
pub fn FakeKernel.spawn(edit self, name: Str, mib: Int, bias: Bias = 0) -> Int {
  @next_pid += 1
  @tasks[@next_pid] = Task { name, mib, start: bias, bias }
  @next_pid
}

pub fn FakeKernel.end(edit self, pid: Int) { _ = @tasks.swap_remove(pid) }

pub fn FakeKernel.resize(edit self, pid: Int, mib: Int) {
  if edit @tasks.get(pid) is some(task) { task.mib = mib }
}

// Sets a bias as the owner or the process itself would.
pub fn FakeKernel.set_by_hand(edit self, pid: Int, bias: Bias) {
  if edit @tasks.get(pid) is some(task) { (task.start, task.bias) = (bias, bias) }
}

// Makes writes fail, as they do for another user's process.
pub fn FakeKernel.lock(edit self, pid: Int) {
  if edit @tasks.get(pid) is some(task) { task.is_locked = true }
}

pub fn FakeKernel.bias(self, pid: Int) -> Bias? { @tasks.get(pid)?.bias }

pub fn FakeKernel.is_as_it_started(self) -> Bool {
  @tasks.all((_, task) => task.bias == task.start)
}

pub FakeKernel is Kernel {
  fn survey(self, selectors: [Selector], tracked: [ProcessId]) -> Kernel.survey {
    if sim.should_fail("survey") { return :failed("too many open files") }
    var processes = @tasks.map((pid, task) => Process {
      id: ProcessId { pid, started: 0 },
      name: task.name,
      matched: matching_groups(selectors, Identity { name: task.name }),
      size: task.mib * 1024,
      bias: task.bias,
      score: if task.bias == -1000 { 0 } else { (1000 + task.mib + task.bias) * 2 / 3 },
    })

    processes.retain(process => not process.matched.is_empty() or tracked.has(process.id))
    processes.sort_by(process => process.id.pid)
    :ok(Survey { boot: "today", memory: Memory { total: 1_024_000, step: 1024 }, processes })
  }

  fn set_bias(edit self, process: Process, bias: Bias) -> Kernel.set_bias {
    edit task = @tasks.get(process.id.pid) else return :stale
    if task.bias != process.bias { return :stale }
    if task.is_locked or sim.should_fail("set_bias") { return :refused("permission denied") }

    expect bias >= task.start and task.start != -1000
    task.bias = bias
    :done
  }
}
