// What the rest of the program knows of the kernel.
import json { Json }
import ./badness { Bias, Kib, Memory, exempt_bias }
import ./selectors { Selector }

// A pid can be reused, but not with the same start time, until the machine restarts.
pub data ProcessId is Json { pid: Int, started: Int }

// A point in the order in which processes begin. Their start times only count hundredths of a
// second, so within one of those it goes by the last pid that had been given out.
pub data Instant is Json { tick: Int, last_pid: Int }

pub fn ProcessId.began_after(self, instant: Instant) -> Bool {
  (@started, @pid) > (instant.tick, instant.last_pid)
}

pub data Process {
  id: ProcessId,
  parent: Int = 0,  // Its parent's pid. An orphan has that of whichever process adopted it.
  user: Int = 0,    // The effective one.
  stack: u64 = 0,   // Where its stack begins, which is the same in its forks and its sharers.
  name: Text,
  is_oomorder: Bool = false,  // This run, or another.
  matched: List<Size>,        // The groups that it matches, best first.
  size: Kib,                  // What the kernel counts against it: RAM, swap and page tables.
  mapped: Kib = 0,            // The part of that which is pages of files.
  bias: Bias,
  score: Int,  // The kernel's own /proc/PID/oom_score.
} where mapped <= size

pub fn Process.group(self) -> Size? { @matched.first() }

// The kernel evicts mapped files before it kills anything, so a lead can't count on them.
pub fn Process.evicted_size(self) -> Kib { @size - @mapped }

// The machine's init is exempt whatever its bias. A container's pid 1 isn't, and has a score.
pub fn Process.is_exempt(self) -> Bool { @bias == exempt_bias or (@id.pid == 1 and @score == 0) }

pub data Survey {
  boot: Text,   // This is different each time the machine starts.
  at: Instant,  // This is just before the biases were read.
  user: Int,    // The one that this program runs as.
  memory: Memory,
  processes: List<Process>,
  ended: List<ProcessId> = [],  // The tracked ones that are gone, and not just out of sight.
}

pub port Kernel {
  // Measures each process that matches a selector, is among `tracked` or descends from one that is,
  // and each that has the same stack as one of those, if it's in sight.
  survey(selectors: [Selector], tracked: [ProcessId]) within forever -> ok(Survey) | failed(Text)
    // In order of pid, so none is there twice, and each has its own entry in the ledger.
    guarded claim if result is :ok(survey) {
      every at in 1..survey.processes.size {
        survey.processes[at - 1].id.pid < survey.processes[at].id.pid
      }
    }

  // The result is `:stale`, and nothing is written, if the process has ended or its bias has
  // changed since it was measured. Once it has answered, no write is still under way.
  // `:done` has an instant just after the write, if one could be read.
  set_bias(process: Process, bias: Bias) within forever -> done(Instant?) | stale | refused(Text)

  // The bias that one process has now.
  read_bias(id: ProcessId) within forever -> ok(Bias) | unseen
}

test "only a bias of -1000, or being the machine's init, makes a process exempt" {
  for (pid, bias, score, is_exempt) in [
    (7, -1000, 0, true),
    (1, 0, 0, true),
    (1, 0, 667, false),
    (7, -999, 0, false),
  ] {
    id = ProcessId { pid, started: 0 }
    expect Process { id, name: "", matched: [], size: 1, bias: Bias(bias), score }.is_exempt()
      == is_exempt
  }
}

test "within one tick, a process began after an instant if its pid came later" {
  instant = Instant { tick: 50, last_pid: 700 }
  for (started, pid, is_after) in [
    (49, 900, false),
    (50, 700, false),
    (50, 701, true),
    (51, 9, true),
  ] {
    expect ProcessId { pid, started }.began_after(instant) == is_after
  }
}
