// Remembers where each raised bias started. Without that, a later run would take our own raises for
// starting points, and biases could only ever climb.
import error
import io
import json { Json }
import ./badness { Bias }
import ./kernel { Process, ProcessId }

// An entry is saved before its bias is written, so the process may have either `was` or `wanted`.
data Entry { start: Bias, was: Bias, wanted: Bias } where start <= was, start <= wanted

pub type Ledger { boot: Text, entries: Map<ProcessId, Entry> }

pub Ledger is Json { is_saved = true }

pub fn Ledger.new(boot: Str) -> Ledger { Ledger { boot, entries: Map() } }

// A bias that isn't our doing is a starting point, even if it replaced one of ours.
pub fn Ledger.start_of(self, id: ProcessId, bias: Bias) -> Bias {
  claim result <= bias

  entry = @entries.get(id) else return bias
  if bias == entry.was or bias == entry.wanted { entry.start } else { bias }
}

// Notes that a process is about to be given the bias `wanted`.
pub fn Ledger.record(edit self, process: Process, start: Bias, wanted: Bias) {
  require start <= process.bias, start <= wanted

  // The start is remembered whether or not the write then happens.
  claim @start_of(process.id, process.bias) == start and @start_of(process.id, wanted) == start
  claim every other: ProcessId {
    every bias: Bias {
      if other != process.id { @start_of(other, bias) == (old self).start_of(other, bias) }
    }
  }

  if process.bias == start and wanted == start {
    _ = @entries.swap_remove(process.id)
  } else {
    @entries[process.id] = Entry { start, was: process.bias, wanted }
  }
}

// Notes the biases that these processes have once no write is under way.
pub fn Ledger.settle(edit self, processes: [Process]) {
  proved require every b, later in processes {
    every a in 0..b { processes[a].id != later.id }
  }

  // Each keeps its start, and from now on any other bias that it's found with is someone else's.
  claim every process in processes { @is_settled(old self, process) }
  claim every other: ProcessId {
    if processes.all(process => process.id != other) {
      @entries.get(other) == (old @entries).get(other)
    }
  }

  claim @boot == old @boot

  for at, process in processes {
    invariant every done in processes[..at] { @is_settled(old self, done) }
    invariant every other: ProcessId {
      if processes[..at].all(done => done.id != other) {
        @entries.get(other) == (old @entries).get(other)
      }
    }

    @record(process, @start_of(process.id, process.bias), process.bias)
  }
}

spec fn Ledger.is_settled(self, earlier: Ledger, process: Process) -> Bool {
  every bias: Bias {
    @start_of(process.id, bias)
      == if bias == process.bias { earlier.start_of(process.id, bias) } else { bias }
  }
}

pub fn Ledger.forget(edit self, ended: [ProcessId]) {
  claim every id: ProcessId {
    @entries.get(id) == if ended.has(id) { none } else { (old @entries).get(id) }
  }

  claim @boot == old @boot

  for id in ended { _ = @entries.swap_remove(id) }
}

pub fn Ledger.tracked(self) -> List<ProcessId> { @entries.keys() }

// After the machine restarts, the same ids can name other processes.
pub fn Ledger.for_boot(self, boot: Str) -> Ledger {
  if boot == @boot { self } else { Ledger(boot) }
}

pub fn load(folder: Path) -> Ledger {
  // What was saved reads back, and only a file that's missing counts as an empty ledger.
  claim every ledger: Ledger {
    if last io.read returned saved and json.spells(saved, ledger) { succeeds and result == ledger }
  }

  claim if succeeds {
    io.read returned _ or io.read failed io.Error { reason: :missing, .. }
  }

  file: Path = "{folder}/ledger.json"
  saved = io.read(file) catch io.Error { reason: :missing, .. } { return Ledger("") }
  json.decode_saved<Ledger>(saved) catch _ {
    fail error.other("{file.display()} is damaged. Remove it to start from the present biases")
  }
}

pub fn Ledger.save(self, folder: Path) {
  claim if succeeds { io.save returned _ }
  claim before io.save(_, saved, durable) { durable and json.spells(saved, self) }

  io.save("{folder}/ledger.json", json.encode(self))
}
