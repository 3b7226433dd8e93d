// Which biases a round has given up on. Its later plans leave those as they are.
import ./kernel { Process, ProcessId }
import ./moves { Write }

// A carry can go unexplained by bad luck, as when the sharer ends before it's read. So a process
// gets a second chance.
const first_chances = 2

// A process is stuck unless it has a chance left, and nothing gives it a new one.
pub type Stuck { chances: Map<ProcessId, Int> }

// Any process that begins after these is stuck at once, and waits for the next round.
pub fn Stuck.all_but(processes: [Process]) -> Stuck {
  Stuck { chances: Map.of(processes, process => (process.id, first_chances)) }
}

pub fn Stuck.has(self, id: ProcessId) -> Bool { not @chances.has(id) }

// A write that fails costs its process all its chances.
pub fn Stuck.note_failures(edit self, writes: [Write]) {
  for write in writes {
    if not write.is_made() { _ = @chances.swap_remove(write.process.id) }
  }
}

// Writes that carried another process each cost the `carriers` a chance, unless they showed a new
// sharer, which gives the next plan something new to go by.
pub fn Stuck.note_carries(edit self, carriers: [ProcessId], new_sharers: [ProcessId]) {
  if new_sharers.any(id => not @has(id)) { return }
  for id in carriers {
    chances = @chances.get(id) else continue
    if chances > 1 { @chances[id] = chances - 1 } else { _ = @chances.swap_remove(id) }
  }
}
