// Linux keeps the biases of processes in one address space equal. /proc doesn't say which those
// are, so it only shows when a write to one *carries* another along. Until then, any two with the
// same stack and the same bias may share it.
import ./badness { Bias }
import ./kernel { Process, ProcessId, Survey }
import ./ledger { Ledger }
import ./moves { Carry, Write }
import ./others { Snapshot }

// The biases that are about to be written, by the stack and the bias of the process that gets each.
pub type Nearby { biases: Map<(u64, Bias), List<Bias>> = Map() }

pub fn Nearby.new() -> Nearby { Nearby {} }

// Notes a write of `wanted` to this process. It may be taken back, so `start` counts too.
pub fn Nearby.add(edit self, process: Process, start: Bias, wanted: Bias) {
  edit found = @biases.get_or_insert((process.stack, process.bias), [])
  found.push_unique(wanted)
  found.push_unique(start)
}

// The biases that this process may be carried to.
pub fn Nearby.of(self, process: Process) -> List<Bias> {
  @biases.get((process.stack, process.bias)) else []
}

// Whether this write could be what caused the carry.
pub fn could_carry(write: Write, carry: Carry) -> Bool {
  write.is_made()
    and write.process.stack == carry.process.stack
    and write.process.bias == carry.process.bias
    and write.bias == carry.bias
}

// The changes between two surveys that weren't written, but that one of the `writes` could explain.
pub fn carries(before: Survey, writes: [Write], after: Survey) -> List<Carry> {
  earlier = Map.of(before.processes, process => (process.id, process))
  sizes = Map.of(after.processes, process => (process.id, process.size))
  written = Set.of(writes.map(write => (write.process.id, write.bias)))
  after.processes.filter_map(now => {
    if written.has((now.id, now.bias)) { return none }
    if earlier.get(now.id) is some(process) {
      if process.bias == now.bias { return none }
      carry = Carry { process, bias: now.bias, made_at: none }
      write = try writes.last_where(each => could_carry(each, carry))
      return Carry { ..carry, made_at: write.made_at() }
    }

    // A process that has only just begun is far likelier to be a fork, unless it's the same size.
    write = try writes.last_where(each => {
      each.is_made()
        and each.process.stack == now.stack
        and each.bias == now.bias
        and sizes.get(each.process.id) == now.size
    })

    process = Process { ..now, bias: write.process.bias }
    Carry { process, bias: now.bias, made_at: write.made_at() }
  })
}

// The process that another is held at its start for.
pub data Partner { pid: Int, name: Text }

// Whether these two are known to share a bias, and count as different names, or one as none. Two
// that no longer look alike have stopped sharing, as they do when one runs a new program.
fn is_entangled(known: Ledger, process: Process, other: Process) -> Bool {
  other.stack == process.stack
    and other.bias == process.bias
    and other.group() != process.group()
    and known.are_joined(process.id, other.id)
}

// Each process that's entangled, or that may be with one that's out of sight.
pub fn held(snapshot: Snapshot) -> Map<ProcessId, Partner> {
  survey = snapshot.survey
  known = snapshot.saved.for_boot(survey.boot)
  sharers = survey.processes.filter(process => known.sharers.has(process.id))
  accounted_for = Set.of(sharers.map(process => process.id) + survey.ended)
  unseen = known.sharers.keys().filter(id => not accounted_for.has(id))
  var partners = Map<ProcessId, Partner>()
  for process in sharers {
    if sharers.first_where(each => is_entangled(known, process, each)) is some(other) {
      partners[process.id] = Partner { pid: other.id.pid, name: other.name }
    } else if unseen.first_where(id => known.are_joined(process.id, id)) is some(id) {
      partners[process.id] = Partner { pid: id.pid, name: known.sharers[id].name }
    }
  }

  partners
}
