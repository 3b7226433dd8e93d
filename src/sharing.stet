// Linux keeps the biases of processes in one address space equal. /proc doesn't say which those
// are, so it only shows when a write to one *carries* another along. Until then, any two with the
// same stack and the same bias may share it.
import ./badness { Bias }
import ./kernel { Process }
import ./plan { Target }

// The biases that are about to be written, by the stack and the bias of the process that gets each.
pub type Nearby { biases: Map<(u64, Bias), List<Bias>> }

// A write may be taken back, so its process's start counts too.
pub fn nearby_biases(targets: [Target]) -> Nearby {
  var biases = Map<(u64, Bias), List<Bias>>()
  for target in targets {
    if target.wanted == target.process.bias { continue }
    edit found = biases.get_or_insert((target.process.stack, target.process.bias), [])
    found.push_unique(target.wanted)
    found.push_unique(target.start)
  }

  Nearby { biases }
}

// The biases that this process may be carried to.
pub fn Nearby.of(self, process: Process) -> List<Bias> {
  @biases.get((process.stack, process.bias)) else []
}
