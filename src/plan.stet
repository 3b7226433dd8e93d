// Turns a survey into the bias that each process should have.
import ./badness { Bias, Kib, Memory }
import ./kernel { Process, Survey }
import ./ledger { Ledger }
import ./rules { Rules }
import ./solver { Contender, Problem }

pub data Target { process: Process, start: Bias, wanted: Bias }

pub fn grown_size(wishes: Rules, memory: Memory, process: Process) -> Kib {
  group = process.group() else return process.size
  wishes.groups[group].growth.grown(process.size, memory)
}

// The targets run from the most precious group to the most disposable.
pub fn targets(wishes: Rules, survey: Survey, saved: Ledger) -> List<Target> {
  claim every target in result {
    target.start == saved.for_boot(survey.boot).start_of(target.process.id, target.process.bias)
      and target.wanted >= target.start
  }

  claim every target in result {
    if target.process.is_exempt() or target.process.matched.is_empty() {
      target.wanted == target.start
    }
  }

  starts = saved.for_boot(survey.boot)
  processes = survey.processes.sorted_by(process => process.group() else 0)
  contenders = processes.map(process => Contender {
    // An exempt process stays exempt, and every other is ahead of it already.
    group: if process.is_exempt() { none } else { process.group() },
    size: process.size,
    grown: grown_size(wishes, survey.memory, process),
    start: starts.start_of(process.id, process.bias),
    current: process.bias,
  })

  biases = Problem { memory: survey.memory, order: wishes.order(), contenders }.solve()
  List.filled_by(processes.size, at => {
    Target { process: processes[at], start: contenders[at].start, wanted: biases[at] }
  })
}

// The targets that need a write, ordered so that a preference that holds before and after also
// holds in between: raises from the disposable end, and then reductions from the precious end.
pub fn writes(planned: [Target]) -> List<Target> {
  claim every target in result { planned.has(target) }

  raises = planned.filter(target => target.wanted > target.process.bias)
  raises.reversed() + planned.filter(target => target.wanted < target.process.bias)
}
