// Turns a survey into the bias that each process should have.
part proofs/plan

import ./badness { Bias, Kib, Memory, max_bias }
import ./kernel { Process, ProcessId, Survey }
import ./others { Snapshot }
import ./rules { Rules }
import ./sharing
import ./solver { Contender, Problem }

// A process that's stuck has to keep the bias that it has. Otherwise one that's held, for sharing
// its bias, has to be at its start.
pub data Target {
  process: Process,
  start: Bias,
  wanted: Bias,
  is_stuck: Bool = false,
  is_held: Bool = false,
}

// The cap of the name that this process counts as.
spec fn stated_cap(wishes: Rules, process: Process) -> Bias {
  group = process.matched.first() else return 1000
  if group >= wishes.groups.size { return 1000 }
  wishes.groups[group].cap
}

// The most that this process may be raised to.
spec fn top(wishes: Rules, target: Target) -> Bias {
  if target.is_held { target.start } else { stated_cap(wishes, target.process) }
}

spec fn is_allowed(wishes: Rules, target: Target) -> Bool {
  if target.is_stuck { return target.wanted == target.process.bias }
  target.wanted == target.start or target.start < target.wanted <= top(wishes, target)
}

// The size that the owner's `grows` line, or the default, lets this process reach.
spec fn allowed_size(wishes: Rules, memory: Memory, process: Process) -> Kib {
  group = process.matched.first() else return process.size
  if group >= wishes.groups.size { return process.size }
  wishes.groups[group].growth.grown(process.size, memory)
}

// Whether the owner wants `first` killed before `later`, and the kernel could kill either.
spec fn must_lead(wishes: Rules, first: Process, later: Process) -> Bool {
  first.matched.first() is some(a)
    and later.matched.first() is some(b)
    and wishes.goes_before(a, b)
    and not first.is_exempt()
    and not later.is_exempt()
}

// Whether the plan puts `first` ahead of `later` as the owner wants, by a gap that the scores show.
spec fn is_secured(wishes: Rules, memory: Memory, first: Target, later: Target) -> Bool {
  must_lead(wishes, first.process, later.process)
    and first.wanted >= later.wanted + memory.lead_needed(first.process.size, later.process.size)
}

// The least bias that keeps `first` ahead without its mapped files, once `later` has grown by all
// that it's allowed.
spec fn roomy_bias(wishes: Rules, memory: Memory, first: Target, later: Target) -> Int {
  own_size = first.process.size - first.process.mapped
  later.wanted + memory.lead_needed(own_size, allowed_size(wishes, memory, later.process))
}

// Whether `other` is an allowed plan for the same processes, and secures each pair that `plan`
// does.
spec fn is_as_good(wishes: Rules, memory: Memory, other: [Target], plan: [Target]) -> Bool {
  other.size == plan.size and every a, first in plan {
    other[a].process == first.process
      and other[a].start == first.start
      and other[a].is_stuck == first.is_stuck
      and other[a].is_held == first.is_held
      and is_allowed(wishes, other[a])
      and every b, later in plan {
        if is_secured(wishes, memory, first, later) {
          is_secured(wishes, memory, other[a], other[b])
        }
      }
  }
}

// Whether the kernel would kill `first` before `later` as the owner wants, by however little.
spec fn is_ahead(wishes: Rules, memory: Memory, first: Target, later: Target) -> Bool {
  must_lead(wishes, first.process, later.process)
    and memory.badness(first.process.size, first.wanted)
      > memory.badness(later.process.size, later.wanted)
}

// Whether each process that's ahead in `other`, where it's no higher, is ahead in `plan`.
spec fn keeps_leads(wishes: Rules, memory: Memory, plan: [Target], other: [Target]) -> Bool {
  other.size == plan.size and every a, first in plan {
    every b, later in plan {
      if other[a].wanted <= first.wanted and is_ahead(wishes, memory, other[a], other[b]) {
        is_ahead(wishes, memory, first, later)
      }
    }
  }
}

// Whether `first` is ahead of `later`, or could be once it's raised for a pair that it secures.
spec fn may_be_ahead(
  wishes: Rules,
  memory: Memory,
  plan: [Target],
  first: Target,
  later: Target,
) -> Bool {
  is_ahead(wishes, memory, first, later)
    or (not first.is_stuck
      and (any rival in plan { is_secured(wishes, memory, first, rival) })
      and is_ahead(wishes, memory, Target { ..first, wanted: top(wishes, first) }, later))
}

// Whether `other` raises nobody whom a process may lead by too little to be secured.
spec fn spares_narrow_leads(
  wishes: Rules,
  memory: Memory,
  other: [Target],
  plan: [Target],
) -> Bool {
  other.size == plan.size and every first in plan {
    every at, later in plan {
      if may_be_ahead(wishes, memory, plan, first, later)
          and not is_secured(wishes, memory, first, later) {
        other[at].wanted <= later.wanted
      }
    }
  }
}

pub fn grown_size(wishes: Rules, memory: Memory, process: Process) -> Kib {
  claim result == allowed_size(wishes, memory, process)

  group = process.group() else return process.size
  wishes.groups[group].growth.grown(process.size, memory)
}

fn cap_for(wishes: Rules, process: Process) -> Bias {
  claim result == stated_cap(wishes, process)

  group = process.group() else return max_bias
  wishes.groups[group].cap
}

fn in_order(survey: Survey) -> List<Process> {
  survey.processes.sorted_by(process => process.group() else 0)
}

fn problem_for(
  processes: [Process],
  wishes: Rules,
  snapshot: Snapshot,
  stuck: [ProcessId],
) -> Problem {
  memory = snapshot.survey.memory
  starts = snapshot.starts()
  held = sharing.held(snapshot)
  contenders = processes.map(process => Contender {
    // An exempt process stays exempt, and every other is ahead of it already.
    group: if process.is_exempt() { none } else { process.group() },
    size: process.size,
    evicted: process.evicted_size(),
    grown: grown_size(wishes, memory, process),
    start: starts.start_of(process.id, process.bias),
    current: process.bias,
    cap: cap_for(wishes, process),
    is_held: held.has(process.id),
    is_stuck: stuck.has(process.id),
  })

  Problem { memory, order: wishes.order(), contenders }
}

// The bias that each process would be planned if none were given any room.
pub fn bare_biases(wishes: Rules, snapshot: Snapshot, stuck: [ProcessId]) -> Map<ProcessId, Bias> {
  processes = in_order(snapshot.survey)
  bare = problem_for(processes, wishes, snapshot, stuck).bare_biases()
  Map.of_pairs(List.filled_by(bare.size, at => (processes[at].id, bare[at])))
}

// The targets run from the most precious group to the most disposable.
pub fn targets(wishes: Rules, snapshot: Snapshot, stuck: [ProcessId]) -> List<Target> {
  spec memory = snapshot.survey.memory
  claim is_permutation(result.map(target => target.process), snapshot.survey.processes)
  claim every target in result {
    target.start == snapshot.starts().start_of(target.process.id, target.process.bias)
      and target.wanted >= target.start
      and target.is_stuck == stuck.has(target.process.id)
      and target.is_held == sharing.held(snapshot).has(target.process.id)
      and is_allowed(wishes, target)
  }

  claim every target in result {
    if target.process.is_exempt() or target.process.matched.is_empty() {
      target.is_stuck or target.wanted == target.start
    }
  }

  claim every target in result {
    if target.process.matched.first() is some(group) and not wishes.asks_to_go_first(group) {
      target.is_stuck or target.wanted == target.start
    }
  }

  // A bias is only raised to lead a rival that it does then lead, and by no more than that takes.
  claim every first in result {
    first.is_stuck or first.wanted == first.start or any later in result {
      is_secured(wishes, memory, first, later)
        and first.wanted <= roomy_bias(wishes, memory, first, later) + 4
    }
  }

  // No plan secures these pairs and another too. So if any plan gives the whole order, this does.
  claim every other: List<Target> {
    if is_as_good(wishes, memory, other, result) { is_as_good(wishes, memory, result, other) }
  }

  // A process is only short of room if it can't go higher without giving up a secured pair, or
  // closing on one that narrowly leads.
  claim every other: List<Target> {
    if is_as_good(wishes, memory, other, result)
        and spares_narrow_leads(wishes, memory, other, result) {
      every at, first in result {
        every later in result {
          if is_secured(wishes, memory, first, later) and other[at].wanted > first.wanted {
            first.wanted >= roomy_bias(wishes, memory, first, later)
          }
        }
      }
    }
  }

  // Room never costs a process its lead, however narrow. If it's ahead in any plan that secures the
  // same pairs and raises it no further, it's ahead in this one.
  claim every other: List<Target> {
    if is_as_good(wishes, memory, other, result) { keeps_leads(wishes, memory, result, other) }
  }

  processes = in_order(snapshot.survey)
  problem = problem_for(processes, wishes, snapshot, stuck)
  biases = problem.solve()
  planned = List.filled_by(processes.size, at => {
    Target {
      process: processes[at],
      start: problem.contenders[at].start,
      wanted: biases[at],
      is_stuck: problem.contenders[at].is_stuck,
      is_held: problem.contenders[at].is_held,
    }
  })

  prove describes(problem, wishes, planned)
  prove biases_of(planned) == biases
  prove every other: List<Target> {
    if is_as_good(wishes, memory, other, planned) {
      problem.is_as_good(biases_of(other), biases)
        and is_as_good(wishes, memory, planned, other)
        and if spares_narrow_leads(wishes, memory, other, planned) {
          problem.spares_narrow_leads(biases_of(other), biases)
        }
    }
  } by {
    compare_as_the_solver_does(problem, wishes, other, planned)
    compare_as_the_solver_does(problem, wishes, planned, other)
  }

  prove every other: List<Target> {
    if is_as_good(wishes, memory, other, planned) { keeps_leads(wishes, memory, planned, other) }
  } by {
    lead_as_the_solver_does(problem, wishes, other, planned)
  }

  planned
}

// The targets that need a write, ordered so that a preference that holds before and after also
// holds in between: raises from the disposable end, and then reductions from the precious end.
pub fn writes(planned: [Target]) -> List<Target> {
  claim every target in result { planned.has(target) and target.wanted != target.process.bias }
  claim every target in planned { target.wanted == target.process.bias or result.has(target) }

  raises = planned.filter(target => target.wanted > target.process.bias)
  raises.reversed() + planned.filter(target => target.wanted < target.process.bias)
}
