// Carries the solver's claims, which are about positions, over to processes and preferences.
part of plan

spec fn biases_of(plan: [Target]) -> [Bias] { plan.map(target => target.wanted) }

// Whether the solver's problem has these processes, and just the pairs that the owner wants.
spec fn describes(problem: Problem, wishes: Rules, plan: [Target]) -> Bool {
  problem.contenders.size == plan.size and every a, first in plan {
    problem.contenders[a].start == first.start
      and problem.contenders[a].current == first.process.bias
      and problem.contenders[a].is_stuck == first.is_stuck
      and problem.contenders[a].is_held == first.is_held
      and problem.contenders[a].cap == stated_cap(wishes, first.process)
      and problem.contenders[a].size == first.process.size
      and every b, later in plan {
        must_lead(wishes, first.process, later.process) == (b < a and problem.must_lead(a, b))
      }
  }
}

proof fn compare_as_the_solver_does(
  problem: Problem,
  wishes: Rules,
  other: [Target],
  plan: [Target],
) {
  require describes(problem, wishes, plan), describes(problem, wishes, other)
  require every at, target in plan { other[at].process == target.process }
  require every target in plan { is_allowed(wishes, target) }
  claim is_as_good(wishes, problem.memory, other, plan)
    == problem.is_as_good(biases_of(other), biases_of(plan))
  claim if spares_narrow_leads(wishes, problem.memory, other, plan) {
    problem.spares_narrow_leads(biases_of(other), biases_of(plan))
  }

  prove every a, first in plan {
    if problem.secures_any(biases_of(plan), a) {
      any rival in plan { is_secured(wishes, problem.memory, first, rival) }
    }
  }
}

proof fn lead_as_the_solver_does(problem: Problem, wishes: Rules, other: [Target], plan: [Target]) {
  require describes(problem, wishes, plan), describes(problem, wishes, other)
  require every at, target in plan { other[at].process == target.process }
  claim if problem.keeps_leads(biases_of(plan), biases_of(other)) {
    keeps_leads(wishes, problem.memory, plan, other)
  }
}
