// Works out who counts as one of the `others`. Patterns can't settle that alone, since it also goes
// by a process's size, its start and the other names that it matches.
import ./kernel { Process, Survey }
import ./ledger { Ledger }
import ./rules { Others, Rules }

// A process is left out if it's over the floor, and would count but for being protected.
type Standing = counted | left_out | outside

// Whether only its size or its protection could keep this process out.
fn is_candidate(others: Others, user: Int, process: Process) -> Bool {
  process.group() == others.group
    and process.matched.all(group => group == others.group)
    and not process.is_oomorder
    and (user == 0 or process.user == user)
}

fn standing(others: Others, user: Int, starts: Ledger, process: Process) -> Standing {
  if not is_candidate(others, user, process) { return :outside }
  start = starts.start_of(process.id, process.bias)
  is_protected = start < 0 or process.is_exempt()
  if process.size > others.floor {
    return if is_protected { :left_out } else { :counted }
  }

  // A raised process stays in down to half the floor, so that it doesn't flap.
  stays_in = process.bias > start and 2 * process.size > others.floor
  if stays_in and not is_protected { :counted } else { :outside }
}

// Whether the process matches just `others`, isn't an oomorder, and is the tool's user's to raise.
spec fn is_eligible(others: Others, survey: Survey, process: Process) -> Bool {
  process.matched.has(others.group)
    and (every group in process.matched { group == others.group })
    and not process.is_oomorder
    and if survey.user != 0 { process.user == survey.user }
}

pub spec fn is_protected(starts: Ledger, process: Process) -> Bool {
  starts.start_of(process.id, process.bias) < 0 or process.is_exempt()
}

spec fn counts(others: Others, survey: Survey, starts: Ledger, process: Process) -> Bool {
  is_raised = process.bias > starts.start_of(process.id, process.bias)
  is_eligible(others, survey, process)
    and not is_protected(starts, process)
    and process.size > if is_raised { others.floor / 2 } else { others.floor }
}

spec fn is_left_out(others: Others, survey: Survey, starts: Ledger, process: Process) -> Bool {
  is_eligible(others, survey, process)
    and is_protected(starts, process)
    and process.size > others.floor
}

// Takes `others` off the matches of each process that doesn't count. From then on, it's a name like
// any other. The result also has the largest process that's left out.
pub fn sort_out(wishes: Rules, survey: Survey, saved: Ledger) -> Survey {
  claim if wishes.others is none { result == survey }

  // All that the kernel measured stays as it is.
  claim result == Survey { ..survey, processes: result.processes, left_out: result.left_out }
  claim result.processes.size == survey.processes.size and every at, process in result.processes {
    process == Process { ..survey.processes[at], matched: process.matched }
  }

  // Just those that count are among the others, and the rest keep their other names, in order.
  claim if wishes.others is some(others) {
    every at, process in survey.processes {
      if counts(others, survey, saved.as_of(survey), process) {
        result.processes[at].group() == others.group and result.processes[at] == process
      } else {
        result.processes[at].matched == process.matched.filter(group => group != others.group)
      }
    }
  }

  // If any process is left out, the largest is given.
  claim if wishes.others is some(others) and result.left_out is some(given) {
    survey.processes.has(given) and is_left_out(others, survey, saved.as_of(survey), given)
  }

  claim if wishes.others is some(others) {
    every process in survey.processes {
      if is_left_out(others, survey, saved.as_of(survey), process) {
        result.left_out is some(given) and given.size >= process.size
      }
    }
  }

  others = wishes.others else return survey
  starts = saved.as_of(survey)
  processes = survey.processes.map(process => {
    if standing(others, survey.user, starts, process) is :counted {
      process
    } else {
      Process { ..process, matched: process.matched.filter(group => group != others.group) }
    }
  })

  // The survey is in order of pid, and the first wins a tie.
  left_out =
    survey.processes.filter(each => standing(others, survey.user, starts, each) is :left_out)
  Survey { ..survey, processes, left_out: left_out.max_by(process => process.size) }
}
