// Works out who counts as one of the `others`. Patterns can't settle that alone, since it also goes
// by a process's size, its start and the other names that it matches.
import ./kernel { Process, Survey }
import ./ledger { Ledger }
import ./rules { Others, Rules }

// A survey in which only those that count still match `others`, so that it's a name like any other.
// Only `sort_out` can make one, and plans and verdicts take nothing else.
pub type Snapshot {
  pub readonly survey: Survey,
  pub readonly saved: Ledger,       // The ledger that it was sorted out by.
  pub readonly left_out: Process?,  // The largest process that only its protection keeps out.
}

// The ledger as of the survey, which also has the starts of newly found heirs.
pub fn Snapshot.starts(self) -> Ledger { @saved.as_of(@survey) }

// A process is left out if it's over the floor, and would count but for being protected.
type Standing = counted | left_out | outside

// Whether only its size or its protection could keep this process out.
fn is_candidate(others: Others, user: Int, process: Process) -> Bool {
  process.group() == others.group
    and process.matched.all(group => group == others.group)
    and not process.is_oomorder
    and (user == 0 or process.user == user)
}

fn standing(others: Others, user: Int, starts: Ledger, process: Process) -> Standing {
  if not is_candidate(others, user, process) { return :outside }
  start = starts.start_of(process.id, process.bias)
  is_protected = start < 0 or process.is_exempt()
  if process.size > others.floor {
    return if is_protected { :left_out } else { :counted }
  }

  // A raised process stays in down to half the floor, so that it doesn't flap.
  stays_in = process.bias > start and 2 * process.size > others.floor
  if stays_in and not is_protected { :counted } else { :outside }
}

// Whether the process matches just `others`, isn't an oomorder, and is the tool's user's to raise.
spec fn is_eligible(others: Others, survey: Survey, process: Process) -> Bool {
  process.matched.has(others.group)
    and (every group in process.matched { group == others.group })
    and not process.is_oomorder
    and if survey.user != 0 { process.user == survey.user }
}

pub spec fn is_protected(starts: Ledger, process: Process) -> Bool {
  starts.start_of(process.id, process.bias) < 0 or process.is_exempt()
}

spec fn counts(others: Others, survey: Survey, starts: Ledger, process: Process) -> Bool {
  is_raised = process.bias > starts.start_of(process.id, process.bias)
  is_eligible(others, survey, process)
    and not is_protected(starts, process)
    and process.size > if is_raised { others.floor / 2 } else { others.floor }
}

spec fn is_left_out(others: Others, survey: Survey, starts: Ledger, process: Process) -> Bool {
  is_eligible(others, survey, process)
    and is_protected(starts, process)
    and process.size > others.floor
}

// Takes `others` off the matches of each process that doesn't count.
pub fn sort_out(wishes: Rules, take survey: Survey, take saved: Ledger) -> Snapshot {
  claim if wishes.others is none { result.survey == survey and result.left_out is none }
  claim identical(result.saved, saved)

  // All that the kernel measured stays as it is.
  claim result.survey == Survey { ..survey, processes: result.survey.processes }
  claim result.survey.processes.size == survey.processes.size
    and every at, process in result.survey.processes {
      process == Process { ..survey.processes[at], matched: process.matched }
    }

  // Just those that count are among the others, and the rest keep their other names, in order.
  claim if wishes.others is some(others) {
    every at, process in survey.processes {
      if counts(others, survey, saved.as_of(survey), process) {
        result.survey.processes[at].group() == others.group
          and result.survey.processes[at] == process
      } else {
        result.survey.processes[at].matched
          == process.matched.filter(group => group != others.group)
      }
    }
  }

  // If any process is left out, the largest is given.
  claim if wishes.others is some(others) and result.left_out is some(given) {
    survey.processes.has(given) and is_left_out(others, survey, saved.as_of(survey), given)
  }

  claim if wishes.others is some(others) {
    every process in survey.processes {
      if is_left_out(others, survey, saved.as_of(survey), process) {
        result.left_out is some(given) and given.size >= process.size
      }
    }
  }

  others = wishes.others else return Snapshot { survey, saved, left_out: none }
  starts = saved.as_of(survey)
  processes = survey.processes.map(process => {
    if standing(others, survey.user, starts, process) is :counted {
      process
    } else {
      Process { ..process, matched: process.matched.filter(group => group != others.group) }
    }
  })

  // The survey is in order of pid, and the first wins a tie.
  protected =
    survey.processes.filter(each => standing(others, survey.user, starts, each) is :left_out)
  Snapshot {
    left_out: protected.max_by(process => process.size),
    survey: Survey { ..survey, processes },
    saved,
  }
}
