// Works out who counts as one of the `others`. Patterns can't settle that alone, since it also goes
// by a process's size, its start and the other names that it matches.
import ./badness { Bias }
import ./kernel { Process, Survey, Surveyor }
import ./ledger { Ledger }
import ./rules { Others, Rules }

// Whether only its size or its protection could keep this process out.
fn is_candidate(others: Others, surveyor: Surveyor, process: Process) -> Bool {
  process.group() == others.group
    and process.matched.all(group => group == others.group)
    and process.id.pid != surveyor.pid
    and (surveyor.user == 0 or process.user == surveyor.user)
}

fn is_protected(process: Process, start: Bias) -> Bool { start < 0 or process.is_exempt() }

// A raised process stays in down to half the floor, so that it doesn't flap.
fn is_large(others: Others, process: Process, start: Bias) -> Bool {
  process.size > others.floor or (process.bias > start and 2 * process.size > others.floor)
}

fn counts(others: Others, surveyor: Surveyor, process: Process, start: Bias) -> Bool {
  is_candidate(others, surveyor, process)
    and is_large(others, process, start)
    and not is_protected(process, start)
}

// Takes `others` off the matches of each process that doesn't count. From then on, it's a name like
// any other.
pub fn sort_out(wishes: Rules, take survey: Survey, saved: Ledger) -> Survey {
  others = wishes.others else return survey
  starts = saved.as_of(survey)
  processes = survey.processes.map(process => {
    if counts(others, survey.surveyor, process, starts.start_of(process.id, process.bias)) {
      process
    } else {
      Process { ..process, matched: process.matched.filter(group => group != others.group) }
    }
  })

  Survey { ..survey, processes }
}
