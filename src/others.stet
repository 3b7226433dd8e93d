// Works out who counts as one of the `others`. Patterns can't settle that alone, since it also goes
// by a process's size, its start and the other names that it matches.
import ./kernel { Process, Survey, Surveyor }
import ./ledger { Ledger }
import ./rules { Others, Rules }

// A process is left out if it's over the floor, and would count but for being protected.
type Standing = counted | left_out | outside

// Whether only its size or its protection could keep this process out.
fn is_candidate(others: Others, surveyor: Surveyor, process: Process) -> Bool {
  process.group() == others.group
    and process.matched.all(group => group == others.group)
    and process.id.pid != surveyor.pid
    and (surveyor.user == 0 or process.user == surveyor.user)
}

fn standing(others: Others, surveyor: Surveyor, starts: Ledger, process: Process) -> Standing {
  if not is_candidate(others, surveyor, process) { return :outside }
  start = starts.start_of(process.id, process.bias)
  is_protected = start < 0 or process.is_exempt()
  if process.size > others.floor {
    return if is_protected { :left_out } else { :counted }
  }

  // A raised process stays in down to half the floor, so that it doesn't flap.
  stays_in = process.bias > start and 2 * process.size > others.floor
  if stays_in and not is_protected { :counted } else { :outside }
}

// Takes `others` off the matches of each process that doesn't count. From then on, it's a name like
// any other. The result also has the largest process that's left out.
pub fn sort_out(wishes: Rules, take survey: Survey, saved: Ledger) -> Survey {
  others = wishes.others else return survey
  starts = saved.as_of(survey)
  processes = survey.processes.map(process => {
    if standing(others, survey.surveyor, starts, process) is :counted {
      process
    } else {
      Process { ..process, matched: process.matched.filter(group => group != others.group) }
    }
  })

  // The survey is in order of pid, and the first wins a tie.
  left_out =
    survey.processes.filter(each => standing(others, survey.surveyor, starts, each) is :left_out)
  Survey { ..survey, processes, left_out: left_out.max_by(process => process.size) }
}
