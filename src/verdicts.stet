// Judges each preference by the kernel's scores. Sizes and biases only serve to explain a verdict.
import ./badness { Bias, Memory }
import ./kernel { Process, ProcessId, Survey }
import ./moves { Write }
import ./others { Snapshot }
import ./plan
import ./rules { Cap, Preference, Rules }
import ./sharing { Partner }

// The pair that decides a preference: the lowest score that should go first, and the highest that
// should go later.
pub data Closest { first: Process, later: Process }

// How many KiB the later group's processes can grow by once the first's have lost their mapped
// files, and whether that covers their allowance.
pub type Room = unlimited | enough(Int) | short(Int)

pub type Obstacle =
  | exempt                  // The kernel never kills the first process.
  | refused(Process, Text)  // This one's bias couldn't be written.
  | shared(Partner)         // The first process is held at its start.
  | out_of_range(needed: Int, cap: Cap, to_pass: Bias)
  | unplanned  // The later process's bias is out of reach, but it's planned to come down.
  | too_low(needed: Int)  // The biases haven't been applied, or sizes have changed since.
  | unconfirmed  // The scores disagree with the sizes and biases.

pub type Verdict =
  | met(Closest, Room)
  | unmet(Closest, Obstacle)
  | idle(group: Size)  // The group has no process.

pub data Finding { preference: Preference, is_implied: Bool, verdict: Verdict }

// One of the two groups has no process.
pub spec fn is_idle(survey: Survey, preference: Preference) -> Bool {
  (every process in survey.processes { process.group() != preference.first })
    or (every process in survey.processes { process.group() != preference.later })
}

// Both groups are running, and the kernel scores each process of the first above each of the later.
pub spec fn is_confirmed(survey: Survey, preference: Preference) -> Bool {
  (any process in survey.processes { process.group() == preference.first })
    and (any process in survey.processes { process.group() == preference.later })
    and every first in survey.processes {
      every later in survey.processes {
        if first.group() == preference.first and later.group() == preference.later {
          first.score > later.score
        }
      }
    }
}

fn members(survey: Survey, group: Size) -> List<Process> {
  survey.processes.filter(process => process.group() == group)
}

fn room(wishes: Rules, survey: Survey, firsts: [Process], laters: [Process]) -> Room {
  memory = survey.memory
  limit = firsts.map(each => memory.badness(each.evicted_size(), each.bias)).min()
    else panic("a preference that's met has processes")
  rivals = laters.filter(each => not each.is_exempt())
  nearest = rivals.map(each => memory.badness(each.size, each.bias)).max() else return :unlimited
  is_enough =
    rivals.all(each => memory.badness(plan.grown_size(wishes, memory, each), each.bias) < limit)

  // The lead may be all mapped files. And sizes are read a moment before scores, so they can
  // disagree about the order.
  kib = max(limit - nearest, 0)
  if is_enough { :enough(kib) } else { :short(kib) }
}

// What a plan has to go by. `bare` has the biases that it would give with no room.
data Limits { bare: Map<ProcessId, Bias>, held: Map<ProcessId, Partner>, failed: List<Write> }

fn obstacle(memory: Memory, closest: Closest, cap: Cap, limits: Limits) -> Obstacle {
  Closest { first, later } = closest
  if first.is_exempt() { return :exempt }
  for write in limits.failed {
    if write.failure() is some(why) and [first.id, later.id].has(write.process.id) {
      return :refused(write.process, why)
    }
  }

  if later.is_exempt() { return :unconfirmed }
  if limits.held.get(first.id) is some(partner) { return :shared(partner) }

  // The plan gives up room before a pair, so it secures this one unless the cap is too low.
  lead = memory.lead_needed(first.size, later.size)
  to_pass = limits.bare[later.id]
  if limits.bare[first.id] < to_pass + lead { return :out_of_range(to_pass + lead, cap, to_pass) }

  needed = later.bias + lead
  if needed <= first.bias { return :unconfirmed }
  if needed > cap { :unplanned } else { :too_low(needed) }
}

fn judge(wishes: Rules, survey: Survey, preference: Preference, limits: Limits) -> Verdict {
  claim (result is :met(_, _)) == is_confirmed(survey, preference)
  claim (result is :idle(_)) == is_idle(survey, preference)

  firsts = members(survey, preference.first)
  laters = members(survey, preference.later)
  first = firsts.min_by(process => process.score) else return :idle(preference.first)
  later = laters.max_by(process => process.score) else return :idle(preference.later)
  closest = Closest { first, later }
  if first.score > later.score {
    :met(closest, room(wishes, survey, firsts, laters))
  } else {
    :unmet(closest, obstacle(survey.memory, closest, wishes.groups[preference.first].cap, limits))
  }
}

// A finding for each stated preference, and then for each implied one. `writes` are those that were
// tried just before the snapshot, since one that failed can explain a verdict.
pub fn findings(wishes: Rules, snapshot: Snapshot, writes: [Write]) -> List<Finding> {
  claim every finding in result {
    (finding.verdict is :met(_, _)) == is_confirmed(snapshot.survey, finding.preference)
  }

  // So a preference that's broken can't pass for idle.
  claim every finding in result {
    (finding.verdict is :idle(_)) == is_idle(snapshot.survey, finding.preference)
  }

  claim result.size >= wishes.preferences.size
    and every at, preference in wishes.preferences { result[at].preference == preference }

  survey = snapshot.survey
  is_running = List.filled_by(wishes.groups.size, group => not members(survey, group).is_empty())
  preferences = wishes.preferences + wishes.implied(is_running)
  failed = writes.filter(write => not write.is_made())
  refused = failed.map(write => write.process.id)
  limits = Limits {
    bare: plan.bare_biases(wishes, snapshot, refused),
    held: sharing.held(snapshot),
    failed,
  }

  List.filled_by(preferences.size, at => Finding {
    preference: preferences[at],
    is_implied: at >= wishes.preferences.size,
    verdict: judge(wishes, survey, preferences[at], limits),
  })
}
