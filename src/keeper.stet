// One round of work. An *attempt* measures, plans, writes the biases and measures again. If a write
// is refused, or carries another process along, the round makes a new attempt around what it found.
import error
import system
import ./badness { Bias }
import ./kernel { Kernel, Process, ProcessId, Survey }
import ./ledger { Ledger }
import ./moves { Carry, Move, Write }
import ./others { Snapshot }
import ./plan { Target }
import ./rules { Rules }
import ./sharing
import ./stuck { Stuck }

// What a whole round did, in order, and how things stood after that.
pub data Round { moves: List<Move>, snapshot: Snapshot }

pub fn Round.writes(self) -> List<Write> { moves.writes_among(@moves) }

pub fn Round.is_fully_written(self) -> Bool {
  claim result == every write in @writes() { write.is_made() }

  @writes().all(write => write.is_made())
}

// The writes of one plan, whom they carried, and how things stood after them.
data Attempt { writes: List<Write>, carries: List<Carry>, snapshot: Snapshot }

// After a write that wasn't answered, it isn't known where the biases stand, so no plan can help.
fn Attempt.calls_for_a_new_plan(self) -> Bool {
  (@writes.any(write => not write.is_made()) or not @carries.is_empty())
    and @writes.all(write => write.outcome is not :unanswered)
}

// The processes whose writes may have carried another.
fn Attempt.carriers(self) -> List<ProcessId> {
  @writes
    .filter(write => @carries.any(carry => sharing.could_carry(write, carry)))
    .map(write => write.process.id)
}

// What came of taking back an attempt's writes. `new_sharers` weren't known to share until then.
data TakeBack { writes: List<Write>, carries: List<Carry>, new_sharers: List<ProcessId> }

spec fn has_refused_write() -> Bool {
  any Kernel.set_bias(_, _) returned outcome { outcome is :refused(_) }
}

// Whether a write has been refused, or has gone unanswered.
pub spec fn has_failed_write() -> Bool {
  any Kernel.set_bias(_, _) returned outcome { outcome is not :done(_) | :stale }
}

spec fn is_attempted(target: Target) -> Bool {
  any Kernel.set_bias(process, bias) returned _ {
    process == target.process and bias == target.wanted
  }
}

pub fn measure(wishes: Rules, take saved: Ledger) -> Snapshot {
  claim if succeeds { identical(result.saved, saved) }
  claim if succeeds {
    every b, later in result.survey.processes {
      every a in 0..b { result.survey.processes[a].id != later.id }
    }
  }

  match take Kernel.survey(wishes.selectors, saved.tracked()) {
    :ok(survey) => others.sort_out(wishes, survey, saved)
    :failed(why) => fail error.other("can't measure the processes: {system.unquoted_line(why)}")
    else => fail error.other("can't measure the processes: the kernel didn't answer")
  }
}

// Whether a run that loads this ledger finds the target's start, with or without the write.
spec fn leads_back(saved: Ledger, boot: Str, target: Target) -> Bool {
  saved.for_boot(boot).start_of(target.process.id, target.process.bias) == target.start
    and saved.for_boot(boot).start_of(target.process.id, target.wanted) == target.start
}

spec fn has_no_repeats(targets: [Target]) -> Bool {
  every b, later in targets {
    every a in 0..b { targets[a].process.id != later.process.id }
  }
}

// Whether `now` still has the start of each process that the survey neither found nor saw end.
spec fn keeps_the_unseen(now: Ledger, was: Ledger, survey: Survey) -> Bool {
  every id: ProcessId {
    if not survey.ended.has(id) and survey.processes.all(process => process.id != id) {
      every bias: Bias {
        now.for_boot(survey.boot).start_of(id, bias) == was.for_boot(survey.boot).start_of(id, bias)
      }
    }
  }
}

fn nearby_biases(targets: [Target]) -> sharing.Nearby {
  var nearby = sharing.Nearby()
  for target in targets {
    if target.wanted == target.process.bias { continue }
    nearby.add(target.process, target.start, target.wanted)
  }

  nearby
}

fn ledger_for(targets: [Target], seen: Snapshot) -> Ledger {
  proved require has_no_repeats(targets),
    every target in targets { seen.survey.processes.has(target.process) }
  claim every target in targets { leads_back(result, seen.survey.boot, target) }
  claim keeps_the_unseen(result, seen.saved, seen.survey)

  var next = seen.starts()
  next.forget(seen.survey.ended)
  nearby = nearby_biases(targets)
  for target in targets {
    next.record(target.process, target.start, target.wanted, nearby.of(target.process))
  }

  next
}

fn remember(targets: [Target], seen: Snapshot, folder: Path) -> Ledger {
  proved require has_no_repeats(targets),
    every target in targets { seen.survey.processes.has(target.process) }
  claim before Ledger.save(now, _) {
    keeps_the_unseen(now, seen.saved, seen.survey)
      and every target in targets { leads_back(now, seen.survey.boot, target) }
  }

  claim if succeeds {
    every target in targets { leads_back(result, seen.survey.boot, target) }
  }

  next = ledger_for(targets, seen)
  if next != seen.saved { next.save(folder) }
  next
}

spec fn has_starts_of(now: Ledger, was: Ledger, survey: Survey) -> Bool {
  every process in survey.processes {
    now.start_of(process.id, process.bias) == was.start_of(process.id, process.bias)
  }
}

// Adds when each of these writes was made.
fn with_writes(saved: Ledger, writes: [Write]) -> Ledger {
  claim result.has_same_starts(saved)

  var next = copy saved
  for write in writes {
    if write.made_at() is some(instant) {
      next.observe_raise(write.process.id, write.bias, instant)
    }
  }

  next
}

// Adds when each of these processes was carried.
fn with_carries(saved: Ledger, carries: [Carry]) -> Ledger {
  claim result.has_same_starts(saved)

  var next = copy saved
  for carry in carries {
    if carry.made_at is some(instant) { next.observe_raise(carry.process.id, carry.bias, instant) }
  }

  next
}

// Without this, the owner could set a bias that we've just replaced or been refused, and the next
// run would take it for ours and lower it.
fn settle(seen: Snapshot, folder: Path) {
  proved require every b, later in seen.survey.processes {
    every a in 0..b { seen.survey.processes[a].id != later.id }
  }

  claim before Ledger.save(now, _) { keeps_the_unseen(now, seen.saved, seen.survey) }
  claim before Ledger.save(now, _) {
    has_starts_of(now, seen.saved.with_heirs(seen.survey), seen.survey)
  }

  var next = seen.saved.with_heirs(seen.survey)
  next.settle(seen.survey.processes)

  // The ledger that's there holds every start, so a failure needn't cost the round its report.
  if next != seen.saved {
    next.save(folder) catch _ {}
  }
}

// After a refusal, it stops at the first write to another group, which may have counted on that
// one.
fn write_biases(targets: [Target]) -> List<Write> {
  claim has_refused_write() or every target in targets { is_attempted(target) }
  claim has_failed_write() == any write in result { not write.is_made() }

  var writes = List<Write>(), refused_group: Size? = none
  for target in targets {
    group = target.process.group()
    if refused_group is not none and group is not none and group != refused_group { break }

    outcome: moves.Outcome = match take Kernel.set_bias(target.process, target.wanted) {
      :done(instant) => :made(instant)
      :stale => continue
      :refused(why) => {
        refused_group = refused_group else group
        :refused(why)
      }
      else => :unanswered
    }

    writes.push(Write { process: target.process, bias: target.wanted, outcome })
  }

  writes
}

// Makes one plan and carries it out. In a round's first attempt, `stuck` is none.
fn attempt(wishes: Rules, folder: Path, stuck: read Stuck?) -> Attempt {
  // No bias is written below its start.
  claim before Kernel.set_bias(process, bias) {
    last ledger.load returned was
      and last measure returned seen
      and bias >= was.as_of(seen.survey).start_of(process.id, process.bias)
  }

  // A process is only put in more danger if the owner asked for it to go before something. That
  // leaves out a bystander, and one that's only on the right of `before`.
  claim before Kernel.set_bias(process, bias) {
    if bias > process.bias {
      process.matched.first() is some(group) and wishes.asks_to_go_first(group)
    }
  }

  // Nor is a process that the kernel would never kill.
  claim before Kernel.set_bias(process, bias) {
    if process.is_exempt() or process.bias == -1000 { bias <= process.bias }
  }

  // Nor does `others` raise a process that's protected, or that another name matches.
  claim before Kernel.set_bias(process, bias) {
    if bias > process.bias and wishes.others is some(rest) and process.group() == rest.group {
      last ledger.load returned was
        and last Kernel.survey returned :ok(seen)
        and seen.processes.has(process)
        and not others.is_protected(was.as_of(seen), process)
        and every group in process.matched { group == rest.group }
    }
  }

  // No process is raised above the cap of the name that it counts as.
  claim before Kernel.set_bias(process, bias) {
    if bias > process.bias {
      process.matched.first() is some(group) and bias <= wishes.groups[group].cap
    }
  }

  // Nor is one that's known to share its bias with a process of another name.
  claim before Kernel.set_bias(process, bias) {
    if bias > process.bias {
      last ledger.load returned was
        and last measure returned seen
        and identical(seen.saved, was)
        and not sharing.held(seen).has(process.id)
    }
  }

  // What's written is the plan for the owner's rules, the kernel's survey and the saved ledger.
  claim before Kernel.set_bias(process, bias) {
    last plan.targets returned targets
      and any target in targets { target.process == process and target.wanted == bias }
  }

  claim before plan.targets(planned_for, snapshot, stuck_ids) {
    planned_for == wishes
      and last Kernel.survey returned :ok(seen)
      and last ledger.load returned was
      and last measure returned measured
      and identical(snapshot, measured)
      and identical(snapshot, others.sort_out(wishes, seen, was))
      and every process in snapshot.survey.processes {
        stuck_ids.has(process.id) == (stuck is some(given) and given.has(process.id))
      }
  }

  // No write that it calls for is left out, unless another was refused.
  claim if succeeds and not has_refused_write() {
    last plan.targets returned targets
      and every target in targets { target.wanted == target.process.bias or is_attempted(target) }
  }

  // Before each write, the ledger on disk holds the start of every process in the plan.
  claim before Kernel.set_bias(_, _) { remember returned _ }
  claim before Kernel.set_bias(_, _) {
    last ledger.load returned was
      and last measure returned seen
      and last plan.targets returned targets
      and if Ledger.save called {
        last Ledger.save(now, _) returned _
          and every target in targets { leads_back(now, seen.survey.boot, target) }
      } else {
        every target in targets { leads_back(was, seen.survey.boot, target) }
      }
  }

  // So does the ledger that `take_back` goes by.
  claim if succeeds and not result.carries.is_empty() {
    last remember returned was and result.snapshot.saved.has_same_starts(was)
  }

  // Each save keeps the start of a process that's out of sight.
  claim before Ledger.save(now, _) {
    last measure returned seen
      and if remember returned _ {
        last remember returned was and keeps_the_unseen(now, was, seen.survey)
      } else {
        last ledger.load returned was and keeps_the_unseen(now, was, seen.survey)
      }
  }

  // A save after the writes keeps those starts, whichever of the writes took effect, and only adds
  // those of heirs.
  claim before Ledger.save(now, _) {
    if Kernel.set_bias called {
      last remember returned was
        and last measure returned seen
        and last with_writes returned timed
        and timed.has_same_starts(was)
        and has_starts_of(now, timed.with_heirs(seen.survey), seen.survey)
    }
  }

  // The round is judged by the kernel's latest answer, which comes after every write.
  claim if succeeds {
    last Kernel.survey returned :ok(seen)
      and last measure(_, known) returned _
      and result.snapshot == others.sort_out(wishes, seen, known)
  }

  claim after Kernel.set_bias(_, _) returned _ { Kernel.survey called }

  // A write that fails is never passed over.
  claim if succeeds {
    has_failed_write() == any write in result.writes { not write.is_made() }
  }

  snapshot = measure(wishes, ledger.load(folder))
  stuck_ids =
    snapshot.survey.processes.map(process => process.id).filter(id => stuck?.has(id) == true)
  targets = plan.targets(wishes, snapshot, stuck_ids)
  due = plan.writes(targets)
  if due.is_empty() {
    // An earlier attempt has saved the starts, so a failing disk needn't cost the round its report.
    if stuck is none { _ = remember(targets, snapshot, folder) }
    return Attempt { writes: [], carries: [], snapshot }
  }

  pending = remember(targets, snapshot, folder)
  writes = write_biases(due)

  // Even a write that's dropped as stale shows that the first survey is out of date.
  latest = measure(wishes, with_writes(pending, writes))
  carries = sharing.carries(snapshot.survey, writes, latest.survey)
  if carries.is_empty() and writes.all(write => write.outcome is not :unanswered) {
    settle(latest, folder)
  }

  Attempt { writes, carries, snapshot: latest }
}

// Takes back each write that may have carried a process that it isn't known to share its bias with.
// That's done one at a time, and whoever follows is a sharer. It needs no save first, since any
// ledger leads a start back to itself.
fn take_back(wishes: Rules, made: Attempt, folder: Path) -> TakeBack {
  // It only lowers a process that the attempt wrote to, and only to its start.
  claim before Kernel.set_bias(process, bias) {
    bias < process.bias
      and bias == made.snapshot.saved.start_of(process.id, process.bias)
      and any write in made.writes {
        write.process.id == process.id and write.bias == process.bias
      }
  }

  // Its saves keep every start, and only add those of heirs.
  claim before Ledger.save(now, _) {
    if measure called {
      last measure returned seen
        and seen.saved.has_same_starts(made.snapshot.saved)
        and keeps_the_unseen(now, seen.saved, seen.survey)
        and has_starts_of(now, seen.saved.with_heirs(seen.survey), seen.survey)
    } else {
      now.has_same_starts(made.snapshot.saved)
    }
  }

  claim if succeeds {
    has_failed_write() == any write in result.writes { not write.is_made() }
  }

  saved = made.snapshot.saved
  var known = with_carries(saved, made.carries), writes = List<Write>()
  var unexplained = made.carries.filter(carry => not made.writes.any(write => {
    sharing.could_carry(write, carry) and known.are_joined(write.process.id, carry.process.id)
  }))

  for write in reverse made.writes {
    start = saved.start_of(write.process.id, write.bias)
    suspects = unexplained.filter(carry => sharing.could_carry(write, carry))
    if suspects.is_empty() or start == write.bias { continue }

    process = Process { ..copy write.process, bias: write.bias }
    writes.extend(write_biases([Target { process, start, wanted: start }]))
    for suspect in suspects {
      if Kernel.read_bias(suspect.process.id) == :ok(start) {
        known.join(process, suspect.process)
        unexplained.retain(carry => carry.process.id != suspect.process.id)
      }
    }
  }

  // The next plan has to know who shares, or it would make the same write.
  if known.sharers != saved.sharers { known.save(folder) }
  latest = measure(wishes, known)
  settle(latest, folder)
  TakeBack {
    carries: sharing.carries(made.snapshot.survey, writes, latest.survey),
    writes,
    new_sharers: latest.saved.sharers.keys().filter(id => not saved.sharers.has(id)),
  }
}

fn moves_of(writes: [Write], carries: [Carry]) -> List<Move> {
  writes.map(write => Move.written(write)) + carries.map(carry => Move.carried(carry))
}

// The caller has to hold the lock on `folder`, where the ledger is.
pub fn enforce(wishes: Rules, folder: Path) -> Round {
  // Every write and every save is covered by the claims on `attempt` and `take_back`.
  claim never uses Kernel.set_bias except [attempt, take_back]
  claim never uses Ledger.save except [attempt, take_back]
  claim before attempt(planned_for, _, _) { planned_for == wishes }
  claim before take_back(_, undone, _) { last attempt returned made and undone == made }

  // It goes on until a plan has been carried out with no refusal and nobody carried, and is
  // judged after that.
  claim if succeeds {
    last attempt returned final
      and not final.calls_for_a_new_plan()
      and result.snapshot == final.snapshot
  }

  // A write that fails is never passed over.
  claim if succeeds {
    has_failed_write() == any write in result.writes() { not write.is_made() }
  }

  var latest = attempt(wishes, folder, none), made = moves_of(latest.writes, [])
  var stuck = Stuck.all_but(latest.snapshot.survey.processes)

  // This ends, since a later attempt only writes to processes that aren't stuck. Each setback costs
  // one of those a chance or shows it to be a sharer, and neither can happen to it for ever.
  while latest.calls_for_a_new_plan() {
    if not latest.carries.is_empty() {
      undone = take_back(wishes, latest, folder)
      made += moves_of([], latest.carries) + moves_of(undone.writes, undone.carries)
      stuck.note_carries(latest.carriers(), undone.new_sharers)
      stuck.note_failures(undone.writes)
    }

    stuck.note_failures(latest.writes)
    latest = attempt(wishes, folder, stuck)
    made += moves_of(latest.writes, [])
  }

  Round { moves: made, snapshot: latest.snapshot }
}
