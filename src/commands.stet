// What each command does. Those that end return whether all is as the owner wishes.
import error
import io
import system { Disk }
import tasks
import ./keeper { Round }
import ./kernel { Kernel, ProcessId }
import ./ledger
import ./moves { Move }
import ./news { News }
import ./others { Snapshot }
import ./plan
import ./report
import ./rules { Rules }
import ./verdicts

// Two runs at once would take each other's raises for starting points.
fn lock(folder: Path) -> io.Lock {
  io.make_private_folders(folder)
  io.lock("{folder}/", 2s) catch io.Error { reason: :busy, .. } {
    fail error.other("another oomorder is using {folder.display()}")
  }
}

// A user's runtime folder is removed when they log out, and a lock doesn't carry over to a new one.
fn renew_lock(edit held: io.Lock, folder: Path) {
  if io.stat(folder) is some(now)
      and Disk.stat_file(held.file) is :ok(locked)
      and locked.is_same_file(now) {
    return
  }

  held = lock(folder)
  Log.line("oomorder: {folder.display()} was removed, and with it the starting biases")
}

spec fn is_none_unmet(findings: [verdicts.Finding]) -> Bool {
  every finding in findings { finding.verdict is not :unmet(_, _) }
}

// Returns whether no preference is unmet.
fn print_report(wishes: Rules, snapshot: Snapshot, made: [Move]) -> Bool {
  items = report.items(wishes, snapshot, made)
  for item in items { Stdout.write(item.line(wishes, snapshot.survey)) }
  not items.any(item => item.is_unmet())
}

spec fn is_in_sight(ids: [ProcessId], round: Round) -> Bool {
  every id in ids {
    any process in round.snapshot.survey.processes { process.id == id }
  }
}

// Returns whether the round could measure each of these processes.
fn print_unseen(raised: [ProcessId], round: Round) -> Bool {
  claim result == is_in_sight(raised, round)

  unseen = raised.filter(id => round.snapshot.survey.processes.all(process => process.id != id))
  for id in unseen { Stdout.write(report.unseen_line(id)) }
  unseen.is_empty()
}

pub fn check(wishes: Rules, folder: Path) -> Bool {
  claim Kernel.set_bias never called
  claim never uses files except [files.read]
  claim if succeeds {
    last Kernel.survey returned :ok(survey)
      and last ledger.load returned was
      and last verdicts.findings(judged, judged_snapshot, writes) returned findings
      and judged == wishes
      and judged_snapshot == others.sort_out(wishes, survey, was)
      and writes.is_empty()
      and result == is_none_unmet(findings)
  }

  snapshot = keeper.measure(wishes, ledger.load(folder))
  Console.print(report.victim_table(wishes, plan.targets(wishes, snapshot, [])))
  print_report(wishes, snapshot, [])
}

pub fn apply(wishes: Rules, folder: Path) -> Bool {
  // All is well just when no write has failed and no preference is unmet.
  claim if succeeds {
    last keeper.enforce returned round
      and last verdicts.findings(judged, judged_snapshot, writes) returned findings
      and judged == wishes
      and judged_snapshot == round.snapshot
      and writes == round.writes()
      and result == (not keeper.has_failed_write() and is_none_unmet(findings))
  }

  _lock = lock(folder)
  round = keeper.enforce(wishes, folder)
  print_report(wishes, round.snapshot, round.moves) and round.is_fully_written()
}

pub fn restore(folder: Path) -> Bool {
  // All is well just when no write has failed and no raised process is out of sight.
  claim if succeeds {
    last keeper.enforce returned round
      and last ledger.load returned saved
      and result == (not keeper.has_failed_write() and is_in_sight(saved.raised(), round))
  }

  _lock = lock(folder)
  var known = Set.of(ledger.load(folder).raised())
  loop {
    invariant not keeper.has_failed_write()

    round = keeper.enforce(Rules.empty(), folder)
    for change in moves.net_changes(round.moves) { Stdout.write(report.change_line(change)) }
    is_written = round.is_fully_written()
    raised = ledger.load(folder).raised()
    if not is_written or raised.all(id => known.has(id)) {
      return print_unseen(raised, round) and is_written
    }

    // An heir that began just before its parent was lowered is only found afterward.
    known.extend(raised)
  }
}

// Runs until it's stopped, and leaves the biases in place then. Only the first round can fail it,
// since later ones are likeliest to fail when memory is short, which is when they're needed.
pub fn watch(wishes: Rules, folder: Path, interval: Duration) {
  var held = lock(folder), log = News(), last_failure: Text? = none
  log.tell(wishes, keeper.enforce(wishes, folder))
  while tasks.sleep(interval) is :woke {
    round = {
      renew_lock(edit held, folder)
      keeper.enforce(wishes, folder)
    } catch e {
      if last_failure != "{e}" { Log.line("oomorder: the order is unconfirmed for now: {e}") }
      last_failure = "{e}"
      log.forget()
      continue
    }

    last_failure = none
    log.tell(wishes, round)
  }
}
