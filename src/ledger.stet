// Remembers where each raised bias started. Without that, a later run would take our own raises for
// starting points, and biases could only ever climb.
import error
import io
import json { Json }
import ./badness { Bias }
import ./kernel { Instant, Process, ProcessId, Survey }

// An entry is saved before its bias is written, so the process may have either `was` or `wanted`.
// Each of those has an instant by which the process had got it, if it's a raise and that's known.
// It may also have any in `carried_to`, if it shares its bias with another that's being written.
data Entry {
  start: Bias,
  was: Bias,
  wanted: Bias,
  was_since: Instant? = none,
  wanted_since: Instant? = none,
  carried_to: List<Bias> = [],
} where start <= was, start <= wanted

fn Entry.is_raised(self) -> Bool {
  @was > @start or @wanted > @start or not @carried_to.is_empty()
}

fn Entry.is_ours(self, bias: Bias) -> Bool {
  bias == @was or bias == @wanted or (bias > @start and @carried_to.has(bias))
}

fn Entry.since(self, bias: Bias) -> Instant? {
  if bias == @was { @was_since } else if bias == @wanted { @wanted_since } else { none }
}

// Only `was` and `wanted` have instants, so a bias that the process was carried to has to become
// `wanted` to get one. The write of the old `wanted` may still land, so that stays ours.
fn Entry.take_as_wanted(edit self, carried: Bias) {
  require carried >= @start

  @carried_to.push(@wanted)
  @wanted = carried
}

// A process that was seen to share its bias. All that share one have the same `anchor`, which is
// the process whose write first showed it. It only serves as a label, and may have ended since.
pub data Sharer { name: Text, anchor: ProcessId }

// Earlier versions saved it by this name.
pub Sharer is Json { anchor as "set" }

pub type Ledger {
  boot: Text,
  entries: Map<ProcessId, Entry>,
  pub readonly sharers: Map<ProcessId, Sharer> = Map(),
}

pub Ledger is Json { is_saved = true }

pub fn Ledger.new(boot: Str) -> Ledger { Ledger { boot, entries: Map() } }

// A bias that isn't our doing is a starting point, even if it replaced one of ours.
pub fn Ledger.start_of(self, id: ProcessId, bias: Bias) -> Bias {
  claim result <= bias

  entry = @entries.get(id) else return bias
  if entry.is_ours(bias) { entry.start } else { bias }
}

// Notes that a process is about to be given the bias `wanted`, and that writes to other processes
// may give it any of `nearby`.
pub fn Ledger.record(edit self, process: Process, start: Bias, wanted: Bias, nearby: [Bias] = []) {
  require start <= process.bias, start <= wanted

  // The start is remembered whether or not the write then happens.
  claim @start_of(process.id, process.bias) == start and @start_of(process.id, wanted) == start
  claim every bias in nearby { @start_of(process.id, bias) == min(start, bias) }
  claim every other: ProcessId {
    every bias: Bias {
      if other != process.id { @start_of(other, bias) == (old self).start_of(other, bias) }
    }
  }

  was_since = @entries.get(process.id)?.since(process.bias)
  carried_to = nearby.filter(bias => bias > start and bias != process.bias and bias != wanted)
  entry = Entry { start, was: process.bias, wanted, was_since, carried_to }

  // The child of a raised process has an entry even at its start. Without one, it would pass for a
  // new heir if the owner gave it its parent's bias.
  if entry.is_raised()
      or @entries.any((id, each) => id.pid == process.parent and each.is_raised()) {
    @entries[process.id] = entry
  } else {
    _ = @entries.swap_remove(process.id)
  }
}

pub spec fn Ledger.has_same_starts(self, other: Ledger) -> Bool {
  @boot == other.boot and every id: ProcessId {
    @entries.has(id) == other.entries.has(id)
      and every bias: Bias { @start_of(id, bias) == other.start_of(id, bias) }
  }
}

// Notes that a process had this bias by `instant`, if it's our raise and has no instant yet. That's
// what lets a child that begins later be known for an heir.
pub fn Ledger.observe_raise(edit self, id: ProcessId, bias: Bias, instant: Instant) {
  claim @has_same_starts(old self)

  edit entry = @entries.get(id) else return
  if bias == entry.start or entry.since(bias) is not none { return }
  if bias == entry.was {
    entry.was_since = instant
  } else if entry.is_ours(bias) {
    if bias != entry.wanted { entry.take_as_wanted(bias) }
    entry.wanted_since = instant
  }
}

// Whether `child` has the bias that we gave `parent`, began after the parent got it, and has the
// parent's start.
spec fn Ledger.is_heir(self, child: Process, parent: ProcessId) -> Bool {
  child.parent == parent.pid
    and @entries.get(parent) is some(given)
    and given.since(child.bias) is some(since)
    and child.id.began_after(since)
    and @start_of(child.id, child.bias) == given.start
}

// Whether each start is as it was in `earlier`, apart from those of heirs that had no entry there.
spec fn Ledger.only_adds_heirs(self, earlier: Ledger, processes: [Process]) -> Bool {
  every id: ProcessId {
    every bias: Bias {
      @start_of(id, bias) == earlier.start_of(id, bias)
        or (not earlier.entries.has(id) and any child in processes {
          child.id == id
            and child.bias == bias
            and any parent in processes { @is_heir(child, parent.id) }
        })
    }
  }
}

// Gives its parent's start to each new process that has inherited a raise of ours.
pub fn Ledger.with_heirs(self, survey: Survey) -> Ledger {
  claim result.only_adds_heirs(self, survey.processes)
  claim result.boot == @boot

  // A raise has no instant if an older version made it, or its round was cut short.
  var next = copy self
  for process in survey.processes { next.observe_raise(process.id, process.bias, survey.at) }

  // Parents come first, so that an heir can pass its start on.
  var elders = Map<Int, ProcessId>()
  for process in survey.processes.sorted_by(each => (each.id.started, each.id.pid)) {
    invariant next.only_adds_heirs(self, survey.processes)
    invariant every id: ProcessId {
      if @entries.has(id) { next.entries.has(id) }
    }

    invariant every pid, id in elders {
      id.pid == pid and any each in survey.processes { each.id == id }
    }

    if not next.entries.has(process.id)
        and elders.get(process.parent) is some(parent)
        and next.entries.get(parent) is some(given)
        and given.since(process.bias) is some(since)
        and process.id.began_after(since) {
      next.entries[process.id] = Entry {
        start: given.start,
        was: process.bias,
        wanted: process.bias,
        was_since: since,
        wanted_since: none,
        carried_to: [],
      }
    }

    elders[process.id.pid] = process.id
  }

  next
}

// Notes the biases that these processes have once no write is under way.
pub fn Ledger.settle(edit self, processes: [Process]) {
  proved require every b, later in processes {
    every a in 0..b { processes[a].id != later.id }
  }

  // Each keeps its start, and from now on any other bias that it's found with is someone else's.
  claim every process in processes { @is_settled(old self, process) }
  claim every other: ProcessId {
    if processes.all(process => process.id != other) {
      @entries.get(other) == (old @entries).get(other)
    }
  }

  claim @boot == old @boot

  for at, process in processes {
    invariant every done in processes[..at] { @is_settled(old self, done) }
    invariant every other: ProcessId {
      if processes[..at].all(done => done.id != other) {
        @entries.get(other) == (old @entries).get(other)
      }
    }

    @record(process, @start_of(process.id, process.bias), process.bias)
  }
}

spec fn Ledger.is_settled(self, earlier: Ledger, process: Process) -> Bool {
  every bias: Bias {
    @start_of(process.id, bias)
      == if bias == process.bias { earlier.start_of(process.id, bias) } else { bias }
  }
}

pub fn Ledger.forget(edit self, ended: [ProcessId]) {
  claim every id: ProcessId {
    @entries.get(id) == if ended.has(id) { none } else { (old @entries).get(id) }
  }

  claim @boot == old @boot

  for id in ended {
    _ = @entries.swap_remove(id)
    _ = @sharers.swap_remove(id)
  }
}

// Notes that `follower` shares its bias with `process`.
pub fn Ledger.join(edit self, process: Process, follower: Process) {
  claim @has_same_starts(old self)

  anchor = @sharers.get(process.id)?.anchor else process.id
  for each in [process, follower] { @sharers[each.id] = Sharer { name: each.name, anchor } }
}

pub fn Ledger.are_joined(self, one: ProcessId, other: ProcessId) -> Bool {
  @sharers.get(one) is some(sharer) and @sharers.get(other)?.anchor == sharer.anchor
}

pub fn Ledger.tracked(self) -> List<ProcessId> {
  @entries.keys() + @sharers.keys().filter(id => not @entries.has(id))
}

// The processes that may be above their starts.
pub fn Ledger.raised(self) -> List<ProcessId> {
  @entries.keys().filter(id => @entries[id].is_raised())
}

// After the machine restarts, the same ids can name other processes.
pub fn Ledger.for_boot(self, boot: Str) -> Ledger {
  if boot == @boot { self } else { Ledger(boot) }
}

// The ledger that gives the starts of the processes in this survey.
pub fn Ledger.as_of(self, survey: Survey) -> Ledger { @for_boot(survey.boot).with_heirs(survey) }

pub fn load(folder: Path) -> Ledger {
  // What was saved reads back, and only a file that's missing counts as an empty ledger.
  claim every ledger: Ledger {
    if last io.read returned saved and json.spells(saved, ledger) { succeeds and result == ledger }
  }

  claim if succeeds {
    io.read returned _ or io.read failed io.Error { reason: :missing, .. }
  }

  file: Path = "{folder}/ledger.json"
  saved = io.read(file) catch io.Error { reason: :missing, .. } { return Ledger("") }
  json.decode_saved<Ledger>(saved) catch _ {
    fail error.other("{file.display()} is damaged. Remove it to start from the present biases")
  }
}

pub fn Ledger.save(self, folder: Path) {
  claim if succeeds { io.save returned _ }
  claim before io.save(_, saved, durable) { durable and json.spells(saved, self) }

  io.save("{folder}/ledger.json", json.encode(self))
}
