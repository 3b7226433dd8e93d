// Drawn histories of a machine, judged by what the fake kernel knows and the tool can't see.
import clock
import sim
import system { FakeDisk, FakeStdout }
import ./badness { Bias }
import ./commands
import ./fake_kernel { FakeKernel, Task }
import ./harness { printed }
import ./kernel { Kernel, ProcessId }
import ./ledger
import ./rules

with Kernel = FakeKernel.new(),
  Fs, Disk, FileInfo, FileControl = FakeDisk.new(),
  Stdout, Console = FakeStdout.new(),
  Random = clock.FakeRandom.new()

// `growth` is in percent.
table Name  | growth: Int {
  a         | 0
  b         | 50
  c         | 10
  bystander | 0
}

// `pairs` is the whole order, worked out by hand, with o for the others. With no rules, the command
// is `restore`.
table Wishes | text: Str                | pairs: Str {
  chain      | "a before b before c"    | "ab ac bc"
  reversed   | "c before b before a"    | "cb ca ba"
  fork       | "a before b\na before c" | "ab ac"
  join       | "a before c\nb before c" | "ac bc"
  guarded    | "a before others before c\nb before c\nothers grows 0%" | "ao ac oc bc"
  spared     | "a before b before others\nc before others\nothers grows 0%" | "ab ao bo co"
  nothing    | ""                       | ""
}

fn Wishes.puts(self, first: Task, later: Task) -> Bool {
  @pairs.words().has("{first.name}{later.name}")
}

// These caps are low enough to matter.
type LowCap = Int where 0 <= it <= 400
type Caps { a: LowCap? = none, b: LowCap? = none, c: LowCap? = none, others: LowCap? = none }

fn Caps.of(self, name: Str) -> LowCap? {
  match name {
    "a" => @a
    "b" => @b
    "c" => @c
    "o" | "others" => @others
    else => none
  }
}

fn Caps.most(self, task: Task) -> Int { @of(task.name) else 1000 }

fn Wishes.run(self, caps: Caps = Caps {}) -> Bool {
  if self is :nothing { return commands.restore("state") }
  growths = [Name.a, :b, :c].map(name => "{name.name} grows {name.growth}%")
  cap_lines = ["a", "b", "c", "others"]
    .filter(name => @text.words().has(name))
    .filter_map(name => caps.of(name).map(cap => "{name} at most {cap}"))
  commands.apply(rules.parse("{@text}\n{(growths + cap_lines).join("\n")}"), "state")
}

// With these sizes, there's range for the whole order above starts of up to 300.
type Mib = Int where 0 <= it <= 200
type Mapped = Int where 0 <= it <= 50

table Start | bias: Bias {
  usual     | 0
  raised    | 300
  sheltered | -900
  exempt    | -1000
  doomed    | 1000
}

type Pid = Int where 101 <= it <= 105

type Event =
  | spawn(Pid, Name, Mib, Start)
  | map_files(Pid, Mapped)
  | resize(Pid, Mib)
  | end(Pid)
  | lock(Pid)
  | unlock_all
  | hide(Pid)
  | show_all
  | restart
  | wish(Wishes)

fn begin() -> Wishes {
  for (name, mib) in [("a", 10), ("b", 60), ("c", 150)] { _ = Kernel.spawn(name, mib) }
  :chain
}

fn happen(event: Event, edit wishes: Wishes) {
  match event {
    :spawn(pid, name, mib, start) => _ = Kernel.spawn(name.name, mib, start.bias, pid)
    :resize(pid, mib) => Kernel.resize(pid, mib)
    :map_files(pid, mib) => Kernel.map_files(pid, mib)
    :end(pid) => Kernel.end(pid)
    :lock(pid) => Kernel.lock(pid)
    :unlock_all => Kernel.unlock_all()
    :hide(pid) => Kernel.hide(pid)
    :show_all => Kernel.show_all()
    :restart => Kernel.restart()
    :wish(other) => wishes = other
  }
}

fn expect_starts_known() {
  saved = ledger.load("state").for_boot(Kernel.boot())
  for pid, task in Kernel.running() {
    expect saved.start_of(ProcessId { pid, started: task.started }, task.bias) == task.start
  }
}

fn expect_restored() {
  Kernel.unlock_all()
  Kernel.show_all()
  expect commands.restore("state") and Kernel.is_as_it_started()
}

// The tasks that are in sight, each with the name o if it counts as one of the others.
fn in_sight() -> List<Task> {
  Kernel.running().values().filter(task => not task.is_hidden).map(task => {
    floor = if task.bias == task.start { 50 } else { 25 }
    is_other = task.name == "bystander" and task.start >= 0 and task.mib > floor
    Task { ..task, name: if is_other { "o" } else { task.name } }
  })
}

fn grown(task: Task) -> Task {
  if task.name == "o" { return task }
  name = Name.from_name(task.name) else panic("each task has a Name")
  Task { ..task, mib: task.mib * (100 + name.growth) / 100 }
}

fn evicted(task: Task) -> Task { Task { ..task, mib: task.mib - task.mapped, mapped: 0 } }

// Whether a bias of 1000 would put `first` clearly ahead of where `later` starts.
fn is_in_reach(first: Task, later: Task) -> Bool {
  first.start != -1000 and first.mib + 1000 >= later.mib + later.start + 3
}

fn any_pair(wishes: Wishes, running: [Task], is_found: fn(Task, Task) -> Bool) -> Bool {
  running.any(first => running.any(later => wishes.puts(first, later) and is_found(first, later)))
}

// Whether some biases put each first process clearly ahead, and leave the locked ones as they are.
// It starts from the lowest, and pushes up whichever is behind.
fn can_be_secured(wishes: Wishes, caps: Caps, running: [Task]) -> Bool {
  var tried =
    running.map(task => Task { ..task, bias: if task.is_locked { task.bias } else { task.start } })
  for _ in 0..tried.size {
    for at in 0..tried.size {
      rivals = tried.filter(later => wishes.puts(tried[at], later))
      needed = rivals.map(later => later.mib + later.bias + 3 - tried[at].mib).max() else continue
      if needed <= tried[at].bias { continue }
      if tried[at].is_locked or needed > caps.most(tried[at]) { return false }
      tried[at].bias = needed
    }
  }

  true
}

// `planned` and `running` have the same tasks, from before and after a round. Each raise has to be
// one that the process needs for a pair of its own.
fn expect_caps_kept(wishes: Wishes, caps: Caps, planned: [Task], running: [Task]) {
  ended_up = List.filled_by(running.size, at => Task { ..running[at], name: planned[at].name })
  for task in ended_up.filter(task => not task.is_locked and task.bias != task.start) {
    expect task.bias <= caps.most(task)

    // A pair that's out of reach raises nobody.
    expect ended_up.any(later => {
      wishes.puts(task, later) and task.mib + task.bias >= later.mib + later.bias + 3
    })
  }
}

// `planned` and `running` are the tasks in sight before and after a round. One of the others can
// drop out as it's lowered, so the plan goes by who counted beforehand.
data Played {
  planned: List<Task>,
  running: List<Task>,
  is_well: Bool,
  is_ordered: Bool,
  is_refused: Bool,
}

// Runs a round, and checks what holds in every history: it keeps its word, the starts and the caps.
fn play_round(wishes: Wishes, caps: Caps) -> Played {
  _ = printed()
  planned = in_sight()
  is_well = wishes.run(caps)
  is_refused = printed().contains("FAILED to set")
  running = in_sight()
  is_ordered = not any_pair(wishes, running, (first, later) => first.score() <= later.score())
  is_left_raised = wishes is :nothing and not Kernel.is_as_it_started()
  expect is_well == (is_ordered and not is_refused and not is_left_raised)
  expect_starts_known()
  expect_caps_kept(wishes, caps, planned, running)
  Played { planned, running, is_well, is_ordered, is_refused }
}

fn expect_good_round(wishes: Wishes, caps: Caps = Caps {}) {
  Played { planned, running, is_refused, .. } = play_round(wishes, caps)
  for at, task in running {
    if not task.is_locked and not planned.any(later => wishes.puts(planned[at], later)) {
      expect task.bias == task.start
    }
  }

  killable = running.filter(task => task.start != -1000)
  is_securable = can_be_secured(wishes, caps, planned.filter(task => task.start != -1000))
  if is_securable {
    expect not any_pair(wishes, killable, (first, later) => first.score() <= later.score())
  }

  if running.any(task => task.is_locked) { return }
  expect not is_refused

  // A cap only costs room if it puts a pair out of reach, or a process has reached it.
  for at, task in planned {
    if caps.of(task.name) is some(cap) and (not is_securable or running[at].bias >= cap) { return }
  }

  // Passing a rival that starts high may use up the range. One that's out of reach costs nothing.
  if any_pair(wishes, planned, (first, later) => later.start > 300 and is_in_reach(first, later)) {
    return
  }

  expect not any_pair(wishes, running, (first, later) => {
    is_in_reach(first, later) and evicted(first).score() <= grown(later).score()
  })
}

// A machine on which a round follows each step. `before_round` is how the last one found it.
type History { wishes: Wishes, caps: Caps = Caps {}, before_round: Map<Int, Task> = Map() }

type Step = happen(Event) | set_by_hand(Pid, Start) | undo_by_hand(Pid)

fn History.round(edit self) {
  @before_round = Kernel.running()
  expect_good_round(@wishes, @caps)
}

fn History.step(edit self, step: Step) {
  match step {
    :happen(event) => happen(event, edit @wishes)
    :set_by_hand(pid, start) => set_by_hand(pid, start.bias)
    :undo_by_hand(pid) => if @before_round.get(pid) is some(task) { set_by_hand(pid, task.bias) }
  }

  @round()
}

test "through any history, each round keeps the starts, the order and its word" (
  steps: List<Step>,
) {
  var history = History { wishes: begin() }
  history.round()
  for step in steps { history.step(step) }
  expect_restored()
}

// Nobody could tell that a bias had been set to what it already was, or away and back out of sight.
fn set_by_hand(pid: Int, bias: Bias) {
  Kernel.show_all()
  if Kernel.bias(pid) != bias { Kernel.set_by_hand(pid, bias) }
}

// Each round gives a, b and c new sizes, and says which of them refuse writes.
type Resized { mib: Mib, is_locked: Bool }

test "whichever raises and reductions are refused, an order that can be secured is" (
  wishes: Wishes,
  rounds: List<[Resized; 3]>,
) {
  _ = begin()
  for round in rounds {
    Kernel.unlock_all()
    for at, resized in round {
      Kernel.resize(101 + at, resized.mib)
      if resized.is_locked { Kernel.lock(101 + at) }
    }

    expect_good_round(wishes)
  }

  expect_restored()
}

type Job { mib: Mib, by_hand: Start? }

test "however the others grow, shrink and are set by hand, just those that count are raised" (
  rounds: List<Job>,
) {
  _ = begin()
  job = Kernel.spawn("bystander", 0)
  for round in rounds {
    Kernel.resize(job, round.mib)
    if round.by_hand is some(start) { set_by_hand(job, start.bias) }
    expect_good_round(:guarded)
  }

  expect_restored()
}

test "however the caps change, each round keeps them, and gives the order if they allow it" (
  first_wishes: Wishes,
  first_caps: Caps,
  steps: List<(Caps?, Step)>,
) {
  _ = begin()
  _ = Kernel.spawn("bystander", 80)
  var history = History { wishes: first_wishes, caps: first_caps }
  history.round()
  for (new_caps, step) in steps {
    if new_caps is some(caps) {
      history.caps = caps
      history.round()
    }

    history.step(step)
  }

  expect_restored()
}

type FewEvents = List<Event> where it.size <= 6

test "through any history, kills and failures never lose a start" (events: FewEvents) {
  var wishes = begin()

  // keeper.tests says why late writes are left out.
  simulate(
    except: [:late_request],
    () => for event in events {
      happen(event, edit wishes)
      sim.with_crashes(() => {
        _ = wishes.run() catch _ {}
      })
    },
  )

  expect_starts_known()
  expect_restored()
}

// In a family's history, processes begin as children, and several steps may come between rounds.
// A `Member` picks one of the running processes, since there's no telling what their pids will be.
type Member = Int where 0 <= it <= 7

type FamilyMove =
  | fork(Member, Name, Mib)
  | resize(Member, Mib)
  | end(Member)
  | shelter(Member)  // It's set by hand to a bias that the tool never raises to.

// Each such history adds moves of its own. It can't filter one long list of them by a `where`,
// since the lists that are drawn then come out far shorter.
type FamilyStep<Own> = common(FamilyMove) | own(Own)

// `parents` has the parent of each process that began since the last round.
type Family { wishes: Wishes, caps: Caps = Caps {}, parents: Map<Int, Int> = Map() }

fn pid_of(member: Member) -> Int {
  pids = Kernel.running().keys()
  pids[member % pids.size]
}

// Nothing is left to show where the biases of these new children came from.
fn Family.disown(self, parent: Int) {
  for child, its_parent in @parents {
    if its_parent == parent and Kernel.bias(child) is some(bias) {
      Kernel.set_by_hand(child, bias)
      @disown(child)
    }
  }
}

fn Family.make(edit self, move: FamilyMove) {
  match move {
    :fork(member, name, mib) => {
      parent = pid_of(member)
      @parents[Kernel.fork(parent, name.name, mib)] = parent
    }
    :resize(member, mib) => Kernel.resize(pid_of(member), mib)
    :end(member) => if Kernel.running().size > 1 {
      @disown(pid_of(member))
      Kernel.end(pid_of(member))
    }
    :shelter(member) => {
      if @parents.has(pid_of(member)) { @disown(pid_of(member)) }
      set_by_hand(pid_of(member), -900)
    }
  }
}

type HeirMove =
  | lock(Member)
  | copy_bias(Member, Member)  // After a round, the first is set by hand to the second's bias.
  | round(Wishes)
  | round_without(Member)  // After a round, there's another that can't see it.

fn Family.round(edit self) {
  expect_good_round(@wishes, @caps)
  @parents = Map()
}

fn Family.step(edit self, step: FamilyStep<HeirMove>) {
  match step {
    :common(move) => @make(move)
    :own(:lock(member)) => Kernel.lock(pid_of(member))
    :own(:copy_bias(member, model)) => {
      @round()
      set_by_hand(pid_of(member), Kernel.running()[pid_of(model)].bias)
    }
    :own(:round(wishes)) => {
      @wishes = wishes
      @round()
    }
    :own(:round_without(member)) => {
      @round()
      Kernel.hide(pid_of(member))
      @round()
      Kernel.show_all()
    }
  }
}

test "through any family's history, our raises are taken back and nobody else's are" (
  steps: List<FamilyStep<HeirMove>>,
) {
  var family = Family { wishes: begin() }
  family.round()
  for step in steps { family.step(step) }
  family.round()
  expect_restored()
}

// Whether this task shares its bias with one that counts as another name.
fn is_entangled(task: Task, running: [Task]) -> Bool {
  running.any(other => other.space == task.space and other.name != task.name)
}

fn expect_nobody_carried(wishes: Wishes, caps: Caps) {
  done = Kernel.set_bias.calls.size
  Played { planned, running, is_well, is_ordered, .. } = play_round(wishes, caps)
  expect is_well == is_ordered

  // Sharing shows in any write, and then those of different names have to be at their starts.
  for call in Kernel.set_bias.calls[done..] {
    for task in running.filter(each => each.started == call.args.process.id.started) {
      expect task.bias == task.start or not is_entangled(task, running)
    }
  }

  // The rest are planned around them, by who counted as one of the others beforehand.
  held = List.filled_by(running.size, at => {
    Task { ..running[at], name: planned[at].name, is_locked: is_entangled(running[at], running) }
  })

  expect is_ordered or not can_be_secured(wishes, caps, held)

  // If the same ones still count, the next round raises nobody, even for a moment.
  if planned.map(task => task.name) != running.map(task => task.name) { return }
  settled = Kernel.set_bias.calls.size
  _ = wishes.run(caps)
  expect Kernel.set_bias.calls[settled..].all(call => call.args.bias < call.args.process.bias)
}

type SharingMove = share(Member, Name) | exec(Member) | wish(Wishes) | recap(Caps) | round

fn Family.sharing_round(edit self) {
  expect_nobody_carried(@wishes, @caps)
  @parents = Map()
}

fn Family.sharing_step(edit self, step: FamilyStep<SharingMove>) {
  match step {
    // The child is as large as its parent, so only a write can tell it from a sharer.
    :common(:fork(member, name, _)) =>
      @make(:fork(member, name, Kernel.running()[pid_of(member)].mib))
    :common(move) => {
      // These can hide where a new sharer's bias came from, so a round comes first.
      if move is :end(_) | :shelter(_) { @sharing_round() }
      @make(move)
    }
    :own(:share(member, name)) => _ = Kernel.share(pid_of(member), name.name)
    :own(:exec(member)) => Kernel.exec(pid_of(member))
    :own(:wish(wishes)) => @wishes = wishes
    :own(:recap(caps)) => @caps = caps
    :own(:round) => @sharing_round()
  }
}

type SharingSteps = List<FamilyStep<SharingMove>> where it.size <= 20

test "whoever shares a bias, no round leaves a process raised through it" (steps: SharingSteps) {
  var family = Family { wishes: begin() }
  for step in steps { family.sharing_step(step) }
  family.sharing_round()
  expect_restored()
}

type FewSharers = List<(Member, Name)> where it.size <= 3

test "whoever shares a bias, kills and failures never lose a start" (sharers: FewSharers) {
  wishes = begin()
  for (member, name) in sharers { _ = Kernel.share(pid_of(member), name.name) }
  simulate(except: [:late_request], () => sim.with_crashes(() => {
    _ = wishes.run() catch _ {}
  }))

  expect_starts_known()
  expect_nobody_carried(wishes, Caps {})
  expect_restored()
}
