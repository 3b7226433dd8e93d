import clock
import system { FakeDisk, FakeStdout }
import tasks
import ./fake_kernel { FakeKernel }
import ./harness { first_words, printed }

with Kernel = FakeKernel.new(),
  Fs, Disk, FileInfo, FileControl = FakeDisk.new(),
  Stdout, Console = FakeStdout.new(),
  Random = clock.FakeRandom.new()

fn wishes() -> Rules { rules.parse("indexer before controller") }

test "check shows the plan, apply carries it out, and restore undoes it" {
  _ = Kernel.spawn("controller", 400)
  _ = Kernel.spawn("indexer", 50, 10)
  expect not check(wishes(), "state")
  expect printed() == """
    GROUP       PROCESS               SIZE  SCORE  START  BIAS  PLANNED
    controller  controller[101]  400.0 MiB    933      0     0        0
    indexer     indexer[102]      50.0 MiB    706     10    10      453

    UNMET  indexer before controller: indexer[102] scores 706 and controller[101] scores 933; indexer[102] has a bias of 10, and needs at least 353

    """

  expect apply(wishes(), "state")
  expect printed() == """
    set    indexer[102] from 10 to 453
    met    indexer before controller: scores 1002 > 933; controller has room to grow by 103.0 MiB

    """

  expect restore("state")
  expect printed() == "set    indexer[102] from 453 to 10\n"
}

test "a write that claims to have worked isn't taken at its word" {
  _ = Kernel.spawn("controller", 400)
  _ = Kernel.spawn("indexer", 50)
  Kernel.set_bias.answer_next(:done(none))
  expect not apply(wishes(), "state")
  expect printed().contains("UNMET")
}

test "a write that fails spoils an apply, though every preference is met" {
  _ = Kernel.spawn("controller", 100)
  _ = Kernel.spawn("indexer", 110)
  Kernel.set_bias.answer_next(each(:refused("denied"), :malformed))
  expect not apply(wishes(), "state")
  expect first_words(printed()) == "FAILED met"
}

test "the other writes are planned around one that's refused, and the next round tries it again" {
  _ = Kernel.spawn("controller", 20)
  _ = Kernel.spawn("media", 40)
  Kernel.lock(Kernel.spawn("indexer", 60))
  chain = rules.parse("indexer before media before controller\ncontroller grows 200M")
  expect not apply(chain, "state")
  expect printed() == """
    FAILED to set indexer[103] from 0 to 176: permission denied
    set    media[102] from 0 to 17
    met    indexer before media: scores 706 > 704; media has room to grow by only 3.0 MiB
    met    media before controller: scores 704 > 680; controller has room to grow by only 37.0 MiB

    """

  Kernel.unlock_all()
  expect apply(chain, "state")
  expect Kernel.bias(103) == 176 and Kernel.bias(102) == 183
}

test "a restore that's refused says so, and can be tried again" {
  _ = Kernel.spawn("controller", 400)
  _ = Kernel.spawn("indexer", 50)
  expect apply(wishes(), "state")
  _ = printed()

  Kernel.set_bias.answer_next(:refused("denied"))
  expect not restore("state")
  expect printed() == "FAILED to set indexer[102] from 453 to 0: denied\n"
  expect restore("state") and Kernel.is_as_it_started()
}

test "a restore that can't see a raised process says so, and can be tried again" {
  _ = Kernel.spawn("controller", 400)
  indexer = Kernel.spawn("indexer", 50)
  expect apply(wishes(), "state")
  _ = printed()

  Kernel.hide(indexer)
  expect not restore("state")
  expect printed() == "FAILED to restore process 102: it's running, but can't be measured\n"
  Kernel.show_all()
  expect restore("state") and Kernel.is_as_it_started()
}

test "check shows an heir's start, and leaves out a child that's none of our business" {
  _ = Kernel.spawn("controller", 400)
  indexer = Kernel.spawn("indexer", 50, 10)
  _ = Kernel.fork(indexer, "elder", 1)
  expect apply(wishes(), "state")
  _ = Kernel.fork(indexer, "heir", 2)
  _ = printed()

  expect check(wishes(), "state")
  expect printed().starts_with("""
    GROUP       PROCESS               SIZE  SCORE  START  BIAS  PLANNED
    indexer     indexer[102]      50.0 MiB   1002     10   453      453
    -           heir[104]          2.0 MiB    970     10   453       10
    controller  controller[101]  400.0 MiB    933      0     0        0

    met
    """)
}

test "restore reaches the children that began while biases were being written" {
  controller = Kernel.spawn("controller", 100)
  _ = Kernel.spawn("media", 50)
  Kernel.keep_busy(Kernel.spawn("indexer", 10))
  for mib in [100, 200, 50] {
    Kernel.resize(controller, mib)
    expect apply(rules.parse("indexer before media before controller"), "state")
  }

  expect restore("state") and Kernel.is_as_it_started()
}

test "a hidden child that was never raised doesn't fail a restore" {
  _ = Kernel.spawn("controller", 400)
  elder = Kernel.fork(Kernel.spawn("indexer", 50), "helper", 1)
  expect apply(wishes(), "state")
  Kernel.hide(elder)
  expect restore("state")
}

test "a precious process that counts as a disposable one is pointed out" {
  _ = Kernel.spawn("controller", 100)
  _ = Kernel.spawn("controller-ui", 10)
  overlapping = rules.parse("""
    jobs before controller
    jobs = name *-ui
    controller = name controller*
    """)
  expect apply(overlapping, "state")
  expect printed() == """
    set    controller-ui[102] from 0 to 118
    met    jobs before controller: scores 752 > 733; controller has room to grow by 28.0 MiB
    note   controller-ui[102] counts as jobs, but also matches controller

    """
}

test "runs at the same time don't lose a start" {
  _ = Kernel.spawn("controller", 400)
  _ = Kernel.spawn("indexer", 50)
  outcomes = simulate(only: [], () => tasks.map_index(3, run => {
    apply(rules.parse("indexer before controller\ncontroller grows {run * 20}%"), "state")
  }))

  expect outcomes == [true, true, true]
  expect restore("state") and Kernel.is_as_it_started()
}

// Runs a watch that checks every second, for as long as the story lasts.
fn while_watching(story: concurrent fn()) {
  tasks.cancel_when(() => watch(wishes(), "state", 1s), story)
}

// Lets several rounds pass, and returns the first word of each line that they print.
fn headlines() -> Text {
  _ = tasks.sleep(5s)
  first_words(printed())
}

test "a watch follows the processes, and prints only what's new" {
  while_watching(() => {
    expect headlines() == "idle"
    controller = Kernel.spawn("controller", 100)
    indexer = Kernel.spawn("indexer", 10)
    expect headlines() == "set met" and Kernel.bias(indexer) == 118
    Kernel.resize(controller, 99)
    expect headlines() == ""
    Kernel.resize(controller, 200)
    expect headlines() == "set" and Kernel.bias(indexer) == 243

    Kernel.lock(indexer)
    Kernel.resize(controller, 220)
    expect headlines() == "FAILED met"
    Kernel.resize(controller, 400)
    expect headlines() == "UNMET"
    Kernel.end(indexer)
    expect headlines() == "idle"
  })
}

test "a watch stays quiet while a bias in the middle of a chain is stuck" {
  _ = Kernel.spawn("controller", 100)
  Kernel.lock(Kernel.spawn("media", 110))
  _ = Kernel.spawn("indexer", 10)
  tasks.cancel_when(
    () => watch(rules.parse("indexer before media before controller"), "state", 1s),
    () => {
      _ = tasks.sleep(5s)
      expect printed() == """
        set    indexer[103] from 0 to 131
        FAILED to set media[102] from 0 to 18: permission denied
        met    indexer before media: scores 760 > 740; media has room to grow by 31.0 MiB
        met    media before controller: scores 740 > 733; controller has room to grow by only 10.0 MiB

        """
    },
  )
}

// Each name matches the processes that have its letter in theirs. The preferences, the `=` lines
// and the alphabet each put the names in a different order.
const lettered = """
  z before m before a
  z before k
  m = name *m*
  k = name *k*
  z = name *z*
  a = name *a*
  a = name *a
  """

type Letter = a | k | m | z
type Naming = start(List<Letter>) | end_oldest

// The notes that are due, by their two names. They're worked out from the letters alone.
fn due_notes() -> List<(Text, Text)> {
  running = Kernel.running().entry_list().sorted_by(each => each.key)
  var notes = List<(Text, Text)>()
  for (first, later) in [("m", "a"), ("z", "a"), ("z", "k"), ("z", "m")] {
    found = running.first_where(each => {
      name = each.value.name
      ["m", "k", "z", "a"].first_where(letter => name.contains(letter)) == first
        and name.contains(later)
    }) else continue

    line = "note   {found.value.name}[{found.key}] counts as {first}, but also matches {later}\n"
    notes.push((first + later, line))
  }

  notes
}

// What has been printed since the last call, from the first note on.
fn notes_printed() -> Text {
  text = printed()
  text[(text.find_bytes("note   ") else text.size)..]
}

fn take_step(step: Naming) {
  match step {
    :start(letters) => _ = Kernel.spawn(letters.map(letter => letter.name).join(""), 1)
    :end_oldest => if Kernel.running().keys().min() is some(pid) { Kernel.end(pid) }
  }
}

test "whatever the processes match, check and apply end with a note for each risky pair of names" (
  steps: List<Naming>,
) {
  for step in steps { take_step(step) }
  notes = due_notes().map(note => note.1).join("")
  expect apply(rules.parse(lettered), "state") and notes_printed() == notes
  expect check(rules.parse(lettered), "state") and notes_printed() == notes
}

test "whatever the processes match, a watch notes a pair of names when it appears or comes back" (
  steps: List<Naming>,
) {
  tasks.cancel_when(
    () => watch(rules.parse(lettered), "state", 2s),
    () => {
      _ = headlines()
      for step in steps {
        known = due_notes().map(note => note.0)
        take_step(step)
        _ = tasks.sleep(5s)
        expect notes_printed()
          == due_notes().filter(note => not known.has(note.0)).map(note => note.1).join("")
      }
    },
  )
}

test "a watch speaks up when a preference stops being met, whatever the reason" {
  controller = Kernel.spawn("controller", 100)
  indexer = Kernel.spawn("indexer", 200)
  while_watching(() => {
    expect headlines() == "met"
    Kernel.resize(controller, 300)
    if each(false, true) {
      Kernel.set_by_hand(controller, 1000)
    } else {
      Kernel.set_by_hand(indexer, -1000)
    }

    expect headlines() == "UNMET"
  })
}

test "a watch carries on after its state folder is removed" with Log = system.FakeLog.new() {
  controller = Kernel.spawn("controller", 100)
  indexer = Kernel.spawn("indexer", 10)
  while_watching(() => {
    expect headlines() == "set met"
    io.remove_tree("state")
    Kernel.resize(controller, 200)
    _ = headlines()
    expect Kernel.bias(indexer) == 243
  })

  expect Log.lines.join("\n") == "oomorder: state was removed, and with it the starting biases"
}

type Mishap = remove_ledger | remove_folder | remove_parent | move_folder | replace_folder
type FewMishaps = List<Mishap> where it.size <= 4

fn befall(mishap: Mishap, elsewhere: Path) {
  match mishap {
    :remove_ledger => io.remove("run/state/ledger.json")
    :remove_folder => io.remove_tree("run/state")
    :remove_parent => io.remove_tree("run")
    :move_folder => io.rename("run/state", elsewhere)
    :replace_folder => {
      io.remove_tree("run/state")
      io.make_private_folders("run/state")
    }
  }
}

test "whatever befalls its folder, a watch keeps the order and keeps other runs out" (
  mishaps: FewMishaps,
) with Log = system.FakeLog.new() {
  controller = Kernel.spawn("controller", 100)
  indexer = Kernel.spawn("indexer", 10)
  tasks.cancel_when(
    () => watch(wishes(), "run/state", 1s),
    () => {
      expect headlines() == "set met"
      for at, mishap in mishaps {
        befall(mishap, "run/moved{at}")
        Kernel.resize(controller, 200 + 100 * at)
        _ = headlines()
        expect Kernel.bias(indexer) == 243 + 125 * at
        expect restore("run/state") fails error.Error { .. }
      }
    },
  )
}

test "a watch outlasts rounds that fail, and then reports afresh" with Log = system.FakeLog.new() {
  while_watching(() => {
    expect headlines() == "idle"
    for _ in 0..3 { Kernel.survey.answer_next(:failed("out of memory")) }
    expect headlines() == "idle"
  })

  expect Log.lines.join("\n")
    == "oomorder: the order is unconfirmed for now: can't measure the processes: out of memory"
}
