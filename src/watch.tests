// All the tests of `watch`: what it prints and when, and what it outlasts.
import clock
import error
import io
import sim
import system { FakeDisk, FakeLog, FakeStdout }
import tasks
import ./commands
import ./fake_kernel { FakeKernel }
import ./harness { first_words, printed }
import ./kernel { Kernel }
import ./others { nobody_counts, protected_note }
import ./overlaps { Naming, due_notes, lettered, notes_in, take_step }
import ./rules
import ./sharing { biases, shared_reason, spawn_three }

with Kernel = FakeKernel.new(),
  Fs, Disk, FileInfo, FileControl = FakeDisk.new(),
  Stdout, Console = FakeStdout.new(),
  Random = clock.FakeRandom.new()

const plain = "indexer before controller"

// Runs a watch that checks every second, for as long as the story lasts.
fn while_watching(text: Str, story: concurrent fn()) {
  wishes = rules.parse(text)
  tasks.cancel_when(() => commands.watch(wishes, "state", 1s), story)
}

// Lets several rounds pass, and returns what they print.
fn watched() -> Text {
  _ = tasks.sleep(5s)
  printed()
}

fn headlines() -> Text { first_words(watched()) }

test "a watch follows the processes, and prints only what's new" {
  while_watching(plain, () => {
    expect headlines() == "idle"
    controller = Kernel.spawn("controller", 100)
    indexer = Kernel.spawn("indexer", 10)
    expect headlines() == "set met" and Kernel.bias(indexer) == 118
    Kernel.resize(controller, 99)
    expect headlines() == ""
    Kernel.resize(controller, 200)
    expect headlines() == "set" and Kernel.bias(indexer) == 243

    Kernel.lock(indexer)
    Kernel.resize(controller, 220)
    expect headlines() == "FAILED met"
    Kernel.resize(controller, 400)
    expect headlines() == "UNMET"
    Kernel.end(indexer)
    expect headlines() == "idle"
  })
}

test "a watch stays quiet while a bias in the middle of a chain is stuck" {
  _ = Kernel.spawn("controller", 100)
  Kernel.lock(Kernel.spawn("media", 110))
  _ = Kernel.spawn("indexer", 10)
  while_watching("indexer before media before controller", () => {
    expect watched() == """
      set    indexer[103] from 0 to 131
      FAILED to set media[102] from 0 to 18: permission denied
      met    indexer before media: scores 760 > 740; media has room to grow by 31.0 MiB
      met    media before controller: scores 740 > 733; controller has room to grow by only 10.0 MiB

      """
  })
}

test "a watch speaks up when a preference stops being met, whatever the reason" {
  controller = Kernel.spawn("controller", 100)
  indexer = Kernel.spawn("indexer", 200)
  while_watching(plain, () => {
    expect headlines() == "met"
    Kernel.resize(controller, 300)
    if each(false, true) {
      Kernel.set_by_hand(controller, 1000)
    } else {
      Kernel.set_by_hand(indexer, -1000)
    }

    expect headlines() == "UNMET"
  })
}

test "whatever the processes match, a watch notes a pair of names when it appears or comes back" (
  steps: List<Naming>,
) {
  tasks.cancel_when(
    () => commands.watch(rules.parse(lettered), "state", 2s),
    () => {
      _ = headlines()
      for step in steps {
        known = due_notes().map(note => note.0)
        take_step(step)
        expect notes_in(watched())
          == due_notes().filter(note => not known.has(note.0)).map(note => note.1).join("")
      }
    },
  )
}

test "a watch notes a protected process after a round with none, or one that failed"
    with Log = FakeLog.new() {
  while_watching("others before controller", () => {
    expect watched() == nobody_counts
    first = Kernel.spawn("dockerd", 60, -500)
    expect watched() == protected_note("dockerd[101]", 60)
    second = Kernel.spawn("containerd", 70, -500)
    expect watched() == ""
    Kernel.survey.answer_next(:failed("out of memory"))
    expect watched() == nobody_counts + protected_note("containerd[102]", 70)

    Kernel.end(second)
    Kernel.resize(first, 50)
    expect watched() == ""
    Kernel.resize(first, 51)
    expect watched() == protected_note("dockerd[101]", 51)
  })
}

test "a watch tries a shared bias once, takes it back, and says why the preference is unmet" {
  spawn_three()
  wishes = rules.parse(
    each(
      "helper before controller",
      "helper before media",
      "others before controller\nothers = name h*\ncontroller at most 0",
    )
  )
  tasks.cancel_when(
    () => commands.watch(wishes, "state", 2s),
    () => for _ in 0..10 {
      _ = tasks.sleep(2.1s)
      expect biases() == [0, 0, 0] and Kernel.set_bias.calls.size == 2
    },
  )

  said = printed()
  expect said.starts_with("UNMET ") and said.ends_with(shared_reason) and said.count("\n") == 1
}

test "a watch carries on after its state folder is removed" with Log = FakeLog.new() {
  controller = Kernel.spawn("controller", 100)
  indexer = Kernel.spawn("indexer", 10)
  while_watching(plain, () => {
    expect headlines() == "set met"
    io.remove_tree("state")
    Kernel.resize(controller, 200)
    _ = headlines()
    expect Kernel.bias(indexer) == 243
  })

  expect Log.lines.join("\n") == "oomorder: state was removed, and with it the starting biases"
}

type Mishap = remove_ledger | remove_folder | remove_parent | move_folder | replace_folder
type FewMishaps = List<Mishap> where it.size <= 4

fn befall(mishap: Mishap, elsewhere: Path) {
  match mishap {
    :remove_ledger => io.remove("run/state/ledger.json")
    :remove_folder => io.remove_tree("run/state")
    :remove_parent => io.remove_tree("run")
    :move_folder => io.rename("run/state", elsewhere)
    :replace_folder => {
      io.remove_tree("run/state")
      io.make_private_folders("run/state")
    }
  }
}

test "whatever befalls its folder, a watch keeps the order and keeps other runs out" (
  mishaps: FewMishaps,
) with Log = FakeLog.new() {
  controller = Kernel.spawn("controller", 100)
  indexer = Kernel.spawn("indexer", 10)
  tasks.cancel_when(
    () => commands.watch(rules.parse(plain), "run/state", 1s),
    () => {
      expect headlines() == "set met"
      for at, mishap in mishaps {
        befall(mishap, "run/moved{at}")
        Kernel.resize(controller, 200 + 100 * at)
        _ = headlines()
        expect Kernel.bias(indexer) == 243 + 125 * at
        expect commands.restore("run/state") fails error.Error { .. }
      }
    },
  )
}

test "a watch outlasts rounds that fail, and then reports afresh" with Log = FakeLog.new() {
  while_watching(plain, () => {
    expect headlines() == "idle"
    for _ in 0..3 { Kernel.survey.answer_next(:failed("out of memory")) }
    expect headlines() == "idle"
  })

  expect Log.lines.join("\n")
    == "oomorder: the order is unconfirmed for now: can't measure the processes: out of memory"
}

// A log on a disk that may only have `room` for some more bytes. As with the real standard output,
// the buffered writes all end with the first that fails.
shared type FakeLogFile { out: List<u8> = [], room: Size? = none, is_broken: Bool = false }

FakeLogFile is Stdout {
  fn write(edit self, data: [u8]) {
    @is_broken = @is_broken or @write_unbuffered(data, 0) is :failed(_)
  }

  fn flush(self) -> Stdout.flush {
    if @is_broken { :failed(:full) } else { :done }
  }

  fn write_unbuffered(edit self, data: [u8], _more_ms: Int) -> Stdout.write_unbuffered {
    written = data.first_items(@room else data.size)
    @out.extend(written)
    if @room is some(room) { @room = room - written.size }
    if written.size == data.size { :done } else { :failed(:full) }
  }
}

// No line fits in this many bytes.
type Scrap = Int where 0 <= it <= 20

// For a few rounds, the disk may be full, and the preference may be out of reach.
type Spell { room: Scrap?, is_hopeless: Bool }

fn Spell.size_left(self) -> Size? { @room.map(bytes => Size(bytes)) }

fn Spell.set_controller(self) {
  Kernel.set_by_hand(101, if @is_hopeless { 1000 } else { 0 })
}

test "whenever its log fails, a watch guards on, says so once, and then gives the whole truth" (
  first: Spell,
  later: List<Spell>,
) with Stdout = FakeLogFile {}, Log = FakeLog.new() {
  sim.set_max_delay(0ms)
  _ = Kernel.spawn("controller", 100)
  indexer = Kernel.spawn("indexer", 10)
  _ = Kernel.spawn("dockerd", 60, -500)
  Stdout.room = first.size_left()
  first.set_controller()
  wishes = rules.parse("indexer before controller\nothers before controller")
  tasks.cancel_when(
    () => commands.watch(wishes, "state", 2s),
    () => {
      _ = tasks.sleep(1s)  // So each spell begins between two rounds.
      var told: Bool? = none, is_behind = false, losses = 0
      for spell in [first] + later {
        Stdout.room = spell.size_left()
        spell.set_controller()
        since = if told is none and not is_behind { 0 } else { Stdout.out.size }
        _ = tasks.sleep(4s)
        expect Kernel.bias(indexer) == if spell.is_hopeless { 0 } else { 118 }

        has_news = is_behind or told != spell.is_hopeless
        if spell.room is not none {
          if has_news and not is_behind { losses += 1 }
          is_behind = has_news
        } else {
          text = Stdout.out[since..].utf8_lossy()
          words = text.lines().map(line => line.cut(' ').0).filter(word => word != "set").join(" ")
          verdict = if spell.is_hopeless { "UNMET" } else { "met" }
          line_break = if is_behind { " " } else { "" }
          is_afresh = is_behind or told is none
          change = if has_news { verdict } else { "" }
          expect words == if is_afresh { "{line_break}{verdict} idle note" } else { change }
          (told, is_behind) = (spell.is_hopeless, false)
        }

        expect Log.lines == List.filled(losses, "oomorder: output was lost: the disk is full")
      }
    },
  )
}
