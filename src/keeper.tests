import io
import sim
import system { FakeDisk }
import ./fake_kernel { FakeKernel }

with Kernel = FakeKernel.new(), Fs, Disk, FileInfo, FileControl = FakeDisk.new()

fn run_round(text: Str = "indexer before media before controller") -> Round {
  enforce(rules.parse(text), ".")
}

fn restore() { _ = enforce(Rules.empty(), ".") }

fn Round.summary(self) -> Text {
  @writes().map(write => "{write.process.name}={write.bias}").join(" ")
}

test "biases follow sizes up and down, in an order that never exposes the precious" {
  controller = Kernel.spawn("controller", 200)
  _ = Kernel.spawn("media", 100)
  _ = Kernel.spawn("indexer", 20, 5)
  expect run_round().summary() == "indexer=261 media=153"
  expect run_round().summary() == ""

  Kernel.resize(controller, 400)
  expect run_round().summary() == "indexer=511 media=403"

  Kernel.resize(controller, 8)
  expect run_round().summary() == "media=0 indexer=108"

  restore()
  expect Kernel.is_as_it_started()
}

test "the order goes on around a process that's missing or exempt" {
  _ = Kernel.spawn("controller", 100)
  _ = Kernel.spawn("indexer", 10)
  if each(false, true) { _ = Kernel.spawn("media", 900, -1000) }
  expect run_round().summary() == "indexer=118"
}

test "each group has room for its own growth, however the processes are listed" {
  running = [("controller", 100), ("media", 40), ("indexer", 10)]
  for at in each([0, 1, 2], [2, 1, 0], [1, 2, 0]) { _ = Kernel.spawn(running[at].0, running[at].1) }
  round = run_round("""
    indexer before media before controller
    controller grows 10%
    media grows 200M
    indexer grows 500M
    """)
  expect round.summary() == "indexer=306 media=73"
}

test "a lead that's made of mapped files gets the bias that it would need without them" {
  _ = Kernel.spawn("controller", 100)
  Kernel.map_files(Kernel.spawn("indexer", 10), each(0, 500))
  expect run_round().summary() == "indexer=118"
}

test "the round's survey is from after its writes" {
  _ = Kernel.spawn("controller", 100)
  _ = Kernel.spawn("indexer", 10)
  round = run_round("indexer before controller\ncontroller grows 200M")
  expect round.snapshot.survey.processes.map(process => Int(process.bias)) == [0, 293]
}

test "a process that's only on the right of `before` keeps its start, whatever its rivals do" {
  controller = Kernel.spawn("controller", 5, -50)
  _ = Kernel.spawn("controller", 300)
  _ = Kernel.spawn("backup", 400)
  _ = Kernel.spawn("indexer", 10, each(-1000, 0, 1000))
  round = run_round("indexer before controller\nindexer before backup")
  expect round.writes().all(write => write.process.name == "indexer")
  expect Kernel.bias(controller) == -50
}

test "a process that the rules no longer name goes back to its start" {
  _ = Kernel.spawn("controller", 100)
  _ = Kernel.spawn("indexer", 10, -20)
  _ = run_round()
  expect run_round("backup before controller").summary() == "indexer=-20"
}

test "a bias that someone else sets is the new start" {
  _ = Kernel.spawn("controller", 100)
  indexer = Kernel.spawn("indexer", 10)
  _ = run_round()
  Kernel.set_by_hand(indexer, each(-1000, -300, 50, 700))
  _ = run_round()
  restore()
  expect Kernel.is_as_it_started()
}

test "a hand-set bias is the new start even if we had set the same one earlier" {
  controller = Kernel.spawn("controller", 100)
  indexer = Kernel.spawn("indexer", 10)
  expect run_round().summary() == "indexer=118"
  Kernel.resize(controller, 200)
  if each(false, true) { restore() } else { expect run_round().summary() == "indexer=243" }
  Kernel.set_by_hand(indexer, 118)
  restore()
  expect Kernel.bias(indexer) == 118
}

test "a hand-set bias is the new start even if it's the one that we were refused" {
  _ = Kernel.spawn("controller", 100)
  indexer = Kernel.spawn("indexer", 10)
  Kernel.set_bias.answer_next(:refused("denied"))
  expect run_round().summary() == "indexer=118"
  Kernel.set_by_hand(indexer, 118)
  restore()
  expect Kernel.bias(indexer) == 118
}

test "a raised bias is the start of whatever has it after a restart, or on a reused pid" {
  _ = Kernel.spawn("controller", 100)
  indexer = Kernel.spawn("indexer", 10)
  expect run_round().summary() == "indexer=118"
  if each(false, true) { Kernel.restart() } else { _ = Kernel.spawn("indexer", 10, 118, indexer) }
  restore()
  expect Kernel.bias(indexer) == 118
}

test "a controller that its supervisor restarts doesn't keep the supervisor's raise" {
  supervisor = Kernel.spawn("supervisor", 10)
  var controller = Kernel.fork(supervisor, "controller", 50)
  expect run_round("supervisor before controller").summary() == "supervisor=56"
  for _ in 0..5 {
    Kernel.end(controller)
    controller = Kernel.fork(supervisor, "controller", 50)
    expect run_round("supervisor before controller").summary() == "controller=0"
  }

  restore()
  expect Kernel.bias(supervisor) == 0 and Kernel.bias(controller) == 0
}

test "only a child that began with our raise, and still has it, takes its parent's start" {
  _ = Kernel.spawn("controller", 48)
  indexer = Kernel.spawn("indexer", 13)
  elder = Kernel.fork(indexer, "helper", 1)
  expect run_round().summary() == "indexer=50"
  Kernel.set_by_hand(elder, 50)
  willful = Kernel.fork(indexer, "helper", 1)
  Kernel.set_by_hand(willful, 300)
  heir = Kernel.fork(indexer, "helper", 1)
  grandchild = Kernel.fork(heir, "helper", 1)

  restore()
  expect Kernel.bias(elder) == 50 and Kernel.bias(willful) == 300
  expect [indexer, heir, grandchild].all(pid => Kernel.bias(pid) == 0)
}

test "an orphan keeps the bias that it's found with, unless a round had met it already" {
  _ = Kernel.spawn("controller", 100)
  indexer = Kernel.spawn("indexer", 10)
  _ = run_round()
  met = Kernel.fork(indexer, "helper", 1)
  Kernel.lock(met)
  _ = run_round()
  unmet = Kernel.fork(indexer, "helper", 1)
  Kernel.end(indexer)

  Kernel.unlock_all()
  restore()
  expect Kernel.bias(met) == 0 and Kernel.bias(unmet) == 118
}

test "an heir that we've lowered keeps its parent's bias if the owner gives it that again" {
  _ = Kernel.spawn("controller", 100)
  indexer = Kernel.spawn("indexer", 10)
  _ = run_round()
  helper = Kernel.fork(indexer, "helper", 1)
  expect run_round().summary() == "helper=0"
  Kernel.set_by_hand(helper, 118)
  expect run_round().summary() == ""
  restore()
  expect Kernel.bias(helper) == 118
}

test "an old ledger opens, and its raises are passed on from the first round that sees them" {
  _ = Kernel.spawn("controller", 100)
  indexer = Kernel.spawn("indexer", 10)
  _ = run_round()
  entry = `[{"pid":102,"started":2},{"start":0,"was":118,"wanted":118}]`
  io.save("ledger.json", `{"boot":"boot 0","entries":[` + entry + "]}")
  doubtful = Kernel.fork(indexer, "helper", 1)
  expect run_round().summary() == ""
  heir = Kernel.fork(indexer, "helper", 1)

  restore()
  expect Kernel.bias(indexer) == 0 and Kernel.bias(heir) == 0 and Kernel.bias(doubtful) == 118
}

test "the ledger drops a process that has ended" {
  _ = Kernel.spawn("controller", 100)
  indexer = Kernel.spawn("indexer", 10)
  _ = run_round()
  Kernel.end(indexer)
  _ = run_round()
  expect ledger.load(".").tracked() == []
}

test "one refusal doesn't stop the other writes" {
  _ = Kernel.spawn("controller", 200)
  media = Kernel.spawn("media", 100)
  Kernel.lock(Kernel.spawn("indexer", 20))
  expect run_round().writes()[0].failure() == "permission denied"
  expect Kernel.bias(media) == 153
}

test "a bias that can't be lowered is still led" {
  controller = Kernel.spawn("controller", 200)
  media = Kernel.spawn("media", 100)
  indexer = Kernel.spawn("indexer", 20)
  expect run_round().summary() == "indexer=261 media=153"
  Kernel.resize(controller, 8)
  Kernel.lock(media)
  expect run_round().summary() == "media=0" and Kernel.bias(indexer) == 261
}

test "room isn't added past a refused process, however narrow its lead" {
  _ = Kernel.spawn("controller", 20)
  media = Kernel.spawn("media", 40)
  Kernel.lock(Kernel.spawn("indexer", each(41, 42, 43)))
  _ = run_round("indexer before media before controller\ncontroller grows 200M")
  expect Kernel.bias(media) == 0
}

test "a whole group's refusals cost one more plan, and each is tried once" {
  _ = Kernel.spawn("controller", 200)
  for _ in 0..5 { Kernel.lock(Kernel.spawn("indexer", 20)) }
  expect run_round().moves.size == 5 and Kernel.survey.calls.size == 3
}

test "a round ends, though each refused write brings another process that refuses" {
  _ = Kernel.spawn("controller", 200)
  indexer = Kernel.spawn("indexer", 20)
  Kernel.lock(indexer)
  Kernel.keep_busy(indexer)
  round = run_round("jobs before controller\njobs = name indexer\njobs = name helper")
  expect round.summary() == "indexer=233 helper=252"
}

test "a process that ends just before its write is neither a change nor a refusal" {
  _ = Kernel.spawn("controller", 200)
  _ = Kernel.spawn("indexer", 20)
  Kernel.set_bias.answer_next(:stale)
  expect run_round().moves.is_empty()
}

test "a write that finds its process changed is followed by a fresh survey" {
  _ = Kernel.spawn("controller", 200)
  indexer = Kernel.spawn("indexer", 20, 200)
  outdated = measure(rules.parse("indexer before controller"), Ledger("")).survey
  Kernel.set_by_hand(indexer, 0)
  Kernel.survey.answer_next(:ok(outdated))
  round = run_round("indexer before controller")
  expect round.moves.is_empty()
  expect round.snapshot.survey.processes.map(process => Int(process.bias)) == [0, 0]
}

test "nothing is raised if its start can't be saved" {
  _ = Kernel.spawn("controller", 200)
  _ = Kernel.spawn("indexer", 20)
  Fs.free_bytes = 0
  expect run_round() fails io.Error { reason: :full, .. }
  expect Kernel.is_as_it_started()
}

test "a write that takes effect after it went unanswered is still known to be ours" {
  _ = Kernel.spawn("controller", 100)
  _ = Kernel.spawn("indexer", 10)
  Kernel.set_bias.answer_next(:malformed)
  write = run_round().writes()[0]
  expect Kernel.set_bias(write.process, write.bias) is :done(_)
  restore()
  expect Kernel.is_as_it_started()
}

test "a disk that fills up after the starts are saved doesn't spoil the round" {
  _ = Kernel.spawn("controller", 100)
  _ = Kernel.spawn("indexer", 10)
  wishes = rules.parse("indexer before controller")
  snapshot = measure(wishes, Ledger(""))
  _ = remember(plan.targets(wishes, snapshot, []), snapshot, ".")
  Fs.free_bytes = 0
  if each(false, true) { Kernel.set_bias.answer_next(:refused("denied")) }
  expect enforce(wishes, ".").summary() == "indexer=118"

  Fs.free_bytes = 1 << 20
  restore()
  expect Kernel.is_as_it_started()
}

test "whatever fails, the starts aren't forgotten" {
  controller = Kernel.spawn("controller", 200)
  _ = Kernel.spawn("media", 100, -7)
  _ = Kernel.spawn("indexer", 20, 5)

  // A write that lands after a later run can't be told from the owner's own. A real one never does,
  // since choom is waited for, and dies with the tool. The next test has late writes.
  simulate(
    except: [:late_request],
    () => for mib in [200, 400, 100] {
      Kernel.resize(controller, mib)
      sim.with_crashes(() => {
        _ = run_round() catch _ {}
      })
    },
  )

  restore()
  expect Kernel.is_as_it_started()
}

test "whatever fails while their elders' biases change, the heirs' starts aren't forgotten" {
  controller = Kernel.spawn("controller", 100)
  indexer = Kernel.spawn("indexer", 20, 5)
  _ = run_round()
  _ = Kernel.fork(Kernel.fork(indexer, "media", 10), "helper", 1)
  Kernel.resize(controller, 200)
  simulate(except: [:late_request], () => sim.with_crashes(() => {
    _ = run_round() catch _ {}
  }))

  restore()
  expect Kernel.is_as_it_started()
}

test "a round's writes may land after it has ended, and the starts aren't forgotten" {
  controller = Kernel.spawn("controller", 200)
  _ = Kernel.spawn("media", 100, -7)
  _ = Kernel.spawn("indexer", 20, 5)
  for mib in [200, 400, 100] {
    Kernel.resize(controller, mib)
    simulate(() => {
      _ = run_round() catch _ {}
    })
  }

  restore()
  expect Kernel.is_as_it_started()
}

type Name = indexer | media | controller | bystander
type Mib = Int where 0 <= it <= 300
type Start = Int where -999 <= it <= 300
type Pid = Int where 101 <= it <= 106
type Event = spawn(Name, Mib, Start) | resize(Pid, Mib) | end(Pid)

test "through any history, each round leaves the kernel's scores in order" (events: List<Event>) {
  for event in events {
    match event {
      :spawn(name, mib, start) => _ = Kernel.spawn(name.name, mib, start)
      :resize(pid, mib) => Kernel.resize(pid, mib)
      :end(pid) => Kernel.end(pid)
    }

    // A tie is sorted the wrong way, so that it fails.
    by_score =
      run_round().snapshot.survey.processes.sorted_by(each => (each.score, -each.matched[0]))
    expect by_score.map(each => each.matched[0]).is_sorted()
    expect run_round().moves.is_empty()
  }

  restore()
  expect Kernel.is_as_it_started()
}
