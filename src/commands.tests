import clock
import system { FakeDisk, FakeStdout }
import tasks
import ./fake_kernel { FakeKernel }
import ./harness { first_words, printed }

with Kernel = FakeKernel.new(),
  Fs, Disk, FileInfo, FileControl = FakeDisk.new(),
  Stdout, Console = FakeStdout.new(),
  Random = clock.FakeRandom.new()

fn wishes() -> Rules { rules.parse("indexer before controller") }

test "check shows the plan, apply carries it out, and restore undoes it" {
  _ = Kernel.spawn("controller", 400)
  _ = Kernel.spawn("indexer", 50, 10)
  expect not check(wishes(), "state")
  expect printed() == """
    GROUP       PROCESS               SIZE  SCORE  START  BIAS  PLANNED
    controller  controller[101]  400.0 MiB    933      0     0        0
    indexer     indexer[102]      50.0 MiB    706     10    10      453

    UNMET  indexer before controller: indexer[102] scores 706 and controller[101] scores 933; indexer[102] has a bias of 10, and needs at least 353

    """

  expect apply(wishes(), "state")
  expect printed() == """
    set    indexer[102] from 10 to 453
    met    indexer before controller: scores 1002 > 933; controller has room to grow by 103.0 MiB

    """

  expect restore("state")
  expect printed() == "set    indexer[102] from 453 to 10\n"
}

test "a write that claims to have worked isn't taken at its word" {
  _ = Kernel.spawn("controller", 400)
  _ = Kernel.spawn("indexer", 50)
  Kernel.set_bias.answer_next(:done(none))
  expect not apply(wishes(), "state")
  expect printed().contains("UNMET")
}

test "a write that fails spoils an apply, though every preference is met" {
  _ = Kernel.spawn("controller", 100)
  _ = Kernel.spawn("indexer", 110)
  Kernel.set_bias.answer_next(each(:refused("denied"), :malformed))
  expect not apply(wishes(), "state")
  expect first_words(printed()) == "FAILED met"
}

test "the other writes are planned around one that's refused, and the next round tries it again" {
  _ = Kernel.spawn("controller", 20)
  _ = Kernel.spawn("media", 40)
  Kernel.lock(Kernel.spawn("indexer", 60))
  chain = rules.parse("indexer before media before controller\ncontroller grows 200M")
  expect not apply(chain, "state")
  expect printed() == """
    FAILED to set indexer[103] from 0 to 176: permission denied
    set    media[102] from 0 to 17
    met    indexer before media: scores 706 > 704; media has room to grow by only 3.0 MiB
    met    media before controller: scores 704 > 680; controller has room to grow by only 37.0 MiB

    """

  Kernel.unlock_all()
  expect apply(chain, "state")
  expect Kernel.bias(103) == 176 and Kernel.bias(102) == 183
}

test "a restore that's refused says so, and can be tried again" {
  _ = Kernel.spawn("controller", 400)
  _ = Kernel.spawn("indexer", 50)
  expect apply(wishes(), "state")
  _ = printed()

  Kernel.set_bias.answer_next(:refused("denied"))
  expect not restore("state")
  expect printed() == "FAILED to set indexer[102] from 453 to 0: denied\n"
  expect restore("state") and Kernel.is_as_it_started()
}

test "a restore that can't see a raised process says so, and can be tried again" {
  _ = Kernel.spawn("controller", 400)
  indexer = Kernel.spawn("indexer", 50)
  expect apply(wishes(), "state")
  _ = printed()

  Kernel.hide(indexer)
  expect not restore("state")
  expect printed() == "FAILED to restore process 102: it's running, but can't be measured\n"
  Kernel.show_all()
  expect restore("state") and Kernel.is_as_it_started()
}

test "check shows an heir's start, and leaves out a child that's none of our business" {
  _ = Kernel.spawn("controller", 400)
  indexer = Kernel.spawn("indexer", 50, 10)
  _ = Kernel.fork(indexer, "elder", 1)
  expect apply(wishes(), "state")
  _ = Kernel.fork(indexer, "heir", 2)
  _ = printed()

  expect check(wishes(), "state")
  expect printed().starts_with("""
    GROUP       PROCESS               SIZE  SCORE  START  BIAS  PLANNED
    indexer     indexer[102]      50.0 MiB   1002     10   453      453
    -           heir[104]          2.0 MiB    970     10   453       10
    controller  controller[101]  400.0 MiB    933      0     0        0

    met
    """)
}

test "restore reaches the children that began while biases were being written" {
  controller = Kernel.spawn("controller", 100)
  _ = Kernel.spawn("media", 50)
  Kernel.keep_busy(Kernel.spawn("indexer", 10))
  for mib in [100, 200, 50] {
    Kernel.resize(controller, mib)
    expect apply(rules.parse("indexer before media before controller"), "state")
  }

  expect restore("state") and Kernel.is_as_it_started()
}

test "a hidden child that was never raised doesn't fail a restore" {
  _ = Kernel.spawn("controller", 400)
  elder = Kernel.fork(Kernel.spawn("indexer", 50), "helper", 1)
  expect apply(wishes(), "state")
  Kernel.hide(elder)
  expect restore("state")
}

test "runs at the same time don't lose a start" {
  _ = Kernel.spawn("controller", 400)
  _ = Kernel.spawn("indexer", 50)
  outcomes = simulate(only: [], () => tasks.map_index(3, run => {
    apply(rules.parse("indexer before controller\ncontroller grows {run * 20}%"), "state")
  }))

  expect outcomes == [true, true, true]
  expect restore("state") and Kernel.is_as_it_started()
}

test "a file from another editor, with quoted names, is read like any other" {
  text = "\u{feff}# From another editor\r\n\"zq media\" before zq-ctl  # lights first\r\n\r\n"
    + "zq-index before 'zq media' before zq-ctl\r\n"
    + "zq-ctl = unit zq-hass.service\r\nzq-ctl grows 200M\r\n"
  expect apply(rules.parse(text), "state")
  expect printed() == """
    idle   zq media before zq-ctl: no process matches zq media
    idle   zq-index before zq media: no process matches zq-index

    """
}

test "a ledger from another boot, with sharers and a carry, leaves nothing to restore" {
  (helper, controller) = (`{"pid":1,"started":1}`, `{"pid":2,"started":2}`)
  entry = `{"start":0,"was":14,"wanted":20,"was_since":{"tick":5,"last_pid":9},"carried_to":[30]}`
  io.make_folders("state")
  io.save(
    "state/ledger.json",
    """
      \{"boot":"00000000-0000-0000-0000-000000000000","entries":[[{helper},{entry}]],"sharers":[
      [{helper},\{"name":"zq-helper","set":{helper}}],[{controller},\{"name":"zq-ctl","set":{helper}}]]}
      """,
  )

  expect check(rules.parse("zq-helper before zq-ctl\n"), "state")
  expect printed() == """
    GROUP  PROCESS  SIZE  SCORE  START  BIAS  PLANNED

    idle   zq-helper before zq-ctl: no process matches zq-helper

    """

  expect restore("state") and printed() == ""
}
