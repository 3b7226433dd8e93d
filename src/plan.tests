// These test the biases that caps and narrow leads give. The reasons are in verdicts.tests.
import clock
import system { FakeDisk, FakeStdout }
import ./fake_kernel { FakeKernel }
import ./harness { apply, check }
import ./kernel { Kernel }

with Kernel = FakeKernel.new(),
  Fs, Disk, FileInfo, FileControl = FakeDisk.new(),
  Stdout, Console = FakeStdout.new(),
  Random = clock.FakeRandom.new()

// Starts a controller, and returns the pid of a media server that needs 103 to pass it.
pub fn spawn_media(start: Bias = 0) -> Int {
  _ = Kernel.spawn("controller", 200)
  Kernel.spawn("media", 100, start)
}

pub fn media_at_most(cap: Int) -> Text { "media before controller\nmedia at most {cap}" }

test "a lower cap takes effect in the next round, and room is given up first" {
  _ = spawn_media()
  expect apply(media_at_most(500)).starts_with("set    media[102] from 0 to 153\n")
  expect apply(media_at_most(151)).starts_with("set    media[102] from 153 to 151\n")
  expect apply(media_at_most(120)) == """
    set    media[102] from 151 to 120
    met    media before controller: scores 813 > 800; controller has room to grow by only 20.0 MiB

    """
}

test "a bias follows its cap by a single point, either way" {
  media = spawn_media()
  for (cap, bias) in [(1000, 153), (152, 152), (151, 151), (152, 152), (154, 153)] {
    _ = apply(media_at_most(cap))
    expect Kernel.bias(media) == bias
  }
}

test "a cap takes room from the rest of its chain, and check plans with it" {
  _ = spawn_media()
  _ = Kernel.spawn("indexer", 50)
  text = "indexer before media before controller\nindexer at most 180"
  expect check(text, is_well: false).starts_with("""
    GROUP       PROCESS               SIZE  SCORE  START  BIAS  PLANNED
    controller  controller[101]  200.0 MiB    800      0     0        0
    media       media[102]       100.0 MiB    733      0     0      127
    indexer     indexer[103]      50.0 MiB    700      0     0      180

    """)
  expect apply(text) == """
    set    indexer[103] from 0 to 180
    set    media[102] from 0 to 127
    met    indexer before media: scores 820 > 818; media has room to grow by only 3.0 MiB
    met    media before controller: scores 818 > 800; controller has room to grow by only 27.0 MiB

    """
}

test "a pair that a cap puts out of reach raises nobody, and costs no other pair" {
  media = spawn_media()
  indexer = Kernel.spawn("indexer", 50)
  for (line, biases) in [("indexer at most 152", (0, 153)), ("media at most 102", (203, 0))] {
    _ = apply("indexer before media before controller\n{line}", is_well: false)
    expect Kernel.bias(indexer) == biases.0 and Kernel.bias(media) == biases.1
  }
}

test "a pair that's out of reach is still met if the scores say so" {
  _ = Kernel.spawn("controller", 200)
  _ = Kernel.spawn("media", 202)
  expect apply(media_at_most(0))
    == "met    media before controller: scores 801 > 800; controller has room to grow by only 2.0 MiB\n"
}

test "a process that started above its cap goes back to its start, and no lower" {
  media = spawn_media(start: 110)
  expect apply(media_at_most(1000)).starts_with("set    media[102] from 110 to 153\n")
  expect apply(media_at_most(each(0, 109))).starts_with("set    media[102] from 153 to 110\nmet ")

  Kernel.resize(101, 300)
  expect apply(media_at_most(109), is_well: false).ends_with("of 203, and the most is 109\n")
  expect Kernel.bias(media) == 110
}

test "a cap is a bias, and not an amount to raise by" {
  _ = Kernel.spawn("controller", 200, -300)
  media = Kernel.spawn("media", 100, -500)
  _ = apply(media_at_most(0))
  expect Kernel.bias(media) == -147
}

test "a process has the cap of the name that it counts as, which may be others" {
  media = spawn_media()
  backup = Kernel.spawn("backup", 100)
  _ = apply("""
    media before controller
    others before controller
    jobs before controller
    jobs = name m*
    media at most 110
    others at most 120
    jobs at most 130
    """)
  expect Kernel.bias(media) == 130 and Kernel.bias(backup) == 120
}

test "a child that inherits a raise comes down to its own name's cap" {
  _ = Kernel.spawn("controller", 200)
  indexer = Kernel.spawn("indexer", 50)
  text = "indexer before controller\n{media_at_most(110)}"
  _ = apply(text)
  _ = Kernel.fork(indexer, "media", 100)
  expect apply(text).starts_with("set    media[103] from 203 to 110\nmet ")
}

test "a bias that can't be brought down to its cap fails the round, and is tried again" {
  media = spawn_media()
  _ = apply(media_at_most(500))
  Kernel.lock(media)
  expect apply(media_at_most(120), is_well: false)
    .starts_with("FAILED to set media[102] from 153 to 120: permission denied\nmet ")
  Kernel.unlock_all()
  expect apply(media_at_most(120)).starts_with("set    media[102] from 153 to 120\n")
}

test "caps change nothing while their names aren't running" {
  expect apply("""
    zq-media at most 0
    zq-media before others before zq-controller
    others = name zq-*
    others at most 1000
    zq-controller at most 100
    """)
    == """
      idle   zq-media before others: no process matches zq-media
      idle   others before zq-controller: no process matches others

      """
}

test "room isn't added past a process that narrowly leads at its cap, and any that there is goes" {
  _ = Kernel.spawn("controller", 190)
  media = Kernel.spawn("media", 200)
  text = "indexer before media before controller\nindexer at most 0"
  _ = apply(text)
  expect Kernel.bias(media) == 41

  _ = Kernel.spawn("indexer", 202)
  verdicts = """
    met    indexer before media: scores 801 > 800; media has room to grow by only 2.0 MiB
    met    media before controller: scores 800 > 793; controller has room to grow by only 10.0 MiB

    """

  expect apply(text) == "set    media[102] from 41 to 0\n{verdicts}"
  expect apply(text) == verdicts
}

test "a narrow lead is kept at the top of 1000 too" {
  _ = Kernel.spawn("controller", 190, 900)
  media = Kernel.spawn("media", 200, 900)
  _ = Kernel.spawn("indexer", 102, 1000)
  _ = apply("indexer before media before controller")
  expect Kernel.bias(media) == 900
}

test "a narrow lead is kept if it comes of a raise for another pair" {
  media = spawn_media()
  indexer = Kernel.spawn("indexer", 50)
  _ = apply("indexer before media before controller\nindexer at most 155")
  expect Kernel.bias(indexer) == 155 and Kernel.bias(media) == 103
}

test "a narrow lead gives way to a more precious pair, and one that nobody has costs no room" {
  _ = Kernel.spawn("controller", 200)
  media = Kernel.spawn("media", 200)
  indexer = Kernel.spawn("indexer", 1)
  for (mib, cap) in [(202, 0), (100, 102)] {
    Kernel.resize(indexer, mib)
    _ = apply("indexer before media before controller\nindexer at most {cap}", is_well: false)
    expect Kernel.bias(media) == 53 and Kernel.bias(indexer) == 0
  }
}
