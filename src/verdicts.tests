// These test the verdicts, with their room and their reasons, by the words that the owner sees.
import clock
import system { FakeDisk, FakeStdout }
import ./commands
import ./fake_kernel { FakeKernel }
import ./harness { apply, check, printed }
import ./kernel { Kernel }
import ./ledger { Ledger }
import ./plan { media_at_most, spawn_media }
import ./report { Item }

with Kernel = FakeKernel.new(),
  Fs, Disk, FileInfo, FileControl = FakeDisk.new(),
  Stdout, Console = FakeStdout.new(),
  Random = clock.FakeRandom.new()

fn process(name: Str, mib: Int, bias: Bias, score: Int, pid: Int = 7) -> Process {
  matched = copy name.bytes.map(letter => Size(Int('c') - Int(letter)))
  Process { id: ProcessId { pid, started: mib }, name, matched, size: mib * 1024, bias, score }
}

// Each process matches the groups whose letters are in its name.
fn said(processes: [Process], writes: [Write] = [], growths: Str = "") -> List<Text> {
  wishes = rules.parse("a before b before c\n{growths}")
  survey = Survey {
    boot: "",
    at: kernel.Instant { tick: 0, last_pid: 0 },
    user: 0,
    memory: Memory { total: 1_024_000, step: 1024 },
    processes,
  }

  found = findings(wishes, others.sort_out(wishes, survey, Ledger("")), writes)
  found.map(finding => copy Item.finding(finding).line(wishes, survey).trim_end())
}

test "a preference that's met shows its room" {
  expect said([process("a", 10, 118, 752), process("b", 100, 0, 733)])[0]
    == "met    a before b: scores 752 > 733; b has room to grow by 28.0 MiB"
  expect said([process("a", 10, 95, 736), process("b", 100, 0, 733)])[0]
    == "met    a before b: scores 736 > 733; b has room to grow by only 5.0 MiB"
  expect said([process("a", 10, 0, 673), process("b", 100, -1000, 0)])[0]
    == "met    a before b: scores 673 > 0; the kernel never kills b"
}

test "room is judged by the later group's own growth, for each of its processes" {
  processes = [process("a", 10, 118, 752), process("b", 100, 0, 733), process("b", 8, 0, 672, 8)]
  expect said(processes, growths: "b grows 27M\na grows 1G\nc grows 1G")[0].ends_with("by 28.0 MiB")
  expect said(processes, growths: "b grows 28M")[0].ends_with("by only 28.0 MiB")
}

test "room is what's left without the first's mapped files, and the later keeps its own" {
  b = Process { ..process("b", 100, 0, 733), mapped: 90 * 1024 }
  for (mapped, room) in [
    (0, "400.0 MiB"),
    (300, "100.0 MiB"),
    (390, "only 10.0 MiB"),
    (490, "only 0 B"),
  ] {
    a = Process { ..process("a", 500, 0, 1000), mapped: mapped * 1024 }
    expect said([a, b])[0] == "met    a before b: scores 1000 > 733; b has room to grow by {room}"
  }
}

test "good biases aren't enough without the scores, and a tie isn't an order" {
  expect said([process("a", 10, 500, 733), process("b", 100, 0, 733)])[0]
    == "UNMET  a before b: a[7] scores 733 and b[7] scores 733; "
      + "their sizes and biases should give the order, but the scores don't show it"
}

test "one straggler in a group leaves the preference unmet" {
  expect said([
    process("a", 500, 0, 1000),
    process("a", 10, 0, 673, 8),
    process("b", 100, 0, 733),
  ])[0].ends_with("; a[8] has a bias of 0, and needs at least 93")
}

test "a preference that can't be secured is explained" {
  b = process("b", 100, 950, 1366)
  expect said([process("a", 10, 0, 673), b])[0].ends_with(
    "; to pass a size of 100.0 MiB and a bias of 950, a[7] would need a bias of 1043, and the most is 1000"
  )

  exempt = each(process("a", 10, -1000, 0), process("a", 10, 0, 0, pid: 1))
  expect said([exempt, b])[0].contains("; the kernel never kills a[")

  a = process("a", 200, 0, 800)
  expect said([a, b], [Write { process: a, bias: 878, outcome: :refused("denied") }])[0]
    .ends_with("; the bias of a[7] couldn't be set: denied")
  expect said([a, b], [Write { process: b, bias: 0, outcome: :refused("denied") }])[0]
    .ends_with("; the bias of b[7] couldn't be set: denied")
}

test "the ends of a chain are judged when its middle isn't running" {
  lines = said([process("a", 10, 0, 673), process("c", 100, 0, 733)])
  expect lines.size == 3
  expect lines[0] == "idle   a before b: no process matches b"
  expect lines[1] == "idle   b before c: no process matches b"
  expect lines[2].starts_with("UNMET  a before c (implied): ")
}

test "a process that matches both sides is explained" {
  expect said([process("ba", 10, 0, 673)])[0]
    == "idle   a before b: a has no process of its own: ba[7] counts as b"
}

test "a cap that's one short puts the bias back at its start, and is given as the reason" {
  _ = spawn_media()
  expect apply(media_at_most(103)).starts_with("set    media[102] from 0 to 103\nmet ")
  expect apply(media_at_most(102), is_well: false) == """
    set    media[102] from 103 to 0
    UNMET  media before controller: media[102] scores 733 and controller[101] scores 800; to pass a size of 200.0 MiB and a bias of 0, media[102] would need a bias of 103, and the most is 102

    """
}

test "check only blames the first name's cap, and only if that's too low" {
  _ = spawn_media()
  for (line, reason) in [
    ("media at most 102", "would need a bias of 103, and the most is 102"),
    ("media at most 103", "has a bias of 0, and needs at least 103"),
    ("controller at most 0", "has a bias of 0, and needs at least 103"),
  ] {
    expect check("media before controller\n{line}", is_well: false).ends_with("{reason}\n")
  }
}

fn indexer_at_most(cap: Int) -> Text {
  "indexer before media before controller\nindexer at most {cap}"
}

test "the reason gives the least cap that would do, and doesn't blame one that's high enough" {
  media = spawn_media()
  indexer = Kernel.spawn("indexer", 50)
  reason = "to pass a size of 100.0 MiB and a bias of 103, "
    + "indexer[103] would need a bias of 156, and the most is 150\n"
  expect check(indexer_at_most(150), is_well: false).contains(reason)
  expect apply(indexer_at_most(150), is_well: false).contains(reason)
  expect Kernel.bias(indexer) == 0 and Kernel.bias(media) == 153

  expect check(indexer_at_most(156), is_well: false) == """
    GROUP       PROCESS               SIZE  SCORE  START  BIAS  PLANNED
    media       media[102]       100.0 MiB    835      0   153      103
    controller  controller[101]  200.0 MiB    800      0     0        0
    indexer     indexer[103]      50.0 MiB    700      0     0      156

    UNMET  indexer before media: indexer[103] scores 700 and media[102] scores 835; the biases aren't yet as planned
    met    media before controller: scores 835 > 800; controller has room to grow by 53.0 MiB

    """

  _ = apply(indexer_at_most(156))
  expect Kernel.bias(indexer) == 156 and Kernel.bias(media) == 103
}

test "the top of 1000 is only blamed if it's too low without room" {
  _ = Kernel.spawn("controller", 200, 800)
  _ = Kernel.spawn("media", 100)
  text = "indexer before media before controller"
  expect apply(text).starts_with("set    media[102] from 0 to 953\n")
  indexer = Kernel.spawn("indexer", 50)
  expect check(text, is_well: false).contains("; the biases aren't yet as planned\n")
  Kernel.resize(indexer, 5)
  expect check(text, is_well: false).contains("903, indexer[103] would need a bias of 1001, and")
}

test "a cap isn't blamed if the process starts high enough above it" {
  _ = spawn_media()
  _ = apply("media before controller")
  _ = Kernel.spawn("indexer", 50, 160)
  expect check(indexer_at_most(0), is_well: false).contains("; the biases aren't yet as planned\n")
}

type Mib = Int where 0 <= it <= 200
type Start = Int where -100 <= it <= 900
type DrawnCap = Int where 0 <= it <= 1000
type Drawn { mib: Mib, start: Start, cap: DrawnCap, is_late: Bool }

// The cap that the verdict on `indexer before media` asks for, if it blames one.
fn cap_asked_for(said: Str) -> Int? {
  (_, some(rest)) = said.cut_text("UNMET  indexer before media") else return none
  (_, some(number)) = rest.cut('\n').0.cut_text("would need a bias of ") else return none
  number.cut(',').0.to_int()
}

test "whatever the chain, a reason asks for a cap just when it takes one, and for the least" (
  drawn: [Drawn; 3],
  is_applied: Bool,
) {
  names = ["controller", "media", "indexer"]
  chain = "indexer before media before controller\nmedia at most {drawn[1].cap}\nindexer at most"
  wishes = rules.parse("{chain} {drawn[2].cap}")
  for is_late in [false, true] {
    for at, each in drawn {
      if each.is_late == is_late { _ = Kernel.spawn(names[at], each.mib, each.start, 101 + at) }
    }

    if not is_late { _ = commands.apply(wishes, "state") }
  }

  _ = printed()
  _ = if is_applied { commands.apply(wishes, "state") } else { commands.check(wishes, "state") }
  said = printed()
  if not said.contains("UNMET  indexer before media") { return }

  // It tries each cap for real. A reason that blames none says that the present one will do.
  asked = cap_asked_for(said)
  expect is_secured_by("{chain} {drawn[2].cap}") == (asked is none)
  if asked is some(cap) {
    expect not is_secured_by("{chain} {min(cap - 1, 1000)}")
    expect cap > 1000 or is_secured_by("{chain} {cap}")
  }
}

// Whether applying these rules puts the indexer clearly ahead of media.
fn is_secured_by(text: Str) -> Bool {
  _ = commands.apply(rules.parse(text), "state")
  (media, indexer) = (Kernel.running()[102], Kernel.running()[103])
  indexer.mib + indexer.bias >= media.mib + media.bias + 3
}
