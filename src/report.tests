// These test the verdicts too, by the words that the owner sees.
import ./badness { Bias, Memory }
import ./ledger { Ledger }
import ./moves { Write }
import ./others

fn process(name: Str, mib: Int, bias: Bias, score: Int, pid: Int = 7) -> Process {
  matched = copy name.bytes.map(letter => Size(Int('c') - Int(letter)))
  Process {
    id: kernel.ProcessId { pid, started: mib },
    name,
    matched,
    size: mib * 1024,
    bias,
    score,
  }
}

// Each process matches the groups whose letters are in its name.
fn said(processes: [Process], writes: [Write] = [], growths: Str = "") -> List<Text> {
  wishes = rules.parse("a before b before c\n{growths}")
  survey = Survey {
    boot: "",
    at: kernel.Instant { tick: 0, last_pid: 0 },
    user: 0,
    memory: Memory { total: 1_024_000, step: 1024 },
    processes,
  }

  found = verdicts.findings(wishes, others.sort_out(wishes, survey, Ledger("")), writes)
  found.map(finding => copy finding_line(wishes, survey, finding).trim_end())
}

test "a preference that's met shows its room" {
  expect said([process("a", 10, 118, 752), process("b", 100, 0, 733)])[0]
    == "met    a before b: scores 752 > 733; b has room to grow by 28.0 MiB"
  expect said([process("a", 10, 95, 736), process("b", 100, 0, 733)])[0]
    == "met    a before b: scores 736 > 733; b has room to grow by only 5.0 MiB"
  expect said([process("a", 10, 0, 673), process("b", 100, -1000, 0)])[0]
    == "met    a before b: scores 673 > 0; the kernel never kills b"
}

test "room is judged by the later group's own growth, for each of its processes" {
  processes = [process("a", 10, 118, 752), process("b", 100, 0, 733), process("b", 8, 0, 672, 8)]
  expect said(processes, growths: "b grows 27M\na grows 1G\nc grows 1G")[0].ends_with("by 28.0 MiB")
  expect said(processes, growths: "b grows 28M")[0].ends_with("by only 28.0 MiB")
}

test "room is what's left without the first's mapped files, and the later keeps its own" {
  b = Process { ..process("b", 100, 0, 733), mapped: 90 * 1024 }
  for (mapped, room) in [
    (0, "400.0 MiB"),
    (300, "100.0 MiB"),
    (390, "only 10.0 MiB"),
    (490, "only 0 B"),
  ] {
    a = Process { ..process("a", 500, 0, 1000), mapped: mapped * 1024 }
    expect said([a, b])[0] == "met    a before b: scores 1000 > 733; b has room to grow by {room}"
  }
}

test "good biases aren't enough without the scores, and a tie isn't an order" {
  expect said([process("a", 10, 500, 733), process("b", 100, 0, 733)])[0]
    == "UNMET  a before b: a[7] scores 733 and b[7] scores 733; "
      + "their sizes and biases should give the order, but the scores don't show it"
}

test "one straggler in a group leaves the preference unmet" {
  expect said([
    process("a", 500, 0, 1000),
    process("a", 10, 0, 673, 8),
    process("b", 100, 0, 733),
  ])[0].ends_with("; a[8] has a bias of 0, and needs at least 93")
}

test "a preference that can't be secured is explained" {
  b = process("b", 100, 950, 1366)
  expect said([process("a", 10, 0, 673), b])[0].ends_with(
    "; to pass a size of 100.0 MiB and a bias of 950, a[7] would need a bias of 1043, and the most is 1000"
  )

  exempt = each(process("a", 10, -1000, 0), process("a", 10, 0, 0, pid: 1))
  expect said([exempt, b])[0].contains("; the kernel never kills a[")

  a = process("a", 200, 0, 800)
  expect said([a, b], [Write { process: a, bias: 878, outcome: :refused("denied") }])[0]
    .ends_with("; the bias of a[7] couldn't be set: denied")
  expect said([a, b], [Write { process: b, bias: 0, outcome: :refused("denied") }])[0]
    .ends_with("; the bias of b[7] couldn't be set: denied")
}

test "the ends of a chain are judged when its middle isn't running" {
  lines = said([process("a", 10, 0, 673), process("c", 100, 0, 733)])
  expect lines.size == 3
  expect lines[0] == "idle   a before b: no process matches b"
  expect lines[1] == "idle   b before c: no process matches b"
  expect lines[2].starts_with("UNMET  a before c (implied): ")
}

test "a process that matches both sides is explained" {
  expect said([process("ba", 10, 0, 673)])[0]
    == "idle   a before b: a has no process of its own: ba[7] counts as b"
}

test "a process's name can't forge a line" {
  forger = Process { ..process("a", 1, 0, 0), name: "\nmet" }
  expect change_line(Change { process: forger, bias: 5, failure: none })
    == "set    \u{fffd}met[7] from 0 to 5\n"
}
