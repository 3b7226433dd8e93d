const early = ProcessId { pid: 7, started: 1 }
const late = ProcessId { pid: 8, started: 2 }

fn early_process() -> Process {
  Process { id: early, name: "", matched: [], size: 1, bias: 0, score: 0 }
}

test "a process is stuck if it began during the round, or a write to it failed" {
  var stuck = Stuck.all_but([early_process()])
  write = Write { process: early_process(), bias: 5, outcome: :made(none) }
  stuck.note_failures([write])
  expect stuck.has(late) and not stuck.has(early)
  stuck.note_failures([Write { ..write, outcome: each(:refused("denied"), :unanswered) }])
  expect stuck.has(early)
}

test "it takes two carries that show no new sharer, and one that's stuck doesn't count as new" {
  var stuck = Stuck.all_but([early_process()])
  for (new_sharers, is_stuck) in [([late], false), ([early], false), ([late], true)] {
    stuck.note_carries([early, late], new_sharers)
    expect stuck.has(early) == is_stuck and stuck.has(late)
  }
}
