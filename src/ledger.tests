import system { FakeDisk }

with Fs, Disk, FileInfo, FileControl = FakeDisk.new()

const indexer = ProcessId { pid: 7, started: 100 }

fn moving(start: Bias, was: Bias, wanted: Bias) -> Ledger {
  var ledger = Ledger("monday")
  process = Process { id: indexer, name: "indexer", matched: [], size: 1, bias: was, score: 1 }
  ledger.record(process, start, wanted)
  ledger
}

test "only our own biases lead back to the start" {
  ledger = moving(10, 50, 80)
  expect ledger.start_of(indexer, each(50, 80)) == 10
  expect ledger.start_of(indexer, 300) == 300 and ledger.start_of(indexer, -500) == -500
}

test "so does a bias that a write to another process may bring, until the writes are over" {
  var ledger = Ledger("monday")
  process = Process { id: indexer, name: "indexer", matched: [], size: 1, bias: 10, score: 1 }
  ledger.record(process, 10, 10, [5, 50, 80])
  expect ledger.start_of(indexer, each(50, 80)) == 10 and ledger.start_of(indexer, 5) == 5
  expect ledger.raised() == [indexer]

  ledger.settle([process])
  expect ledger.start_of(indexer, 50) == 50 and ledger.tracked() == []
}

test "a start isn't passed on to a process that reuses the pid" {
  ledger = moving(10, 50, 80)
  expect ledger.start_of(ProcessId { pid: 7, started: 101 }, 80) == 80
  expect ledger.for_boot("tuesday").start_of(indexer, 80) == 80
  expect ledger.for_boot("monday") == ledger
}

test "a process is tracked until it's seen to be back at its start" {
  expect moving(10, 50, 10).tracked() == [indexer]
  expect moving(10, 10, 10).tracked() == []
}

test "a ledger reads back, and a damaged one isn't taken for an empty one" {
  io.make_folders("state")
  expect load("state").tracked() == []
  moving(10, 50, 80).save("state")
  expect load("state") == moving(10, 50, 80)

  saved = io.read_text("state/ledger.json")
  io.save("state/ledger.json", each("", saved.replace("80", "5"), saved.replace("80", "1001")))
  expect load("state") fails error.Error { .. }
}

test "a ledger with sharers and a carry is saved as earlier versions saved it" {
  entry = `{"start":0,"was":14,"wanted":20,"was_since":{"tick":5,"last_pid":9},"carried_to":[30]}`
  (helper, controller) = (`{"pid":1,"started":1}`, `{"pid":2,"started":2}`)
  text = """
    \{"boot":"monday","entries":[[{helper},{entry}]],"sharers":[
    [{helper},\{"name":"zq-helper","set":{helper}}],[{controller},\{"name":"zq-ctl","set":{helper}}]]}
    """.replace("\n", "")
  io.save("ledger.json", text)

  ledger = load(".")
  ids = ledger.tracked()
  expect ids.size == 2 and ledger.are_joined(ids[0], ids[1])
  expect ledger.start_of(ids[0], each(14, 20, 30)) == 0
  expect json.encode(ledger) == text
}
