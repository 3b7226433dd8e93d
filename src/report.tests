test "a process's name can't forge a line" {
  id = ProcessId { pid: 7, started: 1 }
  forger = Process { id, name: "\nmet", matched: [], size: 1024, bias: 0, score: 0 }
  expect change_line(Change { process: forger, bias: 5, failure: none })
    == "set    \u{fffd}met[7] from 0 to 5\n"
}
