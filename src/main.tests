// These tests run the real main on a simulated machine, which has no /proc.
import server/scenarios { run_command }

fn with_tool(scene: fn()) {
  scenarios.run(
    main,
    autostart: false,
    files: [("circular", "a before b before a"), ("rules", "a before b"), ("bad/ledger.json", "?")],
    scene,
  )
}

fn complaint(arguments: Str) -> Text {
  outcome = run_command(arguments)
  expect outcome.exit_code == 2 and outcome.stdout == ""
  outcome.stderr
}

test "circular preferences are refused before anything is touched" with scenarios {
  with_tool(
    () => for command in ["check", "apply", "watch"] {
      expect complaint("{command} circular --state state")
        == "oomorder: the preferences are circular: a before b before a\n"
    }
  )
}

test "a run that can't start says why" with scenarios {
  with_tool(() => {
    expect complaint("check x --state state") == "oomorder: \"x\": no such file or folder\n"
    expect complaint("apply rules --state state")
      == "oomorder: can't measure the processes: /proc: no such file or folder\n"
    expect complaint("check rules --state bad").contains(`"bad/ledger.json" is damaged`)
    expect complaint("watch rules --interval 0s").contains("has to be more than zero")
  })
}
