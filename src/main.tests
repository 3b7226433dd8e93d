// These tests run the real main on a simulated machine, which has no /proc.
import server/scenarios { run_command }

fn with_tool(scene: fn()) {
  scenarios.run(
    main,
    autostart: false,
    files: [("circular", "a before b before a"), ("rules", "a before b"), ("bad/ledger.json", "?")],
    scene,
  )
}

fn complaint(arguments: Str) -> Text {
  outcome = run_command(arguments)
  expect outcome.exit_code == 2 and outcome.stdout == ""
  outcome.stderr
}

test "circular preferences are refused before anything is touched" with scenarios {
  with_tool(
    () => for command in ["check", "apply", "watch"] {
      expect complaint("{command} circular --state state")
        == "oomorder: the preferences are circular: a before b before a\n"
    }
  )
}

test "a cap doesn't excuse a cycle" with scenarios {
  with_tool(() => {
    chain = "zq-index before zq-media before zq-ctl\nzq-ctl before zq-index\n"
    scenarios.write_file("home.rules", "{chain}zq-index at most 0\n")
    expect complaint("--state state watch home.rules").contains("circular")
  })
}

test "a bad floor is refused before anything is touched" with scenarios {
  with_tool(() => {
    scenarios.write_file("floor", "others before zq-controller\nothers over 5%\n")
    expect complaint("apply floor --state state")
      == "oomorder: line 2: expected a size such as 50M\n"
  })
}

test "a bad cap is refused before anything is touched" with scenarios {
  with_tool(
    () => for (lines, message) in [
      ("zq-media at most 1001", "line 2: expected a bias from 0 to 1000"),
      ("zq-media at most 10%", "line 2: expected a bias from 0 to 1000"),
      ("zq-media at most 100\nzq-media at most 100", "line 3: zq-media already has a cap"),
      ("zq-jobs at most 100", "line 2: no preference mentions zq-jobs"),
    ] {
      scenarios.write_file("capped", "zq-media before zq-controller\n{lines}\n")
      for command in ["check", "apply", "watch"] {
        expect complaint("--state state {command} capped") == "oomorder: {message}\n"
      }
    }
  )
}

test "any other mistake is refused before anything is touched" with scenarios {
  with_tool(
    () => for (command, text, word) in [
      ("apply", "# Nothing yet\n", "preferences"),
      ("check", "zq-index before zq-ctl\nzq-ctl grows 200\n", "growth"),
      ("check", "zq-index before zq-ctl\nzq-ctl = command \"*hass\n", "quote"),
      ("check", "zq-index before zq-ctl\nzq-ctl = pid 7\n", "unit"),
      ("watch --interval 0s", "zq-index before zq-ctl\n", "zero"),
    ] {
      scenarios.write_file("home.rules", text)
      expect complaint("--state state {command} home.rules").contains(word)
    }
  )
}

test "a run that can't start says why" with scenarios {
  with_tool(() => {
    expect complaint("check x --state state") == "oomorder: \"x\": no such file or folder\n"
    expect complaint("apply rules --state state")
      == "oomorder: can't measure the processes: /proc: no such file or folder\n"
    expect complaint("check rules --state bad").contains(`"bad/ledger.json" is damaged`)
    expect complaint("watch rules --interval 0s").contains("has to be more than zero")
  })
}

test "each of root's runs looks for the same ledger" with scenarios {
  with_tool(() => {
    scenarios.write_file("/run/oomorder/ledger.json", "?")
    for command in ["check rules", "apply rules", "watch rules", "restore"] {
      expect complaint(command).contains(`"/run/oomorder/ledger.json" is damaged`)
    }
  })
}

test "another user's ledger is in their runtime folder" {
  var env = system.FakeEnv.new()
  env.vars["XDG_RUNTIME_DIR"] = "/run/user/1000"
  with Env = env, Process = unix.FakeProcess { own_user: 1000 } {
    expect default_state_folder().display() == "/run/user/1000/oomorder"
  }
}
