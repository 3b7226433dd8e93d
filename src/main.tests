// These tests run the real main on a simulated machine.
import server/scenarios { CommandResult, run_command }

test "circular preferences are refused" with scenarios {
  scenarios.run(main, autostart: false, files: [("rules", "a before b before a")], () => {
    expect run_command("check rules") == CommandResult {
      exit_code: 2,
      stderr: "oomorder: the preferences are circular: a before b before a\n",
    }
  })
}
