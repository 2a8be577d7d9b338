// These tests run the real main on a simulated machine.
import server/scenarios { CommandResult, run_command }

test "a config that's missing or wrong ends the program with 2" with scenarios {
  scenarios.run(
    main,
    autostart: false,
    files: [("empty.json", `{"hosts": {}, "destinations": {}}`)],
    () => {
      expect run_command("run x")
        == CommandResult { exit_code: 2, stderr: "tunnel-keeper: \"x\": no such file or folder\n" }
      expect run_command("run empty.json") == CommandResult {
        exit_code: 2,
        stderr: "tunnel-keeper: empty.json: there are no destinations\n",
      }

      expect run_command("--help").stdout.contains("usage")
    },
  )
}
