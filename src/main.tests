// These tests run the real main on a simulated machine, whose ssh reaches a fake network.
import json
import server/scenarios {
  CommandResult, HostProcess, becomes_true, run_command, start_command, wait, write_file,
}
import ./fake_network { FakeNetwork, Health, Network, read_line }
import ./samples { sample_config }

with scenarios, Network = FakeNetwork.new()

const db: net.Port = 7000
const web: net.Port = 7001

fn with_config(scene: fn()) {
  source = json.encode(sample_config(["db: east inner | west inner", "web: east"]))
  scenarios.run(
    main,
    autostart: false,
    files: [("tunnels.json", source)],
    other_programs: _ => fake_network.ssh(),
    scene,
  )
}

// Starts the keeper, and lets it find its routes.
fn with_keeper(scene: fn(HostProcess)) {
  with_config(() => {
    keeper = start_command("run tunnels.json")
    wait(2s)
    scene(keeper)
  })
}

// The way that a new connection to this local port takes.
fn way(local_port: net.Port) -> Text? { read_line(net.connect("127.0.0.1", local_port)) }

// What the keeper has printed about something, without the times.
fn said(keeper: HostProcess, subject: Str) -> List<Text> {
  keeper.stdout()
    .lines()
    .filter_map(line => "{try (try line.cut(' ').1).strip_prefix("{subject}: ")}")
}

test "a shared hop is launched once, and each destination's route is printed" {
  with_keeper(keeper => {
    expect way(db) == "east > inner > db.internal" and way(web) == "east > web.internal"
    wait(1m)
    expect Network.launches() == ["east", "east > inner"]
    expect said(keeper, "db on port 7000")
      == ["trying east > inner > db.internal:80", "using east > inner > db.internal:80"]
    expect said(keeper, "web on port 7001").last() == "using east > web.internal:80"
  })
}

test "a config that's missing or wrong ends the program with 2" {
  with_config(() => {
    write_file("empty.json", `{"hosts": {}, "destinations": {}}`)
    expect run_command("run x")
      == CommandResult { exit_code: 2, stderr: "tunnel-keeper: \"x\": no such file or folder\n" }
    expect run_command("run empty.json") == CommandResult {
      exit_code: 2,
      stderr: "tunnel-keeper: empty.json: there are no destinations\n",
    }

    expect run_command("--help").stdout.contains("usage")
  })
}

test "a second keeper can't have the ports, and launches nothing" {
  with_keeper(_ => {
    second = run_command("run tunnels.json")
    expect second.exit_code == 2 and second.stderr.starts_with("tunnel-keeper: db: ")
    expect Network.launches().size == 2
  })
}
