// What the tests in main.tests and the main_*.tests files share. They run the real main on a
// simulated machine, whose ssh reaches a fake network.
import exec
import json
import net
import tasks
import server/scenarios { CommandResult, HostProcess, run_command, start_command, wait, write_file }
import ./config { Config }
import ./fake_network { read_line }
import ./main
import ./samples { sample_config }

pub const db: net.Port = 7000
pub const web: net.Port = 7001

pub fn usual_config() -> Config { sample_config(["db: east inner | west inner", "web: east"]) }

// A config that shares no port with the usual one.
pub fn other_config() -> Text {
  var settings = sample_config(["cache: west"])
  settings.destinations["cache"].local_port = 7100
  json.encode(settings)
}

// Runs the scene on a machine whose tunnels.json has these settings, and where no keeper runs yet.
pub fn with_config(settings: Config = usual_config(), scene: fn()) {
  scenarios.run(
    () => with Exec = fake_network.InputAsExtraFd {} { main.run_for_scene() },
    autostart: false,
    files: [("tunnels.json", json.encode(settings))],
    other_programs: _ => fake_network.ssh(),
    scene,
  )
}

// Also starts the keeper, and lets it find its routes.
pub fn with_keeper(settings: Config = usual_config(), scene: fn(HostProcess)) {
  with_config(settings, () => {
    keeper = start_command("run tunnels.json")
    wait(2s)
    scene(keeper)
  })
}

pub fn reload_to(settings: Config) -> CommandResult {
  write_file("tunnels.json", json.encode(settings))
  run_command("reload tunnels.json")
}

pub fn printing(lines: [Text]) -> CommandResult {
  CommandResult { stdout: lines.map(line => "{line}\n").join("") + "reloaded\n" }
}

// The route that a new connection to this local port takes.
pub fn route_taken(local_port: net.Port) -> Text? {
  read_line(net.connect("127.0.0.1", local_port))
}

pub fn open_client(local_port: net.Port) -> net.Conn {
  client = net.connect("127.0.0.1", local_port)
  expect read_line(client) is not none
  client
}

pub fn goes_on(client: net.Conn) -> Bool {
  Net.write(client, "more\n") is :sent and read_line(client) == "more"
}

pub fn is_reset(client: net.Conn) -> Bool {
  var bytes = List<u8>()
  tasks.limit_waits(100ms, () => Net.read(client, edit bytes, 1)) is :malformed
}

// What the keeper has printed about something, without the times.
pub fn said(keeper: HostProcess, subject: Str) -> List<Text> {
  keeper.stdout()
    .lines()
    .filter_map(line => "{try (try line.cut(' ').1).strip_prefix("{subject}: ")}")
}

// The lines that the keeper has printed since it had printed `earlier`, without the times.
pub fn news(keeper: HostProcess, earlier: Str) -> List<Text> {
  keeper.stdout()[earlier.size..].lines().filter_map(line => "{try line.cut(' ').1}")
}

pub fn printed_route(keeper: HostProcess, subject: Str) -> Text? {
  said(keeper, subject).filter_map(line => "{try line.strip_prefix("using ")}").last()
}

pub type Place = east | west | inner | db | web

pub fn Place.address(self) -> Text {
  if self is :db | :web { "{@name}.internal" } else { @name }
}

pub type Seconds = Int where 0 <= it <= 20

pub const every_hop: List<Text> = ["east", "east > inner", "west", "west > inner"]
