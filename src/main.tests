// How the keeper starts and ends. Each main_*.tests file has another subject, and scenes.tests has
// what they share.
import json
import net
import server/scenarios { CommandResult, run_command, start_command, wait, write_file }
import ./fake_network { FakeNetwork, Network }
import ./scenes { db, other_config, route_taken, usual_config, web, with_config, with_keeper }

with scenarios, Network = FakeNetwork.new()

// Only this file can call main.
pub fn run_for_scene() -> u8 { main() }

test "a config that's missing or wrong ends the program with 2" {
  with_config(() => {
    write_file("empty.json", `{"hosts": {}, "destinations": {}}`)
    expect run_command("run x")
      == CommandResult { exit_code: 2, stderr: "tunnel-keeper: \"x\": no such file or folder\n" }
    expect run_command("run empty.json") == CommandResult {
      exit_code: 2,
      stderr: "tunnel-keeper: empty.json: there are no destinations\n",
    }

    expect run_command("--help").stdout.contains("usage")
  })
}

test "a mistake in the config is named, and nothing is launched" {
  (command, from, to, mistake) = each(
    ("run", `["east","inner"]`, `["east","inner","east"]`, "twice"),
    ("check", "probe_timeout", "probe_timeot", "probe_timeot"),
    ("check", `"address":"east"`, `"address":"-oProxyCommand"`, "address"),
  )

  with_config(() => {
    write_file("tunnels.json", json.encode(usual_config()).replace(from, to))
    refused = run_command("{command} tunnels.json")
    expect refused.exit_code == 2 and refused.stdout == "" and refused.stderr.contains(mistake)
    expect Network.launches() == []
  })
}

test "a second keeper can't have the ports, and launches nothing" {
  with_keeper(_ => {
    second = run_command("run tunnels.json")
    expect second.exit_code == 2 and second.stderr.starts_with("tunnel-keeper: db: ")
    expect Network.launches().size == 2
  })
}

test "a second keeper of one file is refused, even once that has other ports" {
  with_keeper(_ => {
    write_file("tunnels.json", other_config())
    path = each("tunnels.json", "/here/../here/tunnels.json")
    expect run_command("run {path}") == CommandResult {
      exit_code: 2,
      stderr: "tunnel-keeper: a keeper is already running {path}\n",
    }

    expect Network.launches().size == 2 and route_taken(db) == "east > inner > db.internal"
  })
}

test "a keeper starts beside another file's, and after its own has ended" {
  with_keeper(first => {
    write_file("other.json", other_config())
    other = start_command("run other.json")
    first.signal(each(:term, :kill))
    wait(5s)
    again = start_command("run tunnels.json")
    wait(2s)
    expect route_taken(7100) == "west > cache.internal"
      and route_taken(web) == "east > web.internal"
    expect other.stderr() == "" and again.stderr() == ""
  })
}

test "a keeper that can't have its socket says so, and keeps the tunnels all the same" {
  with_config(() => {
    write_file("/tmp/tunnel-keeper-0", "not a folder")
    keeper = start_command("run tunnels.json")
    wait(2s)
    expect keeper.stderr().starts_with("tunnel-keeper: this keeper can't be reloaded: ")
    expect route_taken(db) == "east > inner > db.internal"
  })
}

test "a reader that goes away ends the keeper at its next line" {
  with_keeper(keeper => {
    keeper.close_output()
    Network.set("inner", :down)
    expect keeper.wait_for_exit(5s) == 3
    expect keeper.stderr().starts_with("tunnel-keeper: output was lost")
  })
}

test "a signal stops every helper, and frees the ports" {
  with_keeper(keeper => {
    _open_client = net.connect("127.0.0.1", db)
    keeper.signal(:term)
    expect keeper.wait_for_exit(1s) == 143
    expect Exec.signals.count(signal => signal is :term) == 2  // One for each helper.
    expect net.connect("127.0.0.1", db) fails _
  })
}
