// The `check` command.
import json
import tasks
import server/scenarios { CommandResult, run_command, start_command, wait, write_file }
import ./fake_network { FakeNetwork, Network }
import ./samples { config_of }
import ./scenes { with_config, with_keeper }

with scenarios, Network = FakeNetwork.new()

test "check tests the chains that stand by too, and can run beside a keeper" {
  with_keeper(_ => {
    expect run_command("check tunnels.json") == CommandResult {
      stdout: """
        db: east > inner > db.internal:80: works
        db: west > inner > db.internal:80: works
        web: east > web.internal:80: works

        """,
    }

    expect Network.launches()[2..].sorted() == ["east", "east > inner", "west", "west > inner"]
  })
}

test "check takes destinations that have no local port, and picks none" {
  with_config(() => {
    settings = config_of([("db", 5432, none), ("pg", 65_535, none), ("web", 8080, 15_432)])
    write_file("tunnels.json", json.encode(settings))
    checked = tasks.cancel_when(
      () => run_command("check tunnels.json"),
      () => while tasks.sleep(1ms) is :woke {
        expect not fake_network.is_held(15_433) and not fake_network.is_held(10_000)
      },
    )

    expect checked == CommandResult {
      stdout: """
        db: east > db.internal:5432: works
        pg: east > pg.internal:65535: works
        web: east > web.internal:8080: works

        """,
    }
  })
}

test "check says where each chain is broken" {
  with_config(() => {
    for address in ["west", "web.internal"] { Network.set(address, :down) }
    Network.set("inner", :frozen)
    expect run_command("check tunnels.json") == CommandResult {
      exit_code: 1,
      stdout: """
        db: east > inner > db.internal:80: hop east > inner didn't come up in time
        db: west > inner > db.internal:80: hop west exited with code 255 (Connection refused)
        web: east > web.internal:80: every hop works, but the destination can't be reached

        """,
    }
  })
}

test "check blames a hop for its local port only if the next ports fail too" {
  (shortage, verdict) =
    each((500ms, "works"), (2s, "works"), (1h, "hop east couldn't open its local port"))

  with_config(() => {
    Network.set(fake_network.local_ports, :down)
    checking = start_command("check tunnels.json")
    wait(shortage)
    Network.set(fake_network.local_ports, :fine)
    expect checking.wait_for_exit(5s) == if verdict == "works" { 0 } else { 1 }
    expect checking.stdout().lines().last() == "web: east > web.internal:80: {verdict}"
  })
}

test "an interrupted check prints what it has" {
  with_config(() => {
    Network.set("west", :frozen)
    checking = start_command("check tunnels.json")
    wait(2s)
    checking.signal(:int)
    expect checking.wait_for_exit(5s) == 130
    expect checking.stdout().lines().map(line => "{line.cut_last(':').1 else ""}")
      == [" works", " not tested", " works"]
  })
}
