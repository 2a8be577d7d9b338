// How the whole program picks the local ports that a config leaves out.
import json
import net
import tasks
import server/scenarios { CommandResult, HostProcess, run_command, start_command, wait, write_file }
import ./config { Config }
import ./fake_network { FakeNetwork, Network }
import ./samples { config_of }
import ./scenes {
  goes_on, news, open_client, printed_route, printing, reload_to, route_taken, with_config,
  with_keeper,
}

with scenarios, Network = FakeNetwork.new()

// Whether the port leads to this destination, and the keeper has said so.
fn reaches(keeper: HostProcess, local_port: net.Port, name: Str) -> Bool {
  taken = route_taken(local_port) else return false
  wait(10ms)
  taken == "east > {name}.internal"
    and printed_route(keeper, "{name} on port {local_port.number()}") is some(route)
    and route.starts_with(taken)
}

test "run picks the ports that are left out, and prints those first" {
  with_config(() => {
    source = json.encode(config_of([
      ("web", 8080, none),
      ("pg", 5432, none),
      ("db", 5432, none),
      ("old", 1, 15_433),
    ]))

    write_file("tunnels.json", source)
    _stranger = net.listen("127.0.0.1", 18_080)
    keeper = start_command("run tunnels.json")
    wait(2s)
    expect news(keeper, "")[..3]
      == ["db: picked port 15432", "pg: picked port 15434", "web: picked port 18081"]
    expect keeper.stdout().count("picked") == 3
    expect reaches(keeper, 15_432, "db") and reaches(keeper, 15_433, "old")
    expect reaches(keeper, 15_434, "pg") and reaches(keeper, 18_081, "web")
    expect scenarios.read_file("tunnels.json") == source
  })
}

test "run picks the last port, and then those from 10000" {
  settings = config_of([("a", 55_535, none), ("b", 55_535, none), ("c", 60_000, none)])
  with_keeper(settings, keeper => {
    expect news(keeper, "")[..3]
      == ["a: picked port 65535", "b: picked port 10000", "c: picked port 10001"]
    expect reaches(keeper, 65_535, "a") and reaches(keeper, 10_000, "b")
    expect reaches(keeper, 10_001, "c")
  })
}

test "a reload picks ports for the destinations that it adds" {
  var settings = config_of([("db", 5432, 15_432), ("web", 8080, 18_080)])
  added = config_of([("pg", 5432, none), ("cache", 6379, none)])
  with_keeper(copy settings, keeper => {
    earlier = copy keeper.stdout()
    for name, listed in added.destinations { settings.destinations[name] = listed }
    lines: List<Text> = [
      "cache: added",
      "cache: picked port 16379",
      "pg: added",
      "pg: picked port 15433",
    ]
    expect reload_to(settings) == printing(lines)
    expect reaches(keeper, 16_379, "cache") and reaches(keeper, 15_433, "pg")
    expect news(keeper, earlier)[..5] == lines + ["reloaded"]
  })
}

test "a written port is refused as ever beside those that are left out" {
  (local_port, mistake) = each(
    ("15432", "db and pg both have local port 15432"),
    ("15433", "pg: can't listen on port 15433: the address is already in use"),
    ("0", "local_port"),
    (`"auto"`, "local_port"),
  )

  settings = config_of([("cache", 6379, none), ("db", 5432, 15_432), ("pg", 5432, 7777)])
  with_config(() => {
    _stranger = net.listen("127.0.0.1", 15_433)
    write_file("tunnels.json", json.encode(settings).replace("7777", local_port))
    refused = run_command("run tunnels.json")
    expect refused.exit_code == 2 and refused.stdout == "" and refused.stderr.contains(mistake)
    expect Network.launches() == []
  })
}

test "a config with no local ports needs a keeper to reload, and has only one" {
  settings = config_of([("db", 5432, none), ("pg", 5432, none)])
  with_keeper(settings, keeper => {
    expect run_command("run tunnels.json") == CommandResult {
      exit_code: 2,
      stderr: "tunnel-keeper: a keeper is already running tunnels.json\n",
    }

    keeper.signal(:kill)
    expect reload_to(settings) == CommandResult {
      exit_code: 1,
      stderr: "tunnel-keeper: no keeper is running tunnels.json\n",
    }
  })
}

test "a picked port stays through failures and edits, though an earlier one has come free" {
  var settings = config_of([("old", 1, 15_432), ("pg", 5432, none)])
  with_keeper(copy settings, keeper => {
    Network.set("east", :down)
    wait(5s)
    Network.set("east", :fine)
    client = open_client(15_433)
    settings.destinations.swap_remove("old")
    expect reload_to(settings) == printing(["old: removed"])
    expect reload_to(settings) == printing([])
    settings.destinations["pg"].chains.push(["east", "inner"])
    settings.hosts["inner"] = config.Host { address: "inner" }
    expect reload_to(settings) == printing(["pg: changed"]) and goes_on(client)
    settings.destinations["pg"].port = 6000
    expect reload_to(settings) == printing(["pg: changed"]) and reaches(keeper, 15_433, "pg")
    expect keeper.stdout().count("picked") == 1
  })
}

test "writing a port in, or leaving it out, changes a destination and cuts nothing" {
  with_keeper(config_of([("db", 5432, 7000)]), keeper => {
    client = open_client(7000)
    (left_out, written) = (config_of([("db", 5432, none)]), config_of([("db", 5432, 15_432)]))
    expect reload_to(left_out) == printing(["db: changed", "db: picked port 15432"])
    expect reaches(keeper, 15_432, "db") and not fake_network.is_held(7000)
    expect reload_to(written) == printing(["db: changed"])
    expect reload_to(left_out) == printing(["db: changed", "db: picked port 15432"])
    expect reaches(keeper, 15_432, "db") and goes_on(client)
  })
}

test "a reload that writes another's picked port is refused, unless that one gives it up" {
  with_keeper(config_of([("db", 5432, none)]), keeper => {
    earlier = copy keeper.stdout()
    var settings = config_of([("cache", 6379, none), ("db", 5432, none), ("pg", 5432, 15_432)])
    expect reload_to(settings) == CommandResult {
      exit_code: 2,
      stderr: "tunnel-keeper: pg: can't listen on port 15432: it was picked for db\n",
    }

    expect keeper.stdout() == earlier and not fake_network.is_held(16_379)
    expect reaches(keeper, 15_432, "db")

    settings.destinations["db"].local_port = 7000
    expect reload_to(settings)
      == printing(["cache: added", "cache: picked port 16379", "db: changed", "pg: added"])
    expect reaches(keeper, 15_432, "pg") and reaches(keeper, 7000, "db")
  })
}

test "of several reloads at once, one picks the port" {
  with_keeper(config_of([("db", 5432, none)]), keeper => {
    write_file("tunnels.json", json.encode(config_of([("a", 5432, none), ("db", 5432, none)])))
    results = simulate(only: [], () => tasks.map_index(3, _ => run_command("reload tunnels.json")))
    expect results.count(result => result == printing(["a: added", "a: picked port 15433"])) == 1
    expect results.count(result => result == printing([])) == 2
    expect reaches(keeper, 15_432, "db") and reaches(keeper, 15_433, "a")
  })
}

// Few enough to crowd each other, on both sides of where the search goes round.
const near_ports: List<config.PortNumber> = [
  65_534, 65_535, 10_000, 10_001, 10_002, 10_003, 10_004, 10_005,
]

type NearPort = Int where 0 <= it <= 3
type TargetPort = Int where 55_534 <= it <= 55_536
type Entry { name: samples.ServiceName, port: TargetPort, written: NearPort? }
type Entries = List<Entry> where 1 <= it.size <= 4
type Files = List<Entries> where 1 <= it.size <= 4

// Leaves out a port that another destination has written, so that the config is a good one.
fn config_from(entries: Entries) -> Config {
  var listed = List<(Str, config.PortNumber, config.PortNumber?)>()
  for entry in entries {
    wanted = entry.written.map(at => near_ports[at])
    listed.push(
      (
        entry.name.name,
        entry.port,
        if listed.any(other => other.2 == wanted) { none } else { wanted },
      )
    )
  }

  config_of(listed)
}

test "each destination is reached at the port that the model gives it, through any reloads" (
  files: Files,
  busy: NearPort,
) {
  set_time_limit(120s)
  var was = config_of([("db", 55_535, none), ("web", 55_535, none)])
  with_config(() => {
    _stranger = net.listen("127.0.0.1", net.Port(near_ports[busy]))
    write_file("tunnels.json", json.encode(was))
    keeper = start_command("run tunnels.json")
    wait(2s)
    var had = samples.local_ports(was, Map(), near_ports[busy]) else panic("none is written")
    for entries in files {
      now = config_from(entries)
      kept = Map.of_pairs(
        had.filter_map((name, number) => if was.destinations[name].local_port is none {
          (name, number)
        } else {
          none
        })
      )

      result = reload_to(now)
      if samples.local_ports(now, kept, near_ports[busy]) is some(expected) {
        var lines = List<Text>()
        for line in samples.differences(was, now) {
          lines.push(line)
          name = line.cut(':').0
          if now.destinations.get(name) is some(listed)
              and listed.local_port is none
              and not kept.has(name) {
            lines.push("{name}: picked port {expected[name]}")
          }
        }

        expect result == printing(lines)
        was = now
        had = expected
      } else {
        expect result.exit_code == 2 and result.stdout == ""
      }

      for name, number in had { expect reaches(keeper, net.Port(number), name) }
      for number in near_ports {
        expect fake_network.is_held(net.Port(number))
          == (had.values().has(number) or number == near_ports[busy])
      }
    }
  })
}
