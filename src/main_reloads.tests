// The `reload` command, and what it does to a running keeper.
import json
import net
import tasks
import server/scenarios { CommandResult, HostProcess, run_command, start_command, wait, write_file }
import ./config { Config }
import ./fake_network { FakeNetwork, Health, Network, read_line }
import ./samples { Edit }
import ./scenes {
  Place, Seconds, db, every_hop, goes_on, is_reset, news, open_client, other_config, printed_route,
  printing, reload_to, route_taken, said, usual_config, web, with_config, with_keeper,
}

with scenarios, Network = FakeNetwork.new()

fn edited(edits: [Edit]) -> Config {
  var settings = usual_config()
  for step in edits { step.apply(edit settings) }
  settings
}

test "a reload that adds a destination and swaps another's chains disturbs nothing" {
  with_keeper(keeper => {
    (clients, earlier) = ([open_client(db), open_client(web)], copy keeper.stdout())
    settings = edited([:set_chains(:cache, :far), :set_chains(:db, :west_east)])
    write_file("tunnels.json", json.encode(settings))
    wait(1m)
    expect keeper.stdout() == earlier  // Editing alone changes nothing.

    expect reload_to(settings) == printing(["cache: added", "db: changed"])
    expect route_taken(7002) == "east > inner > cache.internal"
    expect reload_to(settings) == printing([])
    wait(1m)
    expect clients.all(goes_on) and route_taken(db) == "east > inner > db.internal"
    expect Network.launches() == ["east", "east > inner"]
    expect news(keeper, earlier) == [
      "cache: added",
      "db: changed",
      "reloaded",
      "cache on port 7002: trying east > inner > cache.internal:80",
      "cache on port 7002: using east > inner > cache.internal:80",
      "reloaded",
    ]
  })
}

test "a reload that changes a host replaces its hop alone" {
  with_keeper(keeper => {
    (to_db, to_web, earlier) = (open_client(db), open_client(web), copy keeper.stdout())
    expect reload_to(edited([:toggle_user(:inner)])) == printing(["db: changed"])
    expect is_reset(to_db) and route_taken(db) == "east > inner > db.internal" and goes_on(to_web)
    wait(1m)
    expect Network.launches() == ["east", "east > inner", "east > inner"] and Network.rivals() == []
    expect news(keeper, earlier) == [
      "db: changed",
      "reloaded",
      "db on port 7000: no route",
      "db on port 7000: trying east > inner > db.internal:80",
      "hop east > inner: closed",
      "hop east > inner: up",
      "db on port 7000: using east > inner > db.internal:80",
    ]
  })
}

test "a reload that renames a destination and swaps the ports keeps every hop and port" {
  with_keeper(keeper => {
    (to_db, to_web) = (open_client(db), open_client(web))
    var settings = edited([:move_to(:web, 7000)])
    settings.destinations["pg"] = settings.destinations.swap_remove("db") else panic("it's there")
    reloaded = tasks.cancel_when(
      () => reload_to(settings),
      () => while tasks.sleep(1ms) is :woke {
        expect fake_network.is_held(db) and fake_network.is_held(web)
      },
    )

    expect reloaded == printing(["db: removed", "pg: added", "web: changed"])
    expect is_reset(to_db) and goes_on(to_web)
    expect route_taken(7000) == "east > web.internal"
      and route_taken(7001) == "east > inner > db.internal"
    expect said(keeper, "web on port 7000") == ["using east > web.internal:80"]
    expect Network.launches() == ["east", "east > inner"]
  })
}

test "a reload with a port that's taken is refused whole, and a later one closes what's dropped" {
  with_keeper(keeper => {
    (to_db, to_web, earlier) = (open_client(db), open_client(web), copy keeper.stdout())
    _stranger = net.listen("127.0.0.1", 7002)
    expect reload_to(edited([:set_chains(:cache, :near), :remove(:db), :move_to(:web, 7003)]))
      == CommandResult {
        exit_code: 2,
        stderr: "tunnel-keeper: cache: can't listen on port 7002: the address is already in use\n",
      }

    expect goes_on(to_db) and goes_on(to_web) and route_taken(db) == "east > inner > db.internal"
    expect keeper.stdout() == earlier and not fake_network.is_held(7003)

    expect reload_to(edited([:remove(:db)])) == printing(["db: removed"])
    expect net.connect("127.0.0.1", db) fails _
    wait(1s)
    expect is_reset(to_db) and goes_on(to_web) and fake_network.running() == Set.of(["east"])

    keeper.signal(:kill)
    expect reload_to(usual_config()) == CommandResult {
      exit_code: 1,
      stderr: "tunnel-keeper: no keeper is running tunnels.json\n",
    }
  })
}

test "reload refuses a bad config as run does, with or without a keeper" {
  (has_keeper, source) = (each(true, false), json.encode(usual_config()))
  (path, broken, mistake) = each(
    ("tunnels.json", source.replace(`["east"]`, `["north"]`), "among"),
    ("tunnels.json", source.replace("7001", "7000"), "both have local port 7000"),
    ("missing.json", source, "missing.json"),
  )

  with_config(() => {
    keeper = if has_keeper { start_command("run tunnels.json") } else { none }
    wait(2s)
    earlier = keeper.map(running => running.stdout())
    write_file("tunnels.json", broken)
    refused = run_command("reload {path}")
    expect refused == run_command("run {path}")
    expect refused.exit_code == 2 and refused.stdout == "" and refused.stderr.contains(mistake)
    expect keeper.map(running => running.stdout()) == earlier
  })
}

test "a file that no keeper is running reloads no other's" {
  with_keeper(keeper => {
    write_file("other.json", other_config())
    expect run_command("reload other.json")
      == CommandResult { exit_code: 1, stderr: "tunnel-keeper: no keeper is running other.json\n" }
    expect not keeper.stdout().contains("reloaded")
  })
}

test "a client that's waiting for a route keeps waiting, unless its destination is another" {
  (change, taken) = each<(Edit, Text?)>(
    (:set_chains(:web, :fallback), "west > web.internal"),
    (:move_to(:web, 7003), "east > web.internal"),
    (:move_to(:db, 7001), "east > web.internal"),
    (:toggle_port(:web), none),
    (:remove(:web), none),
  )

  with_keeper(_ => {
    Network.set("east", :down)
    wait(1s)
    client = net.connect("127.0.0.1", web)
    wait(1s)
    expect reload_to(edited([change])).exit_code == 0
    if taken is none {
      expect is_reset(client)
    } else {
      wait(1s)
      Network.set("east", :fine)
      expect read_line(client) == taken
    }
  })
}

test "a failing hop keeps its growing delay through a reload, until its host is changed" {
  with_keeper(keeper => {
    Network.set("east", :down)
    wait(4s)
    expect reload_to(edited([:toggle_port(:web), :remove(:db)])).exit_code == 0
    wait(12s)
    expect reload_to(edited([:toggle_user(:east), :remove(:db)])).exit_code == 0
    wait(2s)
    expect said(keeper, "hop east")[1..].map(line => "{line.cut_last(' ').1 else ""}")
      == ["1s", "2s", "4s", "8s", "16s", "1s", "2s"]
  })
}

test "a test through a hop that has been replaced decides nothing about the new one" {
  with_keeper(keeper => {
    Network.set("inner", :frozen)
    wait(each(4s, 8s, 12s))
    expect reload_to(edited([:toggle_user(:inner)])) == printing(["db: changed"])
    Network.set("inner", :fine)
    wait(1m)
    expect said(keeper, "hop east > inner") == ["up", "closed", "up"]
    expect route_taken(db) == "east > inner > db.internal"
  })
}

test "reloads that keep coming don't hide a silent hop" {
  with_keeper(keeper => {
    Network.set("east", :frozen)
    for round in 0..16 {
      edits: List<Edit> = if round % 2 == 0 { [:remove(:db)] } else { [] }
      expect reload_to(edited(edits)).exit_code == 0
      wait(1s)
    }

    expect said(keeper, "hop east")[..2] == ["up", "stopped answering, retry in 1s"]
  })
}

test "new timing applies to the waits that begin after the reload, and not to earlier ones" {
  with_keeper(keeper => {
    Network.set("east", :down)
    wait(100ms)
    (began, early) = (Clock.monotonic(), net.connect("127.0.0.1", web))
    wait(100ms)
    var settings = usual_config()
    settings.timing = config.Timing { hold_clients: 3s, first_delay: 7s, start_timeout: 2s }
    expect reload_to(settings) == printing([])
    Network.set("east", :frozen)
    expect route_taken(web) is none and 3s <= Clock.monotonic() - began <= 4s
    expect said(keeper, "hop east").last() == "didn't come up in time, retry in 7s"
    expect read_line(early) is none and 30s <= Clock.monotonic() - began <= 31s
  })
}

test "a new probe_timeout applies to the next probe of a test that's under way" {
  with_keeper(keeper => {
    Network.set("east", :frozen)
    wait(5s)  // Each test has 3s left to reach its destination, and then probes east.
    var settings = usual_config()
    settings.timing.probe_timeout = 1s
    expect reload_to(settings) == printing([])
    wait(2500ms)
    expect said(keeper, "hop east") == ["up"]
    wait(2500ms)
    expect said(keeper, "hop east")[1] == "stopped answering, retry in 1s"
  })
}

test "of several reloads at once, one reports the edit, while clients get through" {
  with_keeper(_ => {
    write_file("tunnels.json", json.encode(edited([:toggle_user(:east), :move_to(:web, 7003)])))
    (results, routes) = simulate(only: [], () => {
      tasks.all(
        () => tasks.map_index(3, _ => run_command("reload tunnels.json")),
        () => tasks.map_index(3, at => {
          _ = tasks.sleep(20ms + at * 2ms)
          route_taken(db)
        }),
      )
    })

    expect results.count(result => result == printing(["db: changed", "web: changed"])) == 1
    expect results.count(result => result == printing([])) == 2
    expect routes.all(taken => taken == "east > inner > db.internal") and Network.rivals() == []
  })
}

type FewEdits = List<Edit> where it.size <= 3
type Tenth = Int where 0 <= it <= 30
type Event = reload(FewEdits, pause: Tenth) | change(Place, Health, Seconds)
type Events = List<Event> where it.size <= 6

fn written_port(listed: config.Destination) -> net.Port {
  net.Port(listed.local_port else panic("no edit leaves it out"))
}

// Every new connection takes the route that was last printed for its port.
fn check_printed_routes(keeper: HostProcess, settings: Config) {
  for name, listed in settings.destinations {
    taken = route_taken(written_port(listed)) else continue
    wait(10ms)
    expect printed_route(keeper, "{name} on port {written_port(listed)}") == "{taken}:{listed.port}"
  }
}

test "the rules hold through any story of reloads and failures" (events: Events) {
  set_time_limit(120s)
  with_keeper(keeper => {
    var settings = usual_config()
    for event in events {
      match event {
        :reload(edits, pause) => {
          was = copy settings
          for step in edits { step.apply(edit settings) }
          expect reload_to(settings) == printing(samples.differences(was, settings))
          for number in 7000..=7003 {
            is_listed = settings.destinations.any((_, listed) => listed.local_port == number)
            expect fake_network.is_held(net.Port(number)) == is_listed
          }

          wait(pause * 100ms)
          if pause % 2 == 1 { check_printed_routes(keeper, settings) }
        }
        :change(place, health, seconds) => {
          Network.set(place.address(), health)
          wait(seconds * 1s)
        }
      }
    }

    for place in Place.all { Network.set(place.address(), :fine) }
    wait(1m)
    check_printed_routes(keeper, settings)
    var needed = Set<Text>()
    for name, listed in settings.destinations {
      taken = route_taken(written_port(listed)) else panic("{name} has no route")
      needed.extend(every_hop.filter(path => taken.starts_with(path)))
    }

    expect fake_network.running() == needed and Network.rivals() == []
  })
}

type Rounds = List<FewEdits> where it.size <= 4

test "a reload cuts just the connections and helpers that its edit changed" (rounds: Rounds) {
  set_time_limit(120s)
  with_keeper(_ => {
    var settings = usual_config()
    for edits in rounds {
      (was, launched) = (copy settings, Network.launches().size)
      were_running = fake_network.running()
      clients = was.destinations.map((name, listed) => {
        client = net.connect("127.0.0.1", written_port(listed))
        greeting = read_line(client) else panic("{name} has a route")
        hops = greeting.split_text(" > ").map(part => "{part}")
        (name, copy hops[..hops.size - 1], client)
      })

      for step in edits { step.apply(edit settings) }
      expect reload_to(settings).exit_code == 0
      wait(2s)
      for (name, used, client) in clients {
        is_kept = settings.destinations.get(name) is some(listed)
          and listed.endpoint() == was.destinations[name].endpoint()
          and listed.chains.any(chain => chain == used)
          and samples.has_same_hosts(used, was, settings)
        expect if is_kept { goes_on(client) } else { is_reset(client) }
      }

      for path in Network.launches()[launched..] {
        names = path.split_text(" > ").map(part => "{part}")
        expect not were_running.has(path) or not samples.has_same_hosts(names, was, settings)
      }
    }
  })
}
