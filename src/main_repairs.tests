// How the whole program finds and repairs breaks, and moves to other chains.
import json
import net
import tasks
import server/scenarios { HostProcess, becomes_true, start_command, wait, write_file }
import ./config
import ./fake_network { FakeNetwork, Health, Network, read_line }
import ./samples { sample_config }
import ./scenes {
  Place, Seconds, db, every_hop, printed_route, route_taken, said, web, with_config, with_keeper,
}

with scenarios, Network = FakeNetwork.new()

test "a shared hop is launched once, and each destination's route is printed" {
  with_keeper(keeper => {
    expect route_taken(db) == "east > inner > db.internal"
      and route_taken(web) == "east > web.internal"
    wait(1m)
    expect Network.launches() == ["east", "east > inner"]
    expect said(keeper, "db on port 7000")
      == ["trying east > inner > db.internal:80", "using east > inner > db.internal:80"]
    expect said(keeper, "web on port 7001").last() == "using east > web.internal:80"
  })
}

test "only the hop that broke is restarted, and the destination comes back on the same port" {
  with_keeper(keeper => {
    bystander = net.connect("127.0.0.1", web)
    expect read_line(bystander) == "east > web.internal"

    Network.set("inner", each(Health.down, Health.frozen))
    expect becomes_true(20s, () => said(keeper, "db on port 7000").last() == "no route")
    Network.set("inner", :fine)
    expect route_taken(db) == "east > inner > db.internal"
    expect Network.launches() == ["east", "east > inner", "east > inner"]

    bystander.add("never cut\n")
    expect read_line(bystander) == "never cut"
    expect said(keeper, "hop east") == ["up"]
  })
}

test "a silent first hop is blamed, and the hop beyond it isn't" {
  with_keeper(keeper => {
    Network.set("east", :frozen)
    wait(16s)
    expect said(keeper, "hop east") == ["up", "stopped answering, retry in 1s"]
    expect said(keeper, "hop east > inner") == ["up", "closed"]
  })
}

test "a destination moves to its other chain, and the shared hop is still retried for the rest" {
  with_keeper(keeper => {
    Network.set("east", :down)
    wait(40s)
    expect route_taken(db) == "west > inner > db.internal"
    expect said(keeper, "db on port 7000")[2..]
      == ["no route", "trying west > inner > db.internal:80", "using west > inner > db.internal:80"]
    expect said(keeper, "hop east")[2..] == [2, 4, 8, 16, 30].map(
      delay => "exited with code 255 (Connection refused), retry in {delay}s"
    )

    Network.set("east", :fine)
    expect route_taken(web) == "east > web.internal"
      and route_taken(db) == "west > inner > db.internal"
    expect Network.launches() == ["east", "east > inner", "west", "west > inner", "east"]
  })
}

test "a new connection waits for the next route, whatever `first_delay` is" {
  (first_delay, west) = (each(1s, 20s, 30s), each(Health.fine, Health.down))
  settings = sample_config(["db: east | west"], config.Timing { first_delay, move_after: 2s })
  with_keeper(settings, keeper => {
    Network.set("east", :frozen)
    Network.set("west", west)
    began = Clock.monotonic()
    client = net.connect("127.0.0.1", db)
    if west is :fine {
      expect becomes_true(20s, () => keeper.stdout().contains("using west"))
      expect tasks.limit_waits(1s, () => read_line(client)) == "west > db.internal"
    } else {
      expect client.next() fails _
      expect 30s <= Clock.monotonic() - began <= 31s
    }
  })
}

test "a service that's down or silent restarts no hop, and the spare hops close when it's back" {
  with_keeper(keeper => {
    Network.set("db.internal", each(Health.down, Health.frozen))
    wait(3m)
    expect said(keeper, "db on port 7000")[2..4]
      == ["can't reach east > inner > db.internal:80, retry in 1s", "no route"]

    Network.set("db.internal", :fine)
    wait(40s)
    taken = route_taken(db) else panic("db has a route")
    expect said(keeper, "db on port 7000").last() == "using {taken}:80"
    expect Network.launches() == ["east", "east > inner", "west", "west > inner"]
    spare = if taken.starts_with("east") { "west > inner" } else { "east > inner" }
    expect said(keeper, "hop {spare}") == ["up", "closed"] and said(keeper, "hop east") == ["up"]
  })
}

test "a chain that has been given up isn't said to be retried" {
  with_config(() => {
    write_file("two.json", json.encode(sample_config(["db: east | west", "web: east"])))
    Network.set("db.internal", :down)
    Network.set_lag("east", 4s)
    Network.set("west", :frozen)
    keeper = start_command("run two.json")

    // db's third test by east has been refused, and is still probing east when west passes.
    wait(29s)
    for address in ["db.internal", "west"] { Network.set(address, :fine) }
    wait(1m)
    expect said(keeper, "db on port 7000").last() == "using west > db.internal:80"
  })
}

test "a helper that never comes up is replaced" {
  with_config(() => {
    Network.set("east", :frozen)
    keeper = start_command("run tunnels.json")
    wait(22s)
    expect said(keeper, "hop east") == ["didn't come up in time, retry in 1s"]
    Network.set("east", :fine)
    expect route_taken(web) == "east > web.internal"
  })
}

test "a helper that can't open its port is a failed hop, and is retried" {
  with_config(() => {
    Network.set(fake_network.local_ports, :down)
    keeper = start_command("run tunnels.json")
    wait(5s)
    expect said(keeper, "hop east")
      == [1, 2, 4].map(delay => "couldn't open its local port, retry in {delay}s")
    expect fake_network.running().is_empty()
    Network.set(fake_network.local_ports, :fine)
    expect route_taken(db) == "east > inner > db.internal" and Network.rivals() == []
  })
}

test "clients that call while two hops fail at once all get through, in any order of tasks" {
  with_keeper(_ => {
    routes = simulate(only: [], () => {
      for host in ["east", "inner"] { Network.set(host, :down) }
      _ = tasks.sleep(2s)
      for host in ["east", "inner"] { Network.set(host, :fine) }
      tasks.map([db, web, db, web], local_port => route_taken(local_port))
    })

    for at, taken in routes {
      expect taken is some(line)
        and line.ends_with(if at % 2 == 0 { "inner > db.internal" } else { "east > web.internal" })
    }
  })
}

type Step = change(Place, Health, Seconds) | call
type Story = List<Step> where it.size <= 10

const subjects: List<(net.Port, Text)> = [(db, "db on port 7000"), (web, "web on port 7001")]

// Checks the rules that hold at every moment. `spoiled` has the addresses that have ever failed.
fn check_rules(keeper: HostProcess, spoiled: Set<Text>) {
  expect fake_network.is_held(db) and fake_network.is_held(web)
  expect Network.rivals() == []
  for path in every_hop {
    if path.split_text(" > ").all(address => not spoiled.has(address)) {
      expect said(keeper, "hop {path}").all(line => line == "up" or line == "closed")
    }
  }

  // web needs east throughout.
  if not spoiled.has("east") { expect Network.launches().count(path => path == "east") == 1 }
}

test "the rules hold through any story of failures, and all is repaired afterward" (story: Story) {
  set_time_limit(120s)
  with_keeper(keeper => {
    var spoiled = Set<Text>()
    for step in story {
      match step {
        :change(place, health, seconds) => {
          Network.set(place.address(), health)
          if health is not :fine { spoiled.add(place.address()) }
          wait(seconds * 1s)
        }
        :call => for (local_port, subject) in subjects {
          taken = route_taken(local_port) else continue
          wait(10ms)  // Each write of the output takes a simulated millisecond or so.
          expect printed_route(keeper, subject) == "{taken}:80"
        }
      }

      check_rules(keeper, spoiled)
    }

    for place in Place.all { Network.set(place.address(), :fine) }
    wait(1m)
    check_rules(keeper, spoiled)
    var needed = Set<Text>()
    for (local_port, subject) in subjects {
      taken = route_taken(local_port) else panic("{subject} has no route")
      expect said(keeper, subject).last() == "using {taken}:80"
      needed.extend(every_hop.filter(path => taken.starts_with(path)))
    }

    expect fake_network.running() == needed
  })
}

test "a helper never gets more calls at once than ssh lets wait, whatever the tests find" {
  set_time_limit(120s)
  destinations = List.filled_by(200, at => "d{at}: east")
  health = each(Health.all)
  with_config(() => {
    write_file("many.json", json.encode(sample_config(destinations.map(line => line[..]))))
    for at in 0..destinations.size { Network.set("d{at}.internal", health) }
    _keeper = start_command("run many.json")
    wait(7s)
    times = Network.call_times("east")
    expect times.size >= 2 * destinations.size
    for at in 128..times.size { expect times[at] - times[at - 128] >= 50ms }
  })
}
