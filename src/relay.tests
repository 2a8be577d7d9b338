import server/scenarios
import ./fake_network { FakeNetwork, Network, read_line, serve_socks }
import ./keeper { Run }
import ./samples { sample_plan }
import ./switchboard { Lines }

with scenarios, Network = FakeNetwork.new(), Switchboard = Lines.new()

const east = Run { hop: 0, number: 1 }
const west = Run { hop: 1, number: 1 }

// Serves db on port 7000, with a helper for each of east and west, and no route yet.
fn with_relay(scene: fn()) {
  scenarios.run(() => 0, autostart: false, () => {
    listeners = [7000, 1080, 1081].map(number => net.listen("127.0.0.1", net.Port(number)))
    Switchboard.plug(east, 1080)
    Switchboard.plug(west, 1081)
    tasks.cancel_when(scene, () => {
      _ = tasks.all(
        () => serve_destination(listeners[0], 0, sample_plan(["db: east | west"])),
        () => serve_socks(listeners[1], "east"),
        () => serve_socks(listeners[2], "west"),
      )
    })
  })
}

fn call() -> net.Conn { net.connect("127.0.0.1", 7000) }

test "new connections follow the route, and open ones are left alone" {
  with_relay(() => {
    Switchboard.set_route(0, east)
    first = call()
    expect read_line(first) == "east > db.internal"
    Switchboard.set_route(0, west)
    expect read_line(call()) == "west > db.internal"
    first.add("still here\n")
    expect read_line(first) == "still here"
  })
}

test "clients at the same time each get their own answer, after they have finished sending" {
  with_relay(() => {
    Switchboard.set_route(0, east)
    tasks.each_index(10, number => {
      client = call()
      client.add("client {number}\n")
      Net.shutdown(client)
      expect read_line(client) == "east > db.internal" and read_line(client) == "client {number}"
      expect client.next() is none
    })
  })
}

test "a client is held until there's a route that works" {
  with_relay(() => {
    Network.set("east", :frozen)
    client = call()
    _ = tasks.sleep(10s)
    Switchboard.set_route(0, east)
    _ = tasks.sleep(10s)
    Switchboard.set_route(0, west)
    expect read_line(client) == "west > db.internal"
  })
}

test "a client that has been held too long is reset" {
  with_relay(() => {
    Network.set("db.internal", :down)
    Switchboard.set_route(0, each(east, none))
    began = Clock.monotonic()
    expect call().next() fails _
    expect 29s <= Clock.monotonic() - began <= 31s
  })
}

test "a route doesn't lead to a new helper that it hasn't tested" {
  Switchboard.plug(east, 1080)
  Switchboard.set_route(0, east)
  Switchboard.plug(Run { ..east, number: 2 }, 1082)
  expect Switchboard.helper_of_route(0) is none
}

test "a client that stops reading for a while loses nothing" {
  with_relay(() => {
    Switchboard.set_route(0, east)
    client = call()
    expect read_line(client) == "east > db.internal"
    _ = tasks.all(
      () => {
        _ = tasks.sleep(5m)
        var received = 0
        while client.next() is some(bytes) { received += bytes.size }
        expect received == 1 << 20
      },
      () => {
        tasks.idle_write_timeout(1h, () => client.add(List.filled(1 << 20, u8(7))))
        Net.shutdown(client)
      },
    )
  })
}

test "a later hop's call to its host waits behind an upload through the hop before it" {
  with_relay(() => {
    door = net.listen("127.0.0.1", 7001)
    Switchboard.set_route(0, east)
    uploader = call()
    expect read_line(uploader) == "east > db.internal"
    _ = tasks.all(
      () => uploader.add(List.filled(5_000_000, u8(7))),
      () => {
        var echoed = 0
        while echoed < 5_000_000 and uploader.next() is some(bytes) { echoed += bytes.size }
      },
    )

    Network.set_lag("east", each(10s, 40s))
    tasks.cancel_when(
      () => {
        expect read_line(net.connect("127.0.0.1", 7001)) == "east > inner"
      },
      () => serve_door(door, 1, plan_with_own_inner()),
    )
  })
}

fn plan_with_own_inner() -> Plan {
  var settings = samples.sample_config(["db: east inner"])
  settings.hosts["inner"].command = ["helper"]
  Plan.new(settings)
}
