// These tests put connections through the local ports and the doors, with no runner behind them.
import server/scenarios
import ./checkups { Checkups, Register }
import ./clients
import ./config { Timing }
import ./doors
import ./fake_network { FakeNetwork, Network, read_line, serve_socks }
import ./helpers
import ./keeper { Keeper, Run }
import ./plan { Plan }
import ./roster { Entries, Roster }
import ./samples { Edit, sample_config }
import ./switchboard { Lines }
import ./traffic { Meters, Traffic }

with scenarios,
  Network = FakeNetwork.new(),
  Roster = Entries.new(),
  Traffic = Meters.new(),
  Checkups = Register.new(),
  Switchboard = Lines.new(Keeper.new(Plan.new(sample())))

fn sample() -> config.Config {
  var settings = sample_config(["db: east | west", "web: east inner"])
  settings.hosts["inner"].command = ["helper"]
  settings
}

const east = Run { hop: 0, number: 1 }
const west = Run { hop: 1, number: 1 }

fn ssh() -> roster.Kind { :ssh(helpers.sample_control()) }

// Serves db on port 7000, with a helper for each of east and west, and no route yet.
fn with_relay(scene: fn()) {
  scenarios.run(() => 0, autostart: false, () => {
    listeners = [7000, 1080, 1081].map(number => net.listen("127.0.0.1", net.Port(number)))
    Roster.add(east, 1080, ssh())
    Roster.add(west, 1081, ssh())
    tasks.cancel_when(scene, () => {
      _ = tasks.all(
        () => clients.serve(listeners[0], 7000),
        () => serve_socks(listeners[1], "east"),
        () => serve_socks(listeners[2], "west"),
      )
    })
  })
}

fn call() -> net.Conn { net.connect("127.0.0.1", 7000) }

test "new connections follow the route, and open ones are left alone" {
  with_relay(() => {
    Switchboard.set_route(0, east)
    first = call()
    expect read_line(first) == "east > db.internal"
    Switchboard.set_route(0, west)
    expect read_line(call()) == "west > db.internal"
    first.add("still here\n")
    expect read_line(first) == "still here"
  })
}

test "clients at the same time each get their own answer, after they have finished sending" {
  with_relay(() => {
    Switchboard.set_route(0, east)
    tasks.each_index(10, number => {
      client = call()
      client.add("client {number}\n")
      Net.shutdown(client)
      expect read_line(client) == "east > db.internal" and read_line(client) == "client {number}"
      expect client.next() is none
    })
  })
}

test "a client is held until there's a route that works" {
  with_relay(() => {
    Network.set("east", :frozen)
    client = call()
    _ = tasks.sleep(10s)
    Switchboard.set_route(0, east)
    _ = tasks.sleep(10s)
    Switchboard.set_route(0, west)
    expect read_line(client) == "west > db.internal"
  })
}

test "a client that has been held too long is reset" {
  with_relay(() => {
    Network.set("db.internal", :down)
    Switchboard.set_route(0, each(east, none))
    began = Clock.monotonic()
    expect call().next() fails _
    expect 29s <= Clock.monotonic() - began <= 31s
  })
}

test "a route doesn't lead to a new helper that it hasn't tested" {
  Roster.add(east, 1080, ssh())
  Switchboard.set_route(0, east)
  Roster.add(Run { ..east, number: 2 }, 1082, ssh())
  expect switchboard.helper_of_route("db") is none
}

test "a client that stops reading for a while loses nothing" {
  with_relay(() => {
    Switchboard.set_route(0, east)
    client = call()
    expect read_line(client) == "east > db.internal"
    _ = tasks.all(
      () => {
        _ = tasks.sleep(5m)
        var received = 0
        while client.next() is some(bytes) { received += bytes.size }
        expect received == 1 << 20
      },
      () => {
        tasks.idle_write_timeout(1h, () => client.add(List.filled(1 << 20, u8(7))))
        Net.shutdown(client)
      },
    )
  })
}

test "a crowd of clients that hang up at once share their probes" {
  with_relay(() => {
    Switchboard.set_route(0, east)
    crowd = tasks.map_index(100, _ => call())
    expect crowd.all(client => read_line(client) is not none)
    Network.set_lag("east", 1s)
    for client in crowd { net.reset(client) }
    _ = tasks.sleep(1m)
    expect 100 < Network.call_times("east").size <= 102
  })
}

const inner = Run { hop: 2, number: 1 }

type Mishap = nothing | lag | silence | stop | earlier_stop | earlier_exit

test "an answer through a host's own helper ends cleanly just if every hop then works" {
  mishap = each(Mishap.all)
  with_relay(() => {
    (local, helper) = (net.listen("127.0.0.1", 7001), net.listen("127.0.0.1", 1082))
    Roster.add(inner, 1082, :own(21))
    Switchboard.set_route(1, inner)
    tasks.cancel_when(
      () => {
        client = net.connect("127.0.0.1", 7001)
        expect read_line(client) == "east > inner > web.internal"
        match mishap {
          :nothing => {}
          :lag => Network.set_lag("east", 1m)
          :silence => Network.set("inner", :frozen)
          :stop => Roster.note_stop(inner.hop)
          :earlier_stop => Roster.note_stop(east.hop)
          :earlier_exit => Roster.remove(east.hop)
        }

        Net.shutdown(client)  // The service then finishes too.
        var bytes = List<u8>()
        expect Net.read(client, edit bytes, 1)
          == if mishap is :nothing | :lag { :closed } else { :malformed }
      },
      () => {
        _ = tasks.all(() => clients.serve(local, 7001), () => serve_socks(helper, "east > inner"))
      },
    )
  })
}

test "a later hop's call to its host waits behind an upload through the hop before it" {
  with_relay(() => {
    door = net.listen("127.0.0.1", 7001)
    Switchboard.set_route(0, east)
    uploader = call()
    expect read_line(uploader) == "east > db.internal"
    _ = tasks.all(
      () => uploader.add(List.filled(5_000_000, u8(7))),
      () => {
        var echoed = 0
        while echoed < 5_000_000 and uploader.next() is some(bytes) { echoed += bytes.size }
      },
    )

    Network.set_lag("east", each(10s, 40s))
    tasks.cancel_when(
      () => {
        expect read_line(net.connect("127.0.0.1", 7001)) == "east > inner"
      },
      () => doors.serve(door, 2),
    )
  })
}

type Seconds = Int where 1 <= it <= 60
type Percent = Int where 0 <= it <= 99
type Holdup = no_route | silent_hop | refusal
type Relief = another_route | same_route_again | service_is_back

test "under any timing, a client gets through when it can, and is otherwise held for its full time" (
  first_delay: Seconds,
  probe_timeout: Seconds,
  hold_clients: Seconds,
  holdup: Holdup,
  relief: (Relief, Percent)?,
) {
  var settings = sample()
  settings.timing = Timing {
    first_delay: first_delay * 1s,
    max_delay: 1m,
    probe_timeout: probe_timeout * 1s,
    hold_clients: hold_clients * 1s,
  }

  timing = settings.timing
  with_relay(() => {
    Switchboard.take_up(Keeper.new(Plan.new(settings)))
    if holdup is not :no_route { Switchboard.set_route(0, east) }
    if holdup is :silent_hop { Network.set("east", :frozen) }
    if holdup is :refusal { Network.set("db.internal", :down) }
    (began, client) = (Clock.monotonic(), call())
    (how, percent) = relief else {
      expect client.next() fails _

      // A call that's under way gets its time.
      late = Clock.monotonic() - began - timing.hold_clients
      expect 0s <= late <= 100ms + if holdup is :silent_hop { timing.probe_timeout } else { 0s }
      return
    }

    _ = tasks.sleep(timing.hold_clients * percent / 100)
    Network.set("db.internal", :fine)
    if how is not :another_route { Network.set("east", :fine) }
    if how is :service_is_back and holdup is not :no_route {
      // With no news of a route, it calls again at least as often as the tests do.
      if Clock.monotonic() + timing.test_every < began + timing.hold_clients {
        expect tasks.limit_waits(timing.test_every + 100ms, () => read_line(client)) is not none
      }

      return
    }

    Switchboard.set_route(0, none)
    _ = tasks.sleep(1ms)
    Switchboard.set_route(0, if how is :another_route { west } else { east })
    expect tasks.limit_waits(100ms, () => read_line(client))
      == if how is :another_route { "west > db.internal" } else { "east > db.internal" }
  })
}

// The keeper here has no route of its own, so any change makes a destination start over.
fn reload(edits: [Edit]) {
  var settings = sample(), state = Keeper.new(Plan.new(settings))
  for step in edits { step.apply(edit settings) }
  state.reload(state.plan.revised(settings))
  Switchboard.take_up(state)
}

test "a reload resets an open connection just if its destination starts over or is removed" {
  change = each(Edit.toggle_user(:inner), Edit.toggle_user(:west), Edit.remove(:db))
  with_relay(() => {
    Switchboard.set_route(0, east)
    client = call()
    expect read_line(client) == "east > db.internal"
    reload([change])
    if change == :toggle_user(:inner) {
      client.add("still here\n")
      expect read_line(client) == "still here" and read_line(call()) == "east > db.internal"
    } else {
      expect client.next() fails _
    }
  })
}

// Has a client wait: for a route, for a silent hop, or to try a refused call again.
fn held_client() -> net.Conn {
  health = each(fake_network.Health.all)
  Network.set("db.internal", health)
  if health is not :fine { Switchboard.set_route(0, east) }
  client = call()
  _ = tasks.sleep(100ms)
  client
}

test "a waiting client takes its own destination's next route, even if the port has passed on" {
  with_relay(() => {
    client = held_client()
    reload([:move_to(:web, 7000)])
    Network.set("db.internal", :fine)
    Switchboard.set_route(1, east)
    expect read_line(call()) == "east > web.internal"
    Switchboard.set_route(0, west)
    expect read_line(client) == "west > db.internal"
  })
}

test "a waiting client is reset at once if its destination is removed or gets a new port" {
  with_relay(() => {
    client = held_client()
    began = Clock.monotonic()
    reload([each(Edit.remove(:db), Edit.toggle_port(:db))])
    Switchboard.set_route(0, each(west, none))
    expect client.next() fails _
    expect Clock.monotonic() - began < 100ms
  })
}
