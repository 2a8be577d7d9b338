// Carries connections from the keeper's own local ports into the helpers. Since the keeper holds
// these ports, they stay the same while helpers come and go.
import net
import tasks
import ./lag
import ./plan { Chain, HopId, Plan }
import ./socks
import ./switchboard { Switchboard, route_found }

const chunk_bytes = 64 << 10

// How often a door that's out of open files tries again.
const file_poll = 20ms

// A connection through a helper, and the hops that are known to work while data comes back on it.
type Far { connection: net.Conn, way: Chain }

// Serves a destination's local port until the task is canceled.
pub fn serve_destination(listener: net.Conn, destination: Size, layout: Plan) {
  serve(listener, () => dial_by_route(destination, layout))
}

// Serves a hop's door, by which its helper reaches its host through the hop before it.
pub fn serve_door(listener: net.Conn, hop: HopId, layout: Plan) {
  // This outlasts the helper's time to start, so that a silent host is reported as one.
  timeout = layout.timing.start_timeout + layout.timing.probe_timeout
  serve(listener, () => tasks.limit_waits(timeout, () => dial_host(hop, layout, timeout)))
}

// Waits out a shortage of open files, since the helper would take a reset for its host's failure.
fn dial_host(hop: HopId, layout: Plan, timeout: Duration) -> Far? {
  parent = layout.hops[hop].parent else panic("a first hop has no door")
  loop {
    helper = try Switchboard.helper_of_hop(parent)
    connection = socks.dial(helper.listens_at, layout.hops[hop].host.endpoint(), timeout) catch e {
      if e is not :local_fault or tasks.sleep(file_poll) is not :woke { return none }
      continue
    }

    return Far { connection, way: layout.way_to(hop) }
  }
}

fn serve(listener: net.Conn, dial: concurrent fn() -> Far?) {
  tasks.workers(
    () => listener.next_client(),
    client => {
      // Unless the far end finishes cleanly, the client sees a reset and not an end of data.
      Net.reset_on_close(client)
      far = dial() else return
      Net.reset_on_close(far.connection)
      carry_both_ways(client, far)
    },
  )
}

// Holds the client while its destination is being repaired. None of its bytes have been sent yet,
// so it's safe to try again.
fn dial_by_route(destination: Size, layout: Plan) -> Far? {
  timing = layout.timing
  target = layout.destinations[destination].target
  deadline = Clock.monotonic() + timing.hold_clients
  loop {
    _ = route_found.wait_until(
      deadline - Clock.monotonic(),
      () => Switchboard.helper_of_route(destination) is not none,
    )
    helper = try Switchboard.helper_of_route(destination)
    connection = tasks.cancel_when(
      () => socks.dial(helper.listens_at, target, timing.probe_timeout, extra: timing.busy_timeout),
      () => lag.wait_out(helper.run.hop, layout),
    ) catch _ {
      if Clock.monotonic() + timing.first_delay > deadline { return none }
      if tasks.sleep(timing.first_delay) is not :woke { return none }
      continue
    }

    return Far { connection, way: layout.way_to(helper.run.hop) }
  }
}

type BrokenOff {}

// Each direction ends by itself, so a client that has finished sending still gets its answer.
fn carry_both_ways(client: net.Conn, far: Far) {
  // An end that stops reading for a while, as a pager does, keeps its connection.
  tasks.idle_write_timeout(forever, () => {
    _ = tasks.all(
      () => carry(client, far.connection, () => {}),
      () => carry(far.connection, client, () => Switchboard.note_data(far.way, Clock.monotonic())),
    ) catch _ {
      return
    }
  })
}

fn carry(from: net.Conn, to: net.Conn, on_data: fn()) {
  var chunk = List<u8>()
  loop {
    chunk.clear()
    match Net.read(from, edit chunk, chunk_bytes) {
      :ok(_) => on_data()
      :closed => return Net.shutdown(to)
      :timed_out | :canceled | :malformed => fail BrokenOff {}
    }

    if Net.write(to, chunk) is not :sent { fail BrokenOff {} }
  }
}
