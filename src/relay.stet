// Carries connections from the keeper's own local ports into the helpers. Since the keeper holds
// these ports, they stay the same while helpers come and go.
import net
import tasks
import ./config { Endpoint, Timing }
import ./plan { HopId }
import ./socks
import ./switchboard { Switchboard, route_found }

const chunk_bytes = 64 << 10

// How often a door that's out of open files tries again.
const file_poll = 20ms

// Serves a destination's local port until the task is canceled.
pub fn serve_destination(listener: net.Conn, destination: Size, target: Endpoint, timing: Timing) {
  serve(listener, () => dial_by_route(destination, target, timing))
}

// Serves a hop's door, by which its helper reaches its host through the hop before it.
pub fn serve_door(listener: net.Conn, parent: HopId, host: Endpoint, timing: Timing) {
  // This outlasts the helper's time to start, so that a silent host is reported as one.
  timeout = timing.start_timeout + timing.probe_timeout
  serve(listener, () => tasks.limit_waits(timeout, () => dial_by_hop(parent, host, timeout)))
}

// Waits out a shortage of open files, since the helper would take a reset for its host's failure.
fn dial_by_hop(parent: HopId, host: Endpoint, timeout: Duration) -> net.Conn? {
  loop {
    return socks.dial(try Switchboard.port_of_hop(parent), host, timeout) catch e {
      if e is not :local_fault or tasks.sleep(file_poll) is not :woke { return none }
      continue
    }
  }
}

fn serve(listener: net.Conn, dial: concurrent fn() -> net.Conn?) {
  tasks.workers(
    () => listener.next_client(),
    client => {
      // Unless the far end finishes cleanly, the client sees a reset and not an end of data.
      Net.reset_on_close(client)
      far = dial() else return
      Net.reset_on_close(far)
      carry_both_ways(client, far)
    },
  )
}

// Holds the client while its destination is being repaired. None of its bytes have been sent yet,
// so it's safe to try again.
fn dial_by_route(destination: Size, target: Endpoint, timing: Timing) -> net.Conn? {
  deadline = Clock.monotonic() + timing.hold_clients
  loop {
    _ = route_found.wait_until(
      deadline - Clock.monotonic(),
      () => Switchboard.port_of_route(destination) is not none,
    )
    helper = try Switchboard.port_of_route(destination)
    return socks.dial(helper, target, timing.probe_timeout) catch _ {
      if Clock.monotonic() + timing.first_delay > deadline { return none }
      if tasks.sleep(timing.first_delay) is not :woke { return none }
      continue
    }
  }
}

type BrokenOff {}

// Each direction ends by itself, so a client that has finished sending still gets its answer.
fn carry_both_ways(client: net.Conn, far: net.Conn) {
  // An end that stops reading for a while, as a pager does, keeps its connection.
  tasks.idle_write_timeout(forever, () => {
    _ = tasks.all(() => carry(client, far), () => carry(far, client)) catch _ { return }
  })
}

fn carry(from: net.Conn, to: net.Conn) {
  var chunk = List<u8>()
  loop {
    chunk.clear()
    match Net.read(from, edit chunk, chunk_bytes) {
      :ok(_) => if Net.write(to, chunk) is not :sent { fail BrokenOff {} }
      :closed => return Net.shutdown(to)
      :timed_out | :canceled | :malformed => fail BrokenOff {}
    }
  }
}
