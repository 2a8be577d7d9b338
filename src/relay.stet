// Carries connections from the keeper's own local ports into the helpers. Since the keeper holds
// these ports, they stay the same while helpers come and go.
import net
import tasks
import ./config { Timing }
import ./helpers
import ./keeper { Run }
import ./lag
import ./plan { Chain, HopId, Plan }
import ./socks
import ./switchboard { Switchboard, route_found }

const chunk_bytes = 64 << 10

// How soon a helper is called again, if there was no file for the call or it may be exiting.
const call_again = 20ms

// How long it may take the runner to hear that a helper has exited.
const exit_news = 500ms

// A connection through a helper, and the hops that are known to work while data comes back on it.
type Far { connection: net.Conn, run: Run, way: Chain }

// Serves a destination's local port until the task is canceled.
pub fn serve_destination(listener: net.Conn, destination: Size, layout: Plan) {
  serve(listener, layout.timing, () => dial_by_route(destination, layout))
}

// Serves a hop's door, by which its helper reaches its host through the hop before it.
pub fn serve_door(listener: net.Conn, hop: HopId, layout: Plan) {
  parent = layout.hops[hop].parent else panic("a first hop has no door")
  serve(listener, layout.timing, () => {
    tasks.cancel_when(
      () => dial_host(hop, parent, layout),
      () => {
        // This outlasts the helper's time to start, so that a silent host is reported as one.
        _ = tasks.sleep(layout.timing.start_timeout)
        _ = lag.wait_out(parent, layout)
      },
    )
  })
}

// Waits out a shortage of open files, since the helper would take a reset for its host's failure.
fn dial_host(hop: HopId, parent: HopId, layout: Plan) -> Far? {
  timing = layout.timing
  timeout = timing.start_timeout + timing.probe_timeout
  target = try helpers.locate(layout.hops[hop].host)
  loop {
    helper = try Switchboard.helper_of_hop(parent)
    connection = socks.dial_target(
      helper.listens_at, target, timeout, timing.busy_timeout,
    ) catch e {
      if e is not :local_fault or tasks.sleep(call_again) is not :woke { return none }
      continue
    }

    return Far { connection, run: helper.run, way: layout.way_to(hop) }
  }
}

fn serve(listener: net.Conn, timing: Timing, dial: concurrent fn() -> Far?) {
  tasks.workers(
    () => listener.next_client(),
    client => {
      // Unless the far end finishes cleanly, the client sees a reset and not an end of data.
      Net.reset_on_close(client)
      far = dial() else return
      Net.reset_on_close(far.connection)
      carry_both_ways(client, far, timing)
    },
  )
}

// Holds the client while its destination is being repaired. None of its bytes have been sent yet,
// so it's safe to try again.
fn dial_by_route(destination: Size, layout: Plan) -> Far? {
  timing = layout.timing
  target = layout.destinations[destination].target
  deadline = Clock.monotonic() + timing.hold_clients
  loop {
    _ = route_found.wait_until(
      deadline - Clock.monotonic(),
      () => Switchboard.helper_of_route(destination) is not none,
    )
    helper = try Switchboard.helper_of_route(destination)
    connection = tasks.cancel_when(
      () => socks.dial(helper.listens_at, target, timing.probe_timeout, extra: timing.busy_timeout),
      () => { _ = lag.wait_out(helper.run.hop, layout) },
    ) catch _ {
      if Clock.monotonic() + timing.first_delay > deadline { return none }
      if tasks.sleep(timing.first_delay) is not :woke { return none }
      continue
    }

    return Far { connection, run: helper.run, way: layout.way_to(helper.run.hop) }
  }
}

type BrokenOff {}

// Each direction ends by itself, so a client that has finished sending still gets its answer.
fn carry_both_ways(client: net.Conn, far: Far, timing: Timing) {
  // An end that stops reading for a while, as a pager does, keeps its connection.
  tasks.idle_write_timeout(forever, () => {
    _ = tasks.all(
      () => carry_out(client, far, timing),
      () => carry_back(far, client, timing),
    ) catch _ {
      return
    }
  })
}

fn carry_out(client: net.Conn, far: Far, timing: Timing) {
  carry(client, far.connection, bytes => lag.note_sent(far.run.hop, bytes, timing))
  Net.shutdown(far.connection)
}

fn carry_back(far: Far, client: net.Conn, timing: Timing) {
  carry(far.connection, client, _ => Switchboard.note_data(far.way, Clock.monotonic()))

  // A helper that exits ends its connections just as cleanly as a service that has finished.
  if not is_still_running(far.run, timing) { fail BrokenOff {} }
  Net.shutdown(client)
}

// A helper's sockets close before its exit is reported, but by then it greets nobody. One that
// hangs is waited for, until it greets again or the keeper stops it.
fn is_still_running(run: Run, timing: Timing) -> Bool {
  while Switchboard.port_of_run(run) is some(helper) {
    _ = socks.greet(helper, timing.probe_timeout) catch e {
      // This can't wait for an open file, since it may be holding the ones that are needed.
      if e is :local_fault {
        return tasks.sleep(exit_news) is :woke and Switchboard.port_of_run(run) is not none
      }

      if tasks.sleep(call_again) is :woke { continue }
      return false
    }

    return true
  }

  false
}

// Returns at the end of the data.
fn carry(from: net.Conn, to: net.Conn, on_data: fn(Size)) {
  var chunk = List<u8>()
  loop {
    chunk.clear()
    match Net.read(from, edit chunk, chunk_bytes) {
      :ok(_) => on_data(chunk.size)
      :closed => return
      :timed_out | :canceled | :malformed => fail BrokenOff {}
    }

    if Net.write(to, chunk) is not :sent { fail BrokenOff {} }
  }
}
