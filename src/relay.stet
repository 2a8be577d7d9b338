// Carries connections from the keeper's own local ports into the helpers. Since the keeper holds
// these ports, they stay the same while helpers come and go.
import net
import tasks
import ./checkups
import ./config { Endpoint, PortNumber, Timing }
import ./endings
import ./helpers
import ./keeper { Run, Version }
import ./lag
import ./plan { Chain, HopId, Plan }
import ./socks
import ./switchboard { Helper, Switchboard, reloaded, routes_changed }

const chunk_bytes = 64 << 10

// How long an answer has to begin, if its client gave up as soon as it had asked.
const time_to_begin = 500ms

// A connection through a helper, and the hops that are known to work while data comes back on it.
type Far { connection: net.Conn, run: Run, way: Chain }

// Serves a local port until it's closed and its connections have ended, or the task is canceled.
// Each connection stays with the destination that had the port when it came.
pub fn serve_local_port(listener: net.Conn, number: PortNumber) {
  serve(listener, client => {
    (called, target) = Switchboard.destination_at(number) else return
    (far, reached) = dial_by_route(called, target) else return
    tasks.cancel_when(
      () => carry_both_ways(client, far, endings.chain_has_held),
      () => wait_for_restart(reached),
    ) catch _ {
      give_up(client, far)
    }
  })
}

// Returns once a reload has removed the destination, or made it start over.
fn wait_for_restart(reached: Version) {
  _ = reloaded.wait_until(() => not Switchboard.keeps_open(reached))
}

// Serves a hop's door, by which its helper reaches its host through the hop before it.
pub fn serve_door(listener: net.Conn, hop: HopId) {
  serve(listener, client => {
    layout = Switchboard.layout()
    parent = layout.hops[hop].parent else panic("a first hop has no door")
    far = tasks.cancel_when(
      () => dial_host(hop, parent, layout.value),
      () => {
        // This outlasts the helper's time to start, so that a silent host is reported as one.
        _ = tasks.sleep(layout.timing.start_timeout)
        _ = lag.wait_out(parent, layout.value)
      },
    )

    // The later hop's own connections are checked when they end, and that covers this hop's host.
    reached = far else return
    carry_both_ways(client, reached, endings.helper_has_held) catch _ { give_up(client, reached) }
  })
}

// Waits out a shortage of open files, since the helper would take a reset for its host's failure.
fn dial_host(hop: HopId, parent: HopId, layout: Plan) -> Far? {
  timing = layout.timing
  timeout = timing.start_timeout + timing.probe_timeout
  target = try helpers.locate(layout.hops[hop].host)
  loop {
    helper = try Switchboard.helper_of_hop(parent)
    connection = socks.dial_target(
      helper.listens_at, target, timeout, timing.busy_timeout,
    ) catch e {
      if e is not :local_fault or tasks.sleep(socks.call_again) is not :woke { return none }
      continue
    }

    return Far { connection, run: helper.run, way: layout.way_to(hop) }
  }
}

fn serve(listener: net.Conn, connect: concurrent fn(net.Conn)) {
  tasks.workers(
    () => listener.next_client(),
    client => {
      // Unless the far end finishes cleanly, the client sees a reset and not an end of data.
      Net.reset_on_close(client)
      connect(client)
    },
  )
}

// Holds the client while its destination is being repaired. None of its bytes have been sent yet,
// so it's safe to try again. Also returns the destination as it was when it was reached.
fn dial_by_route(called: Version, target: Endpoint) -> (Far, Version)? {
  deadline = Clock.monotonic() + Switchboard.timing().hold_clients
  loop {
    helper = try wait_for_route(called, deadline)
    layout = Switchboard.layout()
    reached = Version { name: called.name, edition: Switchboard.edition() }
    (connection, _, _) = tasks.race(
      () => try_dial(helper, target, layout.timing),
      () => lag.wait_out(helper.run.hop, layout.value),
      () => wait_for_change(reached, helper, forever),
    )

    // A call that was under way at a reload may have taken a route that's no longer the one.
    if not Switchboard.keeps_open(reached) { continue }
    if take connection is some(made) {
      return (
        Far { connection: made, run: helper.run, way: layout.way_to(helper.run.hop) },
        reached,
      )
    }

    // A short outage can pass between two tests, and then no new route says that it's over.
    timing = Switchboard.timing()
    pause = min(timing.first_delay, timing.test_every)
    wait_for_change(reached, helper, min(pause, deadline - Clock.monotonic()))
    if Clock.monotonic() >= deadline or tasks.is_canceled() { return none }
  }
}

// Returns once the destination's route is no longer the one by this helper.
fn wait_for_change(reached: Version, helper: Helper, timeout: Duration) {
  _ = routes_changed.wait_until(timeout, () => {
    Switchboard.helper_of_route(reached.name) != helper or not Switchboard.keeps_open(reached)
  })
}

// Returns none at the deadline, and once the destination is removed or has a new address or port.
fn wait_for_route(called: Version, deadline: MonotonicTime) -> Helper? {
  _ = routes_changed.wait_until(deadline - Clock.monotonic(), () => {
    Switchboard.helper_of_route(called.name) is not none or not Switchboard.keeps_waiting(called)
  })

  if Switchboard.keeps_waiting(called) { Switchboard.helper_of_route(called.name) } else { none }
}

fn try_dial(helper: Helper, target: Endpoint, timing: Timing) -> net.Conn? {
  socks.dial(helper.listens_at, target, timing.probe_timeout, timing.busy_timeout) catch _ { none }
}

type BrokenOff {}

// Each direction ends by itself, so a client that has finished sending still gets its answer. A hop
// that breaks can end that just as cleanly as a service that has finished, so `has_held` is asked.
fn carry_both_ways(client: net.Conn, far: Far, has_held: concurrent fn(Run) -> Bool) {
  Net.reset_on_close(far.connection)

  // An end that stops reading for a while, as a pager does, keeps its connection.
  tasks.idle_write_timeout(forever, () => {
    _ = tasks.all(() => carry_out(client, far), () => carry_back(far, client, has_held))
  })
}

fn carry_out(client: net.Conn, far: Far) {
  each_chunk(client, chunk => {
    lag.note_sent(far.run.hop, chunk.size, Switchboard.timing())
    if Net.write(far.connection, chunk) is not :sent { fail BrokenOff {} }
  })

  Net.shutdown(far.connection)
}

fn carry_back(far: Far, client: net.Conn, has_held: fn(Run) -> Bool) {
  each_chunk(far.connection, chunk => {
    Switchboard.note_data(far.way, Clock.monotonic())
    if not far.while_unseen(() => Net.write(client, chunk) is :sent) { fail BrokenOff {} }
  })

  if not has_held(far.run) { fail BrokenOff {} }
  Net.shutdown(client)
}

// While the keeper waits for something else, the helper's buffers go on taking in what comes back.
fn Far.while_unseen<R>(self, wait: fn() -> R) -> R {
  Switchboard.begin_unseen(@run)
  outcome = wait()
  Switchboard.end_unseen(@run)
  Switchboard.note_data(@way, Clock.monotonic())
  outcome
}

// Resets both ends. What the host has sent already still has to cross the link. Calls keep their
// order, so it's all in once a probe is answered.
fn give_up(client: net.Conn, far: Far) {
  Net.close(client)
  is_download = tasks.cancel_when(
    () => has_much_left(far),
    () => if tasks.sleep(time_to_begin) is :woke { _ = checkups.probe(far.run) },
  )

  Net.close(far.connection)
  if is_download { _ = far.while_unseen(() => checkups.probe(far.run)) }
}

// Discards what comes back, until that's more than a small answer, or it ends.
fn has_much_left(far: Far) -> Bool {
  var chunk = List<u8>(), size = 0
  while lag.is_small(size, Switchboard.timing()) {
    chunk.clear()
    if Net.read(far.connection, edit chunk, chunk_bytes) is not :ok(_) { return false }
    Switchboard.note_data(far.way, Clock.monotonic())
    size += chunk.size
  }

  true
}

// Returns at the end of the data.
fn each_chunk(from: net.Conn, pass_on: fn([u8]) fails BrokenOff) {
  var chunk = List<u8>()
  loop {
    chunk.clear()
    match Net.read(from, edit chunk, chunk_bytes) {
      :ok(_) => pass_on(chunk)
      :closed => return
      :timed_out | :canceled | :malformed => fail BrokenOff {}
    }
  }
}
