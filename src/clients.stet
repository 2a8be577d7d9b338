// Takes the connections that come to a destination's local port, and holds each until there's a
// route for it. Since the keeper has these ports, they stay the same while helpers come and go.
import net
import tasks
import ./config { Endpoint, PortNumber, Timing }
import ./endings
import ./keeper { Version }
import ./lag
import ./relay { Far }
import ./roster { Helper }
import ./socks
import ./switchboard { Switchboard, helper_of_route, reloaded, routes_changed }

// Serves a local port until it's closed and its connections have ended, or the task is canceled.
// Each connection stays with the destination that had the port when it came.
pub fn serve(listener: net.Conn, number: PortNumber) {
  relay.take_calls(listener, client => {
    (called, target) = Switchboard.destination_at(number) else return
    (far, reached) = dial_by_route(called, target) else return
    tasks.cancel_when(
      () => relay.carry_both_ways(client, far, endings.chain_has_held),
      () => wait_for_restart(reached),
    ) catch _ {
      relay.give_up(client, far)
    }
  })
}

// Returns once a reload has removed the destination, or made it start over.
fn wait_for_restart(reached: Version) {
  _ = reloaded.wait_until(() => not Switchboard.keeps_open(reached))
}

// Holds the client while its destination is being repaired. None of its bytes have been sent yet,
// so it's safe to try again. Also returns the destination as it was when it was reached.
fn dial_by_route(called: Version, target: Endpoint) -> (Far, Version)? {
  deadline = Clock.monotonic() + Switchboard.timing().hold_clients
  loop {
    helper = try wait_for_route(called, deadline)
    layout = Switchboard.layout()
    reached = Version { name: called.name, edition: Switchboard.edition() }
    (connection, _, _) = tasks.race(
      () => dial_once(helper, target, layout.timing),
      () => lag.wait_out(helper.run.hop, layout.value),
      () => wait_for_change(reached, helper, forever),
    )

    // A call that was under way at a reload may have taken a route that's no longer the one.
    if not Switchboard.keeps_open(reached) { continue }
    if take connection is some(made) {
      return (
        Far { connection: made, run: helper.run, hops: layout.chain_to(helper.run.hop) },
        reached,
      )
    }

    // A short outage can pass between two tests, and then no new route says that it's over.
    timing = Switchboard.timing()
    pause = min(timing.first_delay, timing.test_every)
    wait_for_change(reached, helper, min(pause, deadline - Clock.monotonic()))
    if Clock.monotonic() >= deadline or tasks.is_canceled() { return none }
  }
}

// Returns once the destination's route is no longer the one by this helper.
fn wait_for_change(reached: Version, helper: Helper, timeout: Duration) {
  _ = routes_changed.wait_until(timeout, () => {
    helper_of_route(reached.name) != helper or not Switchboard.keeps_open(reached)
  })
}

// Returns none at the deadline, and once the destination is removed or has a new address or port.
fn wait_for_route(called: Version, deadline: MonotonicTime) -> Helper? {
  _ = routes_changed.wait_until(deadline - Clock.monotonic(), () => {
    helper_of_route(called.name) is not none or not Switchboard.keeps_waiting(called)
  })

  if Switchboard.keeps_waiting(called) { helper_of_route(called.name) } else { none }
}

fn dial_once(helper: Helper, target: Endpoint, timing: Timing) -> net.Conn? {
  socks.dial(helper.listens_at, target, timing.probe_timeout, timing.busy_timeout) catch _ { none }
}
