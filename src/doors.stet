// A hop that isn't first has a door: a port of the keeper's, by which its helper reaches its host
// through the hop before it.
import net
import tasks
import ./endings
import ./helpers
import ./lag
import ./plan { HopId, Plan }
import ./relay { Far }
import ./roster { Roster }
import ./socks
import ./switchboard { Switchboard }

// Serves a door until it's closed and its connections have ended, or the task is canceled.
pub fn serve(listener: net.Conn, hop: HopId) {
  relay.take_calls(listener, client => {
    layout = Switchboard.layout()
    parent = layout.hops[hop].parent else panic("a first hop has no door")
    far = tasks.cancel_when(
      () => dial_host(hop, parent, layout.value),
      () => {
        // This outlasts the helper's time to start, so that a silent host is reported as one.
        _ = tasks.sleep(layout.timing.start_timeout)
        _ = lag.wait_out(parent, layout.value)
      },
    )

    // The later hop's own connections are checked when they end, and that covers this hop's host.
    reached = far else return
    relay.carry_both_ways(client, reached, endings.helper_has_held) catch _ {
      relay.give_up(client, reached)
    }
  })
}

// Waits out a shortage of open files, since the helper would take a reset for its host's failure.
fn dial_host(hop: HopId, parent: HopId, layout: Plan) -> Far? {
  timing = layout.timing
  timeout = timing.start_timeout + timing.probe_timeout
  target = try helpers.locate(layout.hops[hop].host)
  loop {
    helper = try Roster.helper_of_hop(parent)
    connection = socks.dial_target(
      helper.listens_at, target, timeout, timing.busy_timeout,
    ) catch e {
      if e is not :local_fault or tasks.sleep(socks.call_again) is not :woke { return none }
      continue
    }

    return Far { connection, run: helper.run, hops: layout.chain_to(hop) }
  }
}
