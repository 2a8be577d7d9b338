// Decides how long a call through a hop has to be answered.
//
// A hop is one connection, so on a slow link a call waits behind the data that's on its way. That
// time isn't held against the hop or the destination, for as long as the data keeps coming.
import tasks
import ./plan { HopId, Plan }
import ./socks
import ./switchboard { Switchboard }

// Returns once a call through this hop that begins now has had its time. Run it beside the call.
pub fn wait_out(last: HopId, layout: Plan) {
  _ = tasks.sleep(layout.timing.probe_timeout)
  for hop in layout.way_to(last) {
    if until_quiet(hop, layout) <= 0s { continue }

    // Calls keep their order, so if a later one is answered first, this hop isn't holding it up.
    tasks.cancel_when(() => wait_for_quiet(hop, layout), () => wait_for_answer(hop, layout))
  }
}

// How soon the hop will have gone a probe's time without data.
fn until_quiet(hop: HopId, layout: Plan) -> Duration {
  last_data = Switchboard.last_data(hop) else return 0s
  last_data + layout.timing.probe_timeout - Clock.monotonic()
}

fn wait_for_quiet(hop: HopId, layout: Plan) {
  while until_quiet(hop, layout) > 0s and tasks.sleep(until_quiet(hop, layout)) is :woke {}
}

// A probe that fails says nothing about the call, so then this waits to be canceled.
fn wait_for_answer(hop: HopId, layout: Plan) {
  helper = Switchboard.helper_of_hop(hop) else return
  _ = socks.dial(helper.listens_at, layout.hops[hop].host.probe_endpoint(), forever) catch e {
    if e is not :refused { _ = tasks.sleep(forever) }
    return
  }
}
