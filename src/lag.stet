// Decides how long a call through a hop has to be answered.
//
// A hop is one connection, so on a slow link a call waits behind the data that's on its way. That
// time isn't held against the hop or the destination. Data that comes back can be seen to move, if
// its client is reading it, and is otherwise taken to be moving. An upload can't be seen, since the
// helper's buffers swallow megabytes of it, so its time is reckoned.
import tasks
import ./config { Timing }
import ./plan { HopId, Plan }
import ./roster { Roster }
import ./socks
import ./switchboard { Switchboard }
import ./traffic { Traffic }

// This is 0.5 Mbit/s, which leaves a link of 1 Mbit/s room for ssh's own bytes and other traffic.
const time_per_byte = 16us

// A host's own helper may call its host anew for each request, and so cross the link this often.
const own_helper_crossings = 4

// ssh takes nine round trips to log in and be probed, and one more for each key that's refused.
const start_crossings = 16

// How long each hop has been waited for under a transfer, without answering.
pub type Silences = Map<HopId, Duration>

// Notes that bytes have been handed to this hop's helper.
pub fn note_sent(hop: HopId, bytes: Size, timing: Timing) {
  start = max(Traffic.sent_by(hop), Clock.monotonic())
  Traffic.set_sent_by(hop, min(start + time_per_byte * bytes, horizon(timing)))
}

// An upload is reckoned to last no longer than it takes the next test to begin and be waited out.
// So one that went quickly is soon forgotten.
fn horizon(timing: Timing) -> MonotonicTime {
  Clock.monotonic() + timing.test_every + timing.busy_timeout
}

fn short_wait(timing: Timing) -> Duration { timing.probe_timeout / 2 }

fn head_start(timing: Timing) -> Duration { timing.probe_timeout / 10 }

// Whether this much data is too little to put off finding a silent host.
pub fn is_small(bytes: Int, timing: Timing) -> Bool { time_per_byte * bytes < short_wait(timing) }

// Returns once a call through this hop that begins now has had its time. Run it beside the call.
// The calls of one test share each hop's `busy_timeout` for data that can't be seen, so if this one
// gets no answer, pass the result to the next as `earlier`.
pub fn wait_out(last: HopId, layout: Plan, earlier: Silences = Map()) -> Silences {
  // Most calls are answered by now. The rest of the time comes after any upload, since a call only
  // reaches its host once the bytes ahead of it have.
  timing = layout.timing
  if tasks.sleep(head_start(timing)) is not :woke { return Map() }

  chain = layout.chain_to(last)
  var silences = tasks.map(chain, hop => {
    silence = wait_for_upload(hop, chain, earlier.get(hop) else 0s, layout)

    // A short wait only earns time if the hop answered, so a few queries don't hide a dead host.
    _ = tasks.sleep(timing.probe_timeout - head_start(timing) - min(silence, short_wait(timing)))
    (hop, silence)
  })

  for edit (hop, silence) in silences {
    silence += wait_for_download(hop, chain, silence + (earlier.get(hop) else 0s), layout)
  }

  Map.of_pairs(silences)
}

// Returns once a helper for this hop that's launched now has had its time to come up.
pub fn wait_out_start(hop: HopId, layout: Plan) {
  timing = layout.timing
  _ = tasks.sleep(timing.start_timeout / 2)
  for earlier in layout.chain_to(hop).filter(other => other != hop) {
    _ = wait_behind(earlier, start_crossings, layout, () => {
      max(until_sent(earlier), until_quiet(earlier, layout, unseen_for: forever))
    })
  }

  _ = tasks.sleep(timing.start_timeout / 2)
}

// Returns how long the hop had been silent by the end.
fn wait_for_upload(hop: HopId, chain: [HopId], silent_before: Duration, layout: Plan) -> Duration {
  timing = layout.timing
  began = Clock.monotonic()
  deadline = began + timing.busy_timeout - silent_before
  answered = wait_behind(hop, crossings(hop, chain, layout), layout, () => {
    min(until_sent(hop), deadline - Clock.monotonic())
  })

  // A call got through after a long wait, so the link is still full, and the buffers may be too.
  ended = Clock.monotonic()
  if began + short_wait(timing) < ended < deadline and until_sent(hop) > 0s {
    Traffic.set_sent_by(hop, horizon(timing))
  }

  ended - (answered else began)
}

// Returns how long the hop had been silent by the end.
fn wait_for_download(
  hop: HopId,
  chain: [HopId],
  silent_before: Duration,
  layout: Plan,
) -> Duration {
  began = Clock.monotonic()
  deadline = began + layout.timing.busy_timeout - silent_before
  answered = wait_behind(hop, crossings(hop, chain, layout), layout, () => {
    until_quiet(hop, layout, unseen_for: deadline - Clock.monotonic())
  }) else return Clock.monotonic() - began

  // At the end of a download, the answers that queued behind it arrive together.
  _ = tasks.sleep(min(answered - began, head_start(layout.timing)))
  Clock.monotonic() - answered
}

fn until_sent(hop: HopId) -> Duration { Traffic.sent_by(hop) - Clock.monotonic() }

// How soon the hop will have gone a probe's time without data. Data that can't be seen counts for
// no longer than `unseen_for`.
fn until_quiet(hop: HopId, layout: Plan, unseen_for: Duration) -> Duration {
  timeout = layout.timing.probe_timeout
  unseen = if has_unseen(hop) { min(timeout, unseen_for) } else { 0s }
  last_data = Traffic.last_data(hop) else return unseen
  max(unseen, last_data + timeout - Clock.monotonic())
}

// Whether data may be coming back through this hop that the keeper can't see.
fn has_unseen(hop: HopId) -> Bool {
  Traffic.unseen_runs().any(run => {
    Roster.port_of_run(run) is not none and Switchboard.layout().chain_to(run.hop).has(hop)
  })
}

// Waits while a busy hop may be holding up a call that takes this many turns in its queue. Returns
// the time of the hop's last answer.
fn wait_behind(hop: HopId, turns: Int, layout: Plan, busy_for: fn() -> Duration) -> MonotonicTime? {
  var answered: MonotonicTime? = none
  for _ in 0..turns {
    if busy_for() <= 0s or tasks.is_canceled() { break }

    // Calls keep their order, so if a later one is answered first, this hop isn't holding it up.
    (_, got_answer) = tasks.race(
      () => while busy_for() > 0s and tasks.sleep(busy_for()) is :woke {},
      () => wait_for_answer(hop, layout),
    )

    if got_answer { answered = Clock.monotonic() }
  }

  answered
}

// How many times a call along this chain may have to wait its turn at this hop. The hops beyond it
// come later in the plan.
fn crossings(hop: HopId, chain: [HopId], layout: Plan) -> Int {
  has_own_helper = chain.any(other => other > hop and layout.hops[other].host.command is not none)
  if has_own_helper { own_helper_crossings } else { 1 }
}

// Returns whether it got one. A probe that fails says nothing about the call, so then this waits to
// be canceled.
fn wait_for_answer(hop: HopId, layout: Plan) -> Bool {
  helper = Roster.helper_of_hop(hop) else return false
  _ = socks.dial(helper.listens_at, layout.hops[hop].host.probe_endpoint(), forever) catch e {
    if e is not :refused { _ = tasks.sleep(forever) }
    return e is :refused
  }

  true
}
