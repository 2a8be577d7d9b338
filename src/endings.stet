// Judges whether the end of a connection's data was clean. A hop that breaks can end a connection
// just as cleanly as a service that has finished, so the end only counts if the hops have held.
import tasks
import ./checkups
import ./keeper { Run }
import ./roster { Roster }
import ./socks { call_again }
import ./switchboard { Switchboard }

// How long it may take the runner to hear that a helper has exited.
const exit_news = 500ms

// Whether this hop works, and so do those before it. ssh exits when it loses its host or its way
// there, but a host's own helper may carry on.
pub fn chain_has_held(last: Run) -> Bool {
  var run = last, probed = List<Run>()
  loop {
    if not helper_has_held(run) { return false }
    if Roster.own_helper(run) is none { break }
    if is_host_silent(run) { return false }
    probed.insert(0, run)
    parent = Switchboard.layout().hops[run.hop].parent else break
    run = Roster.helper_of_hop(parent)?.run else return false
  }

  // A helper that exits during its probe seems to have refused it.
  probed.all(helper_has_held)
}

// Whether the helper's process still runs, and hasn't been told to stop. Its sockets close before
// its exit is reported, but by then it greets nobody. One that hangs is waited for, until it greets
// again or the keeper stops it.
pub fn helper_has_held(run: Run) -> Bool {
  while Roster.port_in_service(run) is some(helper) {
    _ = socks.greet(helper, Switchboard.timing().probe_timeout) catch e {
      // This can't wait for an open file, since it may be holding the ones that are needed.
      if e is :local_fault {
        return tasks.sleep(exit_news) is :woke and Roster.port_in_service(run) is not none
      }

      if tasks.sleep(call_again) is :woke { continue }
      return false
    }

    return Roster.port_in_service(run) is not none
  }

  false
}

// Whether a probe through the helper gets no answer. This can't wait long for an open file either.
// Without one the host is given the benefit of the doubt, since a reset would spoil whole answers.
fn is_host_silent(run: Run) -> Bool {
  deadline = Clock.monotonic() + Switchboard.timing().probe_timeout
  loop {
    failure = checkups.probe(run)
    if failure != :local_fault or Clock.monotonic() >= deadline { return failure == :no_answer }
    if tasks.sleep(call_again) is not :woke { return true }
  }
}
