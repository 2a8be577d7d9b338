// Tests a chain from end to end, and if that fails, probes inward to locate the break.
import ./config { Endpoint }
import ./keeper { Run, Test, Verdict }
import ./plan { Plan }
import ./socks { DialError }

// `dial` tries an address through a hop, and returns none if it connected.
pub fn examine(chain: Test, layout: Plan, dial: fn(Run, Endpoint) -> DialError?) -> Verdict {
  if chain.is_whole(layout) {
    last = chain.runs.last() else panic("a chain has at least one hop")
    failure = dial(last, layout.destinations[chain.destination].target) else return :passed
    if failure is :local_fault { return :undecided }
  }

  // The nearest hop goes first, since every hop beyond a break is silent too.
  for run in chain.runs {
    match dial(run, layout.hops[run.hop].host.probe_endpoint()) {
      none | some(:refused) => {}
      some(:no_answer) => return :broken(run)
      some(:local_fault) => return :undecided
    }
  }

  if chain.is_whole(layout) { :unreachable } else { :undecided }
}
