// Tests a chain from end to end, and if that fails, probes inward to locate the break.
import ./config { Endpoint }
import ./keeper { Run, Test, Verdict }
import ./plan { Plan }
import ./socks { DialError }

// `dial` tries an address through a hop, and returns none if it connected.
pub fn examine(chain: Test, layout: Plan, dial: fn(Run, Endpoint) -> DialError?) -> Verdict {
  // The hop that's blamed was silent, and every nearer hop answered.
  claim if result is :broken(run) {
    any at in 0..chain.runs.size {
      chain.runs[at] == run
        and last ask_hop(run) returned some(:no_answer)
        and every nearer in 0..at { has_answered(chain.runs[nearer]) }
    }
  }

  // A silent hop is always blamed, and a hop is only asked for its own probe address.
  claim every ask_hop(run) returned answer {
    if answer == :no_answer { result == :broken(run) }
  }

  claim before ask_hop(run, to) { to == layout.hops[run.hop].host.probe_endpoint() }

  // A chain passes just if the destination took a connection through its last hop.
  claim (result is :passed) == (try_destination returned none)
  claim chain.is_whole(layout) == (try_destination called)
  claim before try_destination(through, to) {
    through == chain.runs.last() and to == layout.destinations[chain.destination].target
  }

  // The destination is only at fault if every hop answered.
  claim if result is :unreachable {
    try_destination returned some(:refused | :no_answer)
      and every run in chain.runs { has_answered(run) }
  }

  // A fault of this machine's decides nothing. Otherwise a whole chain always gets a verdict.
  claim if had_local_fault() { result is :undecided }
  claim if result is :undecided {
    had_local_fault()
      or (not chain.is_whole(layout) and every run in chain.runs { has_answered(run) })
  }

  if chain.is_whole(layout) {
    last = chain.runs.last() else panic("a chain has at least one hop")
    target = layout.destinations[chain.destination].target
    failure = try_destination(last, target, dial) else return :passed
    if failure is :local_fault { return :undecided }
  }

  // The nearest hop goes first, since every hop beyond a break is silent too.
  for run in chain.runs {
    invariant every ask_hop returned answer { answer is none | some(:refused) }

    match ask_hop(run, layout.hops[run.hop].host.probe_endpoint(), dial) {
      none | some(:refused) => {}
      some(:no_answer) => return :broken(run)
      some(:local_fault) => return :undecided
    }
  }

  if chain.is_whole(layout) { :unreachable } else { :undecided }
}

// Even a refusal shows that the hop is alive.
spec fn has_answered(run: Run) -> Bool { ask_hop(run) returned none | some(:refused) }

spec fn had_local_fault() -> Bool {
  try_destination returned some(:local_fault) or ask_hop returned some(:local_fault)
}

// A claim can't name the calls of `dial`, so they all go through these two functions.
fn try_destination(last: Run, to: Endpoint, dial: fn(Run, Endpoint) -> DialError?) -> DialError? {
  dial(last, to)
}

fn ask_hop(run: Run, to: Endpoint, dial: fn(Run, Endpoint) -> DialError?) -> DialError? {
  dial(run, to)
}
