// The `check` command, which tests every chain once, including those that stand by.
import ./failures { Failure }
import ./plan { Plan }
import ./runner { Notice }

pub type Result = works | broken(hop: plan.HopId, failure: Failure) | unreachable

// Each chain is a destination of its own here, so that all of them are opened at once.
pub type Survey {
  layout: Plan,
  results: List<Result?>,
  unopened_ports: Map<plan.HopId, Int> = Map(),  // How many ports each hop has failed to open.
}

// Another program can get a helper's port by chance, which says nothing about the hop.
const ports_to_try = 3

// Returns when every chain has a result, or the task is canceled.
pub fn run(layout: Plan) -> Survey {
  chains = layout.with_each_chain_alone()
  var survey = Survey { layout: chains, results: chains.destinations.map(_ => none) }
  runner.run(chains, [], none, (notice, _) => {
    survey.note(notice)
    survey.results.any(outcome => outcome is none)
  })

  survey
}

// A chain keeps its first result, though the runner goes on retrying it while others are tested.
fn Survey.note(edit self, notice: Notice) {
  match notice {
    :routed(at, _) => @settle(at, :works)
    :unreachable(at, _, _) => @settle(at, :unreachable)
    :hop_failed(hop, failure, _) => {
      if failure is :port_not_opened {
        @unopened_ports.increment(hop)
        if @unopened_ports[hop] < ports_to_try { return }
      }

      for at in 0..@results.size {
        if @layout.destinations[at].chains[0].has(hop) { @settle(at, :broken(hop, failure)) }
      }
    }
    :hop_up(_) | :hop_closed(_) | :trying(_, _) | :route_lost(_) | :changed(_) | :reloaded => {}
  }
}

fn Survey.settle(edit self, at: Size, take outcome: Result) {
  if @results[at] is none { @results[at] = outcome }
}

pub fn Survey.all_work(self) -> Bool { @results.all(outcome => outcome is some(:works)) }

// A line for each chain, in the config's order.
pub fn Survey.report(self) -> Text {
  var text = ""
  for at, outcome in @results {
    verdict: Text = match outcome {
      some(:works) => "works"
      some(:unreachable) => "every hop works, but the destination can't be reached"
      some(:broken(hop, failure)) => "hop {@layout.hops[hop].label()} {failure.text()}"
      none => "not tested"
    }

    text.add("{@layout.destinations[at].name}: {@layout.chain_label(at, 0)}: {verdict}\n")
  }

  text
}
