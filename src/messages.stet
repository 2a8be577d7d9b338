// The words for what happens.
import ./plan { Plan }
import ./runner { Notice }

// The last line about a reload.
pub const reloaded = "reloaded"

pub fn describe(notice: Notice, layout: Plan) -> Text {
  match notice {
    :hop_up(hop) => "hop {layout.hops[hop].label()}: up"
    :hop_failed(hop, failure, retry_in) =>
      "hop {layout.hops[hop].label()}: {failure.text()}, retry in {retry_in}"
    :hop_closed(hop) => "hop {layout.hops[hop].label()}: closed"
    :trying(destination, chain) =>
      "{subject(destination, layout)}: trying {layout.chain_label(destination, chain)}"
    :unreachable(destination, chain, retry_in) => {
      "{subject(destination, layout)}: can't reach {layout.chain_label(destination, chain)}, retry in {retry_in}"
    }
    :routed(destination, chain) =>
      "{subject(destination, layout)}: using {layout.chain_label(destination, chain)}"
    :route_lost(destination) => "{subject(destination, layout)}: no route"
    :changed(change) => change.line()
    :reloaded => reloaded
  }
}

fn subject(destination: Size, layout: Plan) -> Text {
  chosen = layout.destinations[destination]
  number = layout.local_port_of(chosen) else panic("`run` gives each destination a local port")
  "{chosen.name} on port {number}"
}
