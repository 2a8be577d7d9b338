// Works out which hops the destinations' chains have in common.
//
// A hop is a host together with the way to it. So chains share their hops for as long as they begin
// alike, and one host that's reached in two ways is two hops.
import ./config { Config, Endpoint, Host, PortNumber, Timing }

// A hop's position in its Plan, and in every revision of that Plan.
pub type HopId = Size

pub data Hop {
  path: List<Text>,  // The names of the hosts on the way, ending with its own.
  parent: HopId?,    // The hop that it's reached through. A first hop has none.
  host: Host,
}

pub fn Hop.label(self) -> Text { @path.join(" > ") }

fn Hop.name(self) -> Str {
  @path.last() else panic("a hop's path ends with its own name")
}

// The hops of one chain, starting with the nearest.
pub type Chain = List<HopId>

pub data Destination {
  name: Text,
  written_port: PortNumber?,  // The config's `local_port`. The one in use is `Plan.local_port_of`.
  target: Endpoint,
  chains: List<Chain>,
}

// The local ports that were picked for destinations whose config has none, by name.
pub type Picks = Map<config.Name, PortNumber>

pub type Plan {
  pub readonly hops: List<Hop>,
  pub readonly destinations: List<Destination>,
  pub readonly hosts: Map<config.Name, Host>,
  pub readonly timing: Timing,
  pub readonly picks: Picks = Map(),
}
  claim is_tree(@hops)
  claim every destination in @destinations { all_linked(destination.chains, @hops) }

// No two hops lead through the same hosts.
spec fn are_distinct(hops: [Hop]) -> Bool {
  every later in 0..hops.size {
    every earlier in 0..later { hops[earlier].path != hops[later].path }
  }
}

spec fn come_after_parents(hops: [Hop]) -> Bool {
  every id in 0..hops.size {
    if hops[id].parent is some(parent) { parent < id }
  }
}

// A hop's path is its parent's, and then one more name.
spec fn extends_parent(hop: Hop, hops: [Hop]) -> Bool {
  match hop.parent {
    none => hop.path.size == 1
    some(parent) => parent < hops.size
      and hop.path.size > 1
      and hops[parent].path == hop.path[..hop.path.size - 1]
  }
}

spec fn is_tree(hops: [Hop]) -> Bool {
  are_distinct(hops)
    and come_after_parents(hops)
    and every hop in hops { extends_parent(hop, hops) }
}

// Each hop of the chain is reached through the one before it.
pub spec fn is_linked(chain: [HopId], hops: [Hop]) -> Bool {
  every at in 0..chain.size {
    chain[at] < hops.size
      and if at == 0 {
        hops[chain[at]].parent is none
      } else {
        hops[chain[at]].parent == chain[at - 1]
      }
  }
}

pub spec fn all_linked(chains: [Chain], hops: [Hop]) -> Bool {
  every chain in chains { is_linked(chain, hops) }
}

spec fn only_grew(before: [Hop], after: [Hop]) -> Bool {
  before.size <= after.size and every id in 0..before.size { after[id] == before[id] }
}

// Each hop of the chain leads through just the hosts that are listed up to it.
spec fn leads_through(chain: [HopId], names: [config.Name], hops: [Hop]) -> Bool {
  chain.size == names.size and every at in 0..chain.size {
    chain[at] < hops.size and hops[chain[at]].path == names[..at + 1]
  }
}

// The hop has the address, user and command that the config gives for the last name in its path.
spec fn has_own_host(hop: Hop, hosts: Map<config.Name, Host>) -> Bool {
  hop.path.last() is some(name) and hosts.get(name) == hop.host
}

spec fn is_as_listed(planned: Destination, settings: Config, hops: [Hop]) -> Bool {
  listed = settings.destinations.get(planned.name) else return false
  planned.written_port == listed.local_port
    and planned.target.address == listed.address
    and planned.target.port == listed.port
    and planned.chains.size == listed.chains.size
    and every at in 0..listed.chains.size {
      leads_through(planned.chains[at], listed.chains[at], hops)
    }
}

pub fn Plan.new(settings: Config) -> Plan {
  // With distinct hops, this is what makes chains that begin alike share them.
  claim every planned in result.destinations { is_as_listed(planned, settings, result.hops) }
  claim result.destinations.size == settings.destinations.size
  claim every hop in result.hops { has_own_host(hop, settings.hosts) }
  claim result.hosts == settings.hosts

  build_on([], settings)
}

// The plan for an edited config. It keeps every hop of this one, even those that no chain has any
// more, so that a hop's process is still known by the same id until it's gone.
pub fn Plan.revised(self, settings: Config) -> Plan {
  claim every planned in result.destinations { is_as_listed(planned, settings, result.hops) }
  claim result.destinations.size == settings.destinations.size
  claim every hop in result.hops {
    has_own_host(hop, settings.hosts) or is_gone(hop, settings.hosts)
  }

  claim result.hosts == settings.hosts and result.timing == settings.timing
  claim keeps_ids(@hops, result.hops)

  known = @hops.map(hop => Hop { ..hop, host: settings.hosts.get(hop.name()) else hop.host })
  build_on(known, settings)
}

spec fn is_gone(hop: Hop, hosts: Map<config.Name, Host>) -> Bool {
  hop.path.last() is some(name) and not hosts.has(name)
}

// Each id still stands for the hop that leads through the same hosts.
pub spec fn keeps_ids(before: [Hop], after: [Hop]) -> Bool {
  before.size <= after.size and every id in 0..before.size { after[id].path == before[id].path }
}

fn build_on(known: [Hop], settings: Config) -> Plan {
  proved require is_tree(known)
  claim every planned in result.destinations { is_as_listed(planned, settings, result.hops) }
  claim result.destinations.size == settings.destinations.size
  claim only_grew(known, result.hops)
  claim every id in known.size..result.hops.size { has_own_host(result.hops[id], settings.hosts) }
  claim result.hosts == settings.hosts and result.timing == settings.timing

  var hops = copy known, destinations = List<Destination>()
  for name, destination in settings.destinations {
    var chains = List<Chain>()
    for names in destination.chains { chains.push(add_chain(edit hops, names, settings.hosts)) }

    destinations.push(Destination {
      name,
      written_port: destination.local_port,
      target: destination.endpoint(),
      chains,
    })
  }

  Plan { hops, destinations, hosts: settings.hosts, timing: settings.timing }
}

// Returns a chain's hops, and adds those that no earlier chain had.
fn add_chain(edit hops: List<Hop>, names: [config.Name], hosts: Map<config.Name, Host>) -> Chain {
  proved require is_tree(hops)
  claim is_tree(hops) and only_grew(old hops, hops) and is_linked(result, hops)
  claim leads_through(result, names, hops)
  claim every id in (old hops).size..hops.size { has_own_host(hops[id], hosts) }

  var chain: Chain = [], path = List<Text>()
  for name in names {
    path.push(name)
    host = hosts.get(name) else panic("config.parse refuses a chain through an unknown host")
    chain.push(add_hop(edit hops, Hop { path, parent: chain.last(), host }))
  }

  chain
}

fn add_hop(edit hops: List<Hop>, take hop: Hop) -> HopId {
  proved require is_tree(hops) and extends_parent(hop, hops)
  claim is_tree(hops) and only_grew(old hops, hops)
  claim every id in (old hops).size..hops.size { hops[id] == old hop }
  claim result < hops.size
    and hops[result].path == (old hop).path
    and hops[result].parent == (old hop).parent

  if hops.find_where(known => known.path == hop.path) is some(id) { return id }
  hops.push(hop)
  hops.size - 1
}

pub fn Plan.with_picks(take self, take picks: Picks) -> Plan { Plan { ..self, picks } }

// Returns none if the config leaves it out and nothing has been picked, as under `check`.
pub fn Plan.local_port_of(self, destination: Destination) -> PortNumber? {
  // A port that's written is never swapped for another.
  claim if destination.written_port is not none { result == destination.written_port }

  destination.written_port else @picks.get(destination.name)
}

// The same hops, with a destination for each chain.
pub fn Plan.with_each_chain_alone(self) -> Plan {
  var destinations = List<Destination>()
  for destination in @destinations {
    for chain in destination.chains {
      destinations.push(Destination { ..destination, chains: [chain] })
    }
  }

  Plan { ..self, destinations }
}

pub fn Plan.position_of(self, name: Str) -> Size? {
  claim match result {
    some(at) => at < @destinations.size and @destinations[at].name == name
    none => every destination in @destinations { destination.name != name }
  }

  @destinations.find_where(destination => destination.name == name)
}

// The hops that lead to this one, starting with the nearest and ending with itself.
pub fn Plan.chain_to(self, last: HopId) -> Chain {
  var chain: Chain = [last]
  while @hops[chain[0]].parent is some(parent) { chain.insert(0, parent) }
  chain
}

// Such as "east > inner > db.internal:5432".
pub fn Plan.chain_label(self, destination: Size, chain: Size) -> Text {
  chosen = @destinations[destination]
  last = chosen.chains[chain].last() else panic("a chain has at least one hop")
  "{@hops[last].label()} > {chosen.target.label()}"
}
