// Builds configs and plans for the tests.
import ./config { Config, Timing }
import ./keeper { Run, Test, Version }
import ./plan { Plan }

// Each destination is written as "db: east inner | west inner". They get the local ports 7000,
// 7001 and so on, and db's address is db.internal:80.
pub fn sample_config(destinations: [Str], timing: Timing = Timing {}) -> Config {
  var settings = Config { hosts: Map(), destinations: Map(), timing }
  for at, line in destinations {
    (name, some(rest)) = line.cut(':') else panic("a destination starts with its name")
    chains: config.Chains = rest.split('|').map(chain => chain.words().map(word => "{word}"))
    for chain in chains {
      for host in chain { settings.hosts[host] = config.Host { address: host } }
    }

    settings.destinations[name] = config.Destination {
      local_port: 7000 + at,
      address: "{name}.internal",
      port: 80,
      chains,
    }
  }

  settings
}

// Each destination is a name, a `port` and any `local_port`, and is reached through east.
pub fn config_of(listed: [(Str, config.PortNumber, config.PortNumber?)]) -> Config {
  var settings = sample_config(["db: east"])
  settings.destinations.clear()
  for (name, number, local_port) in listed {
    settings.destinations[name] = config.Destination {
      local_port,
      address: "{name}.internal",
      port: number,
      chains: [["east"]],
    }
  }

  settings
}

pub fn sample_plan(destinations: [Str]) -> Plan { Plan.new(sample_config(destinations)) }

// A test of the first destination, before any reload.
pub fn db_test(chain: Size, take runs: List<Run>) -> Test {
  Test { destination: 0, chain, runs, begun_as: Version { name: "db", edition: 0 } }
}

pub type HostName = east | west | inner
pub type ServiceName = db | web | cache
pub type LocalPort = Int where 7000 <= it <= 7003

// The chains that an edit may give a destination.
pub table ChainChoice | listed: Str {
  near                | "east"
  far                 | "east inner"
  east_west           | "east inner | west inner"
  west_east           | "west inner | east inner"
  fallback            | "west | east"
}

// An edit of a config. Those that can't be made leave it as it is, so it's always a good one.
pub type Edit =
  | set_chains(ServiceName, ChainChoice)  // This adds the destination if it's missing.
  | remove(ServiceName)
  | move_to(ServiceName, LocalPort)  // Whoever has that port gets the old one.
  | toggle_port(ServiceName)
  | toggle_user(HostName)

pub fn Edit.apply(self, edit settings: Config) {
  match self {
    :set_chains(service, choice) => set_chains(edit settings, service.name, choice)
    :remove(service) => if settings.destinations.size > 1 {
      settings.destinations.swap_remove(service.name)
    }
    :move_to(service, wanted) => {
      had = copy (settings.destinations.get(service.name) else return).local_port
      for _, edit other in settings.destinations {
        if other.local_port == wanted { other.local_port = had }
      }

      settings.destinations[service.name].local_port = wanted
    }
    :toggle_port(service) => {
      edit listed = settings.destinations.get(service.name) else return
      listed.port = if listed.port == 80 { 81 } else { 80 }
    }
    :toggle_user(host) => {
      edit listed = settings.hosts.get(host.name) else return
      listed.user = if listed.user is none { "ann" } else { none }
    }
  }
}

fn set_chains(edit settings: Config, name: Str, choice: ChainChoice) {
  alone = sample_config(["{name}: {choice.listed}"])
  for host_name, host in alone.hosts { _ = settings.hosts.get_or_insert(host_name, host) }
  var added = alone.destinations[name]
  while settings.destinations.any((_, other) => other.local_port == added.local_port) {
    added.local_port = added.local_port.map(number => number + 1)
  }

  settings.destinations.get_or_insert(name, added).chains = alone.destinations[name].chains
}

// The rest is a plain model of a reload, which works from the two configs alone.

pub fn has_same_hosts(names: [Text], was: Config, now: Config) -> Bool {
  names.all(name => was.hosts.get(name) == now.hosts.get(name))
}

pub fn is_unchanged(name: Str, was: Config, now: Config) -> Bool {
  listed = was.destinations.get(name) else return false
  now.destinations.get(name) == listed
    and listed.chains.all(chain => has_same_hosts(chain, was, now))
}

// What `reload` has to print, before its last line.
pub fn differences(was: Config, now: Config) -> List<Text> {
  var names = Set.of(was.destinations.keys())
  names.extend(now.destinations.keys())
  names.keys().sorted().filter(name => not is_unchanged(name, was, now)).map(name => {
    if not was.destinations.has(name) { return "{name}: added" }
    if now.destinations.has(name) { "{name}: changed" } else { "{name}: removed" }
  })
}

// Each destination's local port, or none if the config is refused. `picked` has the ports that were
// picked before, and another program holds `busy`.
pub fn local_ports(settings: Config, picked: Map<Text, Int>, busy: Int) -> Map<Text, Int>? {
  var ports = Map<Text, Int>()
  for name, listed in settings.destinations {
    number: Int = listed.local_port else (picked.get(name) else continue)
    if number == busy or ports.values().has(number) { return none }
    ports[name] = number
  }

  for name in settings.destinations.keys().sorted() {
    if ports.has(name) { continue }
    var number: Int = settings.destinations[name].port + 10_000
    while number > 65_535 or number == busy or ports.values().has(number) {
      number = if number > 65_535 { 10_000 } else { number + 1 }
    }

    ports[name] = number
  }

  ports
}
