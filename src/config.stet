// The config file: the hosts, the destinations and their chains, and the timing.
import json { Json }
import time

const name_bytes = ascii_set_where(c => c.is_letter() or c.is_digit() or c is '.' | '-' | '_')

const address_bytes =
  ascii_set_where(c => c.is_letter() or c.is_digit() or c is '.' | '-' | '_' | ':')

// SOCKS5 gives an address one byte for its length.
pub const max_address_bytes = 255

pub type Name = Text where is_name(it), "may only have letters, digits, '.', '-' and '_'"
pub type Address = Text where is_address(it), "must be a host name or an IP address"
pub type PortNumber = Int where 1 <= it <= 65_535
pub type Wait = time.Seconds where it >= 1ms, "must be at least 0.001 seconds"
pub type Words = List<Text> where it.size > 0, "can't be empty"

// The names of the hosts to go through, starting with the one that this machine connects to.
pub type Chain = List<Name> where it.size > 0, "needs at least one hop"
pub type Chains = List<Chain> where it.size > 0, "needs at least one chain"

fn is_name(text: Str) -> Bool {
  not text.is_empty() and text.bytes.all(c => name_bytes.has(c))
}

// An address is passed to a helper as an argument, so it mustn't look like an option.
fn is_address(text: Str) -> Bool {
  1 <= text.size <= max_address_bytes
    and not text.starts_with("-")
    and text.bytes.all(c => address_bytes.has(c))
}

pub data Endpoint { address: Address, port: PortNumber }

pub fn Endpoint.label(self) -> Text {
  if @address.contains(":") { "[{@address}]:{@port}" } else { "{@address}:{@port}" }
}

pub data Host {
  address: Address,
  port: PortNumber? = none,
  user: Text? = none,
  command: Words? = none,   // The helper to run in place of ssh.
  probe: Endpoint? = none,  // What the host is asked to connect to, to show that it's alive.
}

const ssh_port = 22

// Where this host is, unless an ssh config says otherwise.
pub fn Host.endpoint(self) -> Endpoint { Endpoint { address: @address, port: @port else ssh_port } }

// By default a host is asked to connect to itself, which depends on nothing beyond it.
pub fn Host.probe_endpoint(self) -> Endpoint {
  @probe else Endpoint { address: "127.0.0.1", port: @endpoint().port }
}

pub data Destination {
  local_port: PortNumber? = none,  // Without one, the keeper picks it.
  address: Address,
  port: PortNumber,
  chains: Chains,
}

pub fn Destination.endpoint(self) -> Endpoint { Endpoint { address: @address, port: @port } }

pub data Timing {
  test_every: Wait = 5s,
  probe_timeout: Wait = 5s,
  busy_timeout: Wait = 2m,
  start_timeout: Wait = 20s,
  first_delay: Wait = 1s,
  max_delay: Wait = 30s,
  move_after: Wait = 10s,
  hold_clients: Wait = 30s,
} where first_delay <= max_delay, "first_delay can't be above max_delay"

pub data Config {
  hosts: Map<Name, Host>,
  destinations: Map<Name, Destination>,
  timing: Timing = Timing {},
}

pub Config is Json

pub data Mistake { message: Text }

pub fn parse(source: [u8]) -> Config {
  config = json.decode_strict<Config>(source) catch e { fail Mistake { message: "{e}" } }
  if config.destinations.is_empty() { fail Mistake { message: "there are no destinations" } }

  var owners = Map<Int, Text>()
  for name, destination in config.destinations {
    if destination.local_port is some(number) {
      if owners.get(number) is some(other) {
        fail Mistake { message: "{other} and {name} both have local port {number}" }
      }

      owners[number] = name
    }

    if chain_problem(destination.chains, config.hosts) is some(problem) {
      fail Mistake { message: "{name} {problem}" }
    }
  }

  config
}

fn chain_problem(chains: [Chain], hosts: Map<Name, Host>) -> Text? {
  for at, chain in chains {
    if chains[..at].has(chain) { return "has the same chain twice" }
    for name in chain {
      if not hosts.has(name) { return "goes through {name}, which isn't among the hosts" }
      if chain.count(other => other == name) > 1 { return "goes through {name} twice in one chain" }
    }
  }

  none
}
