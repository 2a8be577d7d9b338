// Builds configs and plans for the tests.
import ./config { Config, Timing }
import ./plan { Plan }

// Each destination is written as "db: east inner | west inner". They get the local ports 7000,
// 7001 and so on, and db's address is db.internal:80.
pub fn sample_config(destinations: [Str], timing: Timing = Timing {}) -> Config {
  var settings = Config { hosts: Map(), destinations: Map(), timing }
  for at, line in destinations {
    (name, some(rest)) = line.cut(':') else panic("a destination starts with its name")
    chains: config.Chains = rest.split('|').map(chain => chain.words().map(word => "{word}"))
    for chain in chains {
      for host in chain { settings.hosts[host] = config.Host { address: host } }
    }

    settings.destinations[name] = config.Destination {
      local_port: 7000 + at,
      address: "{name}.internal",
      port: 80,
      chains,
    }
  }

  settings
}

pub fn sample_plan(destinations: [Str]) -> Plan { Plan.new(sample_config(destinations)) }
