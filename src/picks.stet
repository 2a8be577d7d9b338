// Picks a local port for each destination whose config leaves it out.
import ./config { Config, PortNumber }
import ./plan { Picks }

// What's added to a destination's `port`, and where the search goes on after the last port.
const offset = 10_000
const last_port = 65_535

pub type Refusal =
  | none_free(name: Text)
  | already_picked(name: Text, number: PortNumber, picked_for: Text)

pub fn Refusal.message(self) -> Text {
  match self {
    :none_free(name) => "{name}: no local port from {offset} to {last_port} is free"
    :already_picked(name, number, picked_for) =>
      "{name}: can't listen on port {number}: it was picked for {picked_for}"
  }
}

// A destination keeps its `earlier` pick. `reserve` is asked for each port that another could have,
// until it returns true, which means that it has got that port.
pub fn choose<E>(
  settings: Config,
  earlier: Picks,
  reserve: fn(Str, PortNumber) -> Bool fails E,
) -> Picks {
  // Just the destinations that have no `local_port` get a pick, and an earlier one doesn't move.
  claim if succeeds {
    every name, listed in settings.destinations {
      result.has(name) == (listed.local_port is none)
        and if listed.local_port is none and earlier.has(name) { result[name] == earlier[name] }
    }
  }

  // No destination's clients are sent to another.
  claim if succeeds {
    are_distinct(result) and avoid_written_ports(result, settings)
  }

  var taken = written_ports(settings)
  var picks = keep_earlier(settings, earlier, edit taken)
  spec kept = picks
  names = settings.destinations.keys().sorted()
  for at, name in names {
    invariant are_safe(picks, settings, taken)
    invariant every known, number in kept { picks.get(known) == number }
    invariant every known, _ in picks { leaves_out(known, settings) }
    invariant every done in names[..at] {
      if leaves_out(done, settings) { picks.has(done) }
    }

    listed = settings.destinations[name]
    if listed.local_port is none and not picks.has(name) {
      picks[name] = take_first_free(name, listed.port, edit taken, reserve)
    }
  }

  picks
}

fn written_ports(settings: Config) -> Set<PortNumber> {
  claim has_written_ports(result, settings)

  var written = Set<PortNumber>()
  for _, listed in settings.destinations { written.add(listed.local_port else continue) }
  written
}

fn keep_earlier(settings: Config, earlier: Picks, edit taken: Set<PortNumber>) -> Picks {
  proved require has_written_ports(taken, settings)
  claim if succeeds { are_safe(result, settings, taken) }
  claim if succeeds {
    every name, _ in result { leaves_out(name, settings) }
  }

  claim if succeeds {
    every name, number in earlier {
      if leaves_out(name, settings) { result.get(name) == number }
    }
  }

  var kept = Picks()
  for name, number in earlier {
    invariant are_safe(kept, settings, taken)
    invariant every known, _ in kept { leaves_out(known, settings) }
    invariant every done, had in earlier {
      if not _rest.has(done) and leaves_out(done, settings) { kept.get(done) == had }
    }

    listed = settings.destinations.get(name) else continue
    if listed.local_port is not none { continue }
    if not taken.add(number) {
      fail Refusal.already_picked(writer_of(number, settings), number, name)
    }

    kept[name] = number
  }

  kept
}

spec fn leaves_out(name: Str, settings: Config) -> Bool {
  settings.destinations.get(name) is some(listed) and listed.local_port is none
}

spec fn has_written_ports(taken: Set<PortNumber>, settings: Config) -> Bool {
  every _, listed in settings.destinations {
    if listed.local_port is some(number) { taken.has(number) }
  }
}

// The picks so far clash with nothing, and nor will a port that isn't `taken`.
spec fn are_safe(picks: Picks, settings: Config, taken: Set<PortNumber>) -> Bool {
  are_distinct(picks)
    and avoid_written_ports(picks, settings)
    and has_written_ports(taken, settings)
    and every _, number in picks { taken.has(number) }
}

spec fn are_distinct(picks: Picks) -> Bool {
  every name, number in picks {
    every other, other_number in picks { name == other or number != other_number }
  }
}

spec fn avoid_written_ports(picks: Picks, settings: Config) -> Bool {
  every _, number in picks {
    every _, listed in settings.destinations { listed.local_port != number }
  }
}

fn writer_of(number: PortNumber, settings: Config) -> Text {
  for name, listed in settings.destinations {
    if listed.local_port == number { return name }
  }

  panic("earlier picks differ from each other, so only a written port can clash with one")
}

// A port that couldn't be reserved counts as taken too, so that it's only tried once.
fn take_first_free<E>(
  name: Str,
  target_port: PortNumber,
  edit taken: Set<PortNumber>,
  reserve: fn(Str, PortNumber) -> Bool fails E,
) -> PortNumber {
  claim taken.has_all(old taken)
  claim if succeeds {
    not (old taken).has(result) and taken.has(result) and result >= 10_000
  }

  var number: PortNumber = PortNumber.of(target_port + offset) else offset
  for _ in offset..=last_port {
    if not taken.has(number) {
      taken.add(number)
      if reserve(name, number) { return number }
    }

    number = if number == last_port { offset } else { number + 1 }
  }

  fail Refusal.none_free(name)
}
