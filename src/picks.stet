// Picks a local port for each destination whose config leaves it out.
import ./config { Config, Name, PortNumber }
import ./plan { Picks }

// What's added to a destination's `port`, and where the search goes on after the last port.
const offset = 10_000
const last_port = 65_535

pub type Refusal =
  | none_free(name: Text)
  | already_picked(name: Text, number: PortNumber, picked_for: Text)

pub fn Refusal.message(self) -> Text {
  match self {
    :none_free(name) => "{name}: no local port from {offset} to {last_port} is free"
    :already_picked(name, number, picked_for) =>
      "{name}: can't listen on port {number}: it was picked for {picked_for}"
  }
}

// A destination keeps its `earlier` pick. `reserve` is asked for each port that another could have,
// until it returns true, which means that it has got that port.
pub fn choose<E>(
  settings: Config,
  earlier: Picks,
  reserve: fn(Str, PortNumber) -> Bool fails E,
) -> Picks {
  var taken = Set<PortNumber>(), writers = Map<PortNumber, Text>()
  for name, listed in settings.destinations {
    number = listed.local_port else continue
    taken.add(number)
    writers[number] = name
  }

  var picks = Picks(), waiting = List<Name>()
  for name, listed in settings.destinations {
    if listed.local_port is not none { continue }
    if earlier.get(name) is some(number) {
      if writers.get(number) is some(writer) { fail Refusal.already_picked(writer, number, name) }
      taken.add(number)
      picks[name] = number
    } else {
      waiting.push(name)
    }
  }

  for name in waiting.sorted() {
    picks[name] = take_first_free(name, settings.destinations[name].port, edit taken, reserve)
  }

  picks
}

// A port that couldn't be reserved counts as taken too, so that it's only tried once.
fn take_first_free<E>(
  name: Str,
  target_port: PortNumber,
  edit taken: Set<PortNumber>,
  reserve: fn(Str, PortNumber) -> Bool fails E,
) -> PortNumber {
  var number: PortNumber = PortNumber.of(target_port + offset) else offset
  for _ in offset..=last_port {
    if not taken.has(number) {
      taken.add(number)
      if reserve(name, number) { return number }
    }

    number = if number == last_port { offset } else { number + 1 }
  }

  fail Refusal.none_free(name)
}
