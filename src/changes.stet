// Works out what an edit of the config has changed. `after` is always a revision of `before`, so
// their hops have the same ids.
import json { Json }
import ./config { PortNumber }
import ./plan { Chain, Destination, HopId, Picks, Plan }

pub type Kind = added | changed | removed | picked(PortNumber)

pub data Change is Json { name: Text, kind: Kind }

pub fn Change.line(self) -> Text {
  match @kind {
    :added => "{@name}: added"
    :changed => "{@name}: changed"
    :removed => "{@name}: removed"
    :picked(number) => "{@name}: picked port {number}"
  }
}

// Whether the hop's host, and every host before it, has the same settings.
pub fn is_same_hop(id: HopId, before: Plan, after: Plan) -> Bool {
  after.hops[id].path.all(name => before.hosts.get(name) == after.hosts.get(name))
}

pub fn has_same_hops(chain: Chain, before: Plan, after: Plan) -> Bool {
  chain.all(id => is_same_hop(id, before, after))
}

// Whether it has the same settings, and so has each host of its chains.
pub fn is_same_destination(was: Destination, now: Destination, before: Plan, after: Plan) -> Bool {
  was == now and now.chains.all(chain => has_same_hops(chain, before, after))
}

// The destinations that differ, sorted by name, each followed by any port that was picked for it.
pub fn between(before: Plan, after: Plan) -> List<Change> {
  var dropped = Map.of(before.destinations, was => (was.name, was)), changes = List<Change>()
  for now in after.destinations {
    match dropped.swap_remove(now.name) {
      none => changes.push(Change { name: now.name, kind: :added })
      some(was) => if not is_same_destination(was, now, before, after) {
        changes.push(Change { name: now.name, kind: :changed })
      }
    }
  }

  for name, _ in dropped { changes.push(Change { name, kind: :removed }) }
  changes.append(new_picks(before.picks, after.picks))
  changes.sorted_by(change => change.name[..])
}

// The picks that weren't there before, sorted by name.
pub fn new_picks(before: Picks, after: Picks) -> List<Change> {
  after
    .filter_map((name, number) => {
      if before.get(name) == number { none } else { Change { name, kind: :picked(number) } }
    })
    .sorted_by(change => change.name[..])
}
