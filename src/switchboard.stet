// What the runner shares with the tasks that probe and relay: the plan, and each destination's
// route.
import tasks
import ./config { Endpoint, PortNumber, Timing }
import ./keeper { Edition, History, Keeper, Run, Version }
import ./plan { Plan }
import ./roster { Helper, Roster }

// A reload wakes both.
pub const routes_changed = tasks.Notify.new()
pub const reloaded = tasks.Notify.new()

pub shared port Switchboard = Lines {
  take_up,
  layout,
  timing,
  edition,
  destination_at,
  keeps_waiting,
  keeps_open,
  set_route,
  route_of,
}

pub type Lines { listing: Listing, routes: Map<Text, Run> }

// One edition of the config.
type Listing {
  layout: Frozen<Plan>,
  edition: Edition,
  positions: Map<PortNumber, Size>,  // Of the destination at each local port.
  histories: Map<Text, History>,
}

fn Listing.of(state: Keeper) -> Listing {
  var positions = Map<PortNumber, Size>(), histories = Map<Text, History>()
  for at, destination in state.plan.destinations {
    if state.plan.local_port_of(destination) is some(number) { positions[number] = at }
    histories[destination.name] = state.histories[at]
  }

  Listing { layout: Frozen.of(state.plan), edition: state.edition, positions, histories }
}

pub fn Lines.new(state: Keeper) -> Lines { Lines { listing: Listing.of(state), routes: Map() } }

// Follows a reload. The ports and the routes change in one step, so no connection gets a mix.
fn Lines.take_up(edit self, state: Keeper) {
  before = replace(edit @listing, Listing.of(state))
  @routes.retain((name, _) => {
    @listing.histories.get(name) is some(history) and history.keeps_open(before.edition)
  })

  routes_changed.wake_all()
  reloaded.wake_all()
}

// Ask again for each wait, so that it gets the timing of the latest reload.
fn Lines.layout(self) -> Frozen<Plan> { @listing.layout }

fn Lines.timing(self) -> Timing { @listing.layout.timing }

fn Lines.edition(self) -> Edition { @listing.edition }

// What a connection that comes to this local port now is for.
fn Lines.destination_at(self, local_port: PortNumber) -> (Version, Endpoint)? {
  destination = @listing.layout.destinations[try @listing.positions.get(local_port)]
  (Version { name: destination.name, edition: @listing.edition }, destination.target)
}

fn Lines.keeps_waiting(self, called: Version) -> Bool {
  @listing.histories.get(called.name) is some(history) and history.keeps_waiting(called.edition)
}

fn Lines.keeps_open(self, reached: Version) -> Bool {
  @listing.histories.get(reached.name) is some(history) and history.keeps_open(reached.edition)
}

// `last` is the last hop of the chain that the destination uses.
fn Lines.set_route(edit self, destination: Size, last: Run?) {
  name = @listing.layout.destinations[destination].name
  if last is some(run) { @routes[name] = run } else { @routes.swap_remove(name) }

  routes_changed.wake_all()
}

fn Lines.route_of(self, name: Str) -> Run? { @routes.get(name) }

// Where the destination's new connections go. A route never leads to a later run than was tested.
pub fn helper_of_route(name: Str) -> Helper? {
  run = try Switchboard.route_of(name)
  Helper { run, listens_at: try Roster.port_of_run(run) }
}
