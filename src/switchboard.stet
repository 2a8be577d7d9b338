// What the runner shares with the tasks that probe and relay: the plan, where each helper listens,
// and which helper each destination's connections go to.
import net
import tasks
import ./config { Endpoint, PortNumber, Timing }
import ./keeper { Edition, History, Keeper, Run, Version }
import ./plan { HopId, Plan }

// A reload wakes both.
pub const routes_changed = tasks.Notify.new()
pub const reloaded = tasks.Notify.new()

pub shared port Switchboard = Lines {
  take_up,
  layout,
  timing,
  edition,
  destination_at,
  keeps_waiting,
  keeps_open,
  plug,
  note_stop,
  port_in_service,
  unplug,
  is_taken,
  helper_of_hop,
  port_of_run,
  set_process,
  own_helper,
  set_route,
  helper_of_route,
}

pub data Helper { run: Run, listens_at: net.Port }

// A helper that runs its host's own `command`.
pub data OwnHelper { run: Run, listens_at: net.Port, process: Int }

pub type Lines {
  listing: Listing,
  helpers: Map<HopId, Helper>,
  processes: Map<HopId, Int> = Map(),
  stopping: Set<HopId> = Set(),
  routes: Map<Text, Run>,
}

// One edition of the config.
type Listing {
  layout: Frozen<Plan>,
  edition: Edition,
  positions: Map<PortNumber, Size>,  // Of the destination at each local port.
  histories: Map<Text, History>,
}

fn Listing.of(state: Keeper) -> Listing {
  var positions = Map<PortNumber, Size>(), histories = Map<Text, History>()
  for at, destination in state.plan.destinations {
    if state.plan.local_port_of(destination) is some(number) { positions[number] = at }
    histories[destination.name] = state.histories[at]
  }

  Listing { layout: Frozen.of(state.plan), edition: state.edition, positions, histories }
}

pub fn Lines.new(state: Keeper) -> Lines {
  Lines { listing: Listing.of(state), helpers: Map(), routes: Map() }
}

// Follows a reload. The ports and the routes change in one step, so no connection gets a mix.
fn Lines.take_up(edit self, state: Keeper) {
  before = replace(edit @listing, Listing.of(state))
  @routes.retain((name, _) => {
    @listing.histories.get(name) is some(history) and history.keeps_open(before.edition)
  })

  routes_changed.wake_all()
  reloaded.wake_all()
}

// Ask again for each wait, so that it gets the timing of the latest reload.
fn Lines.layout(self) -> Frozen<Plan> { @listing.layout }

fn Lines.timing(self) -> Timing { @listing.layout.timing }

fn Lines.edition(self) -> Edition { @listing.edition }

// What a connection that comes to this local port now is for.
fn Lines.destination_at(self, local_port: PortNumber) -> (Version, Endpoint)? {
  destination = @listing.layout.destinations[try @listing.positions.get(local_port)]
  (Version { name: destination.name, edition: @listing.edition }, destination.target)
}

fn Lines.keeps_waiting(self, called: Version) -> Bool {
  @listing.histories.get(called.name) is some(history) and history.keeps_waiting(called.edition)
}

fn Lines.keeps_open(self, reached: Version) -> Bool {
  @listing.histories.get(reached.name) is some(history) and history.keeps_open(reached.edition)
}

fn Lines.plug(edit self, run: Run, listens_at: net.Port) {
  @helpers[run.hop] = Helper { run, listens_at }
}

fn Lines.note_stop(edit self, hop: HopId) { @stopping.add(hop) }

// Returns none once that run's helper has been told to stop, though it may answer for a while yet.
fn Lines.port_in_service(self, run: Run) -> net.Port? {
  if @stopping.has(run.hop) { none } else { @port_of_run(run) }
}

fn Lines.unplug(edit self, hop: HopId) {
  @stopping.swap_remove(hop)
  @helpers.swap_remove(hop)
  @processes.swap_remove(hop)
}

fn Lines.is_taken(self, number: net.Port) -> Bool {
  @helpers.any((_, helper) => helper.listens_at == number)
}

fn Lines.helper_of_hop(self, hop: HopId) -> Helper? { @helpers.get(hop) }

// Returns none once that run's helper has exited, even if the hop has a new one.
fn Lines.port_of_run(self, run: Run) -> net.Port? {
  helper = try @helpers.get(run.hop)
  if helper.run == run { helper.listens_at } else { none }
}

fn Lines.set_process(edit self, hop: HopId, process: Int) { @processes[hop] = process }

// Returns none for ssh, and once that run's helper has exited.
fn Lines.own_helper(self, run: Run) -> OwnHelper? {
  OwnHelper { run, listens_at: try @port_of_run(run), process: try @processes.get(run.hop) }
}

// `last` is the last hop of the chain that the destination uses.
fn Lines.set_route(edit self, destination: Size, last: Run?) {
  name = @listing.layout.destinations[destination].name
  if last is some(run) { @routes[name] = run } else { @routes.swap_remove(name) }

  routes_changed.wake_all()
}

fn Lines.helper_of_route(self, name: Str) -> Helper? {
  run = try @routes.get(name)
  Helper { run, listens_at: try @port_of_run(run) }
}
