// What the runner shares with the tasks that probe and relay: where each helper listens, which
// helper each destination's connections go to, and what data each hop is carrying.
import net
import tasks
import ./keeper { Run }
import ./plan { HopId }

pub const route_found = tasks.Notify.new()

pub shared port Switchboard = Lines {
  plug,
  unplug,
  is_taken,
  helper_of_hop,
  port_of_run,
  set_process,
  own_helper,
  set_route,
  helper_of_route,
  note_data,
  last_data,
  set_sent_by,
  sent_by,
}

pub data Helper { run: Run, listens_at: net.Port }

// A helper that runs its host's own `command`.
pub data OwnHelper { run: Run, listens_at: net.Port, process: Int }

pub type Lines {
  helpers: Map<HopId, Helper>,
  processes: Map<HopId, Int> = Map(),
  routes: Map<Size, Run>,
  data_times: Map<HopId, MonotonicTime>,
  upload_ends: Map<HopId, MonotonicTime> = Map(),
}

pub fn Lines.new() -> Lines { Lines { helpers: Map(), routes: Map(), data_times: Map() } }

fn Lines.plug(edit self, run: Run, listens_at: net.Port) {
  @helpers[run.hop] = Helper { run, listens_at }
}

fn Lines.unplug(edit self, hop: HopId) {
  @helpers.swap_remove(hop)
  @processes.swap_remove(hop)
  @upload_ends.swap_remove(hop)
}

fn Lines.is_taken(self, number: net.Port) -> Bool {
  @helpers.any((_, helper) => helper.listens_at == number)
}

fn Lines.helper_of_hop(self, hop: HopId) -> Helper? { @helpers.get(hop) }

// Returns none once that run's helper has exited, even if the hop has a new one.
fn Lines.port_of_run(self, run: Run) -> net.Port? {
  helper = try @helpers.get(run.hop)
  if helper.run == run { helper.listens_at } else { none }
}

fn Lines.set_process(edit self, hop: HopId, process: Int) { @processes[hop] = process }

// Returns none for ssh, and once that run's helper has exited.
fn Lines.own_helper(self, run: Run) -> OwnHelper? {
  OwnHelper { run, listens_at: try @port_of_run(run), process: try @processes.get(run.hop) }
}

// `last` is the last hop of the chain that the destination uses.
fn Lines.set_route(edit self, destination: Size, last: Run?) {
  if last is some(run) {
    @routes[destination] = run
    route_found.wake_all()
  } else {
    @routes.swap_remove(destination)
  }
}

fn Lines.helper_of_route(self, destination: Size) -> Helper? {
  run = try @routes.get(destination)
  Helper { run, listens_at: try @port_of_run(run) }
}

// Notes that data has come back through these hops.
fn Lines.note_data(edit self, way: [HopId], now: MonotonicTime) {
  for hop in way { @data_times[hop] = now }
}

fn Lines.last_data(self, hop: HopId) -> MonotonicTime? { @data_times.get(hop) }

fn Lines.set_sent_by(edit self, hop: HopId, time: MonotonicTime) { @upload_ends[hop] = time }

// When all that the hop's helper has been given is reckoned to have reached its host.
fn Lines.sent_by(self, hop: HopId) -> MonotonicTime {
  @upload_ends.get(hop) else MonotonicTime.distant_past()
}
