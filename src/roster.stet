// The helpers that have been launched and have yet to exit, for the tasks that call them. Each has
// one entry, which only helpers.stet changes.
import net
import tasks
import ./helpers { Control }
import ./keeper { Run }
import ./plan { HopId }

const stop_noted = tasks.Notify.new()

pub shared port Roster = Entries {
  add,
  note_stop,
  remove,
  hops,
  is_taken,
  helper_of_hop,
  port_of_run,
  port_in_service,
  kind_of,
  own_helper,
}

pub data Helper { run: Run, listens_at: net.Port }

pub type Kind =
  | ssh(Control)
  | own(process: Int?)  // The host's own `command`. It has no process if it couldn't be started.

// A running helper of the kind `own`.
pub data OwnHelper { run: Run, listens_at: net.Port, process: Int }

type Entry { helper: Helper, kind: Kind, is_stopping: Bool = false }

pub type Entries { by_hop: Map<HopId, Entry> = Map() }

pub fn Entries.new() -> Entries { Entries {} }

fn Entries.add(edit self, run: Run, listens_at: net.Port, take kind: Kind) {
  @by_hop[run.hop] = Entry { helper: Helper { run, listens_at }, kind }
}

fn Entries.note_stop(edit self, hop: HopId) {
  @by_hop[hop].is_stopping = true
  stop_noted.wake_all()
}

fn Entries.remove(edit self, hop: HopId) { @by_hop.swap_remove(hop) }

fn Entries.hops(self) -> List<HopId> { @by_hop.keys() }

// Whether a helper has been given this port, even if it hasn't opened it yet.
fn Entries.is_taken(self, number: net.Port) -> Bool {
  @by_hop.any((_, entry) => entry.helper.listens_at == number)
}

fn Entries.helper_of_hop(self, hop: HopId) -> Helper? { @by_hop.get(hop)?.helper }

// Returns none once that run's helper has exited, even if the hop has a new one.
fn Entries.port_of_run(self, run: Run) -> net.Port? {
  helper = try @helper_of_hop(run.hop)
  if helper.run == run { helper.listens_at } else { none }
}

// Also returns none once the helper has been told to stop, though it may answer for a while yet.
fn Entries.port_in_service(self, run: Run) -> net.Port? {
  if (try @by_hop.get(run.hop)).is_stopping { none } else { @port_of_run(run) }
}

fn Entries.kind_of(self, hop: HopId) -> Kind { @by_hop[hop].kind }

// Returns none for ssh, and once that run's helper has exited.
fn Entries.own_helper(self, run: Run) -> OwnHelper? {
  listens_at = try @port_of_run(run)
  :own(some(process)) = @by_hop[run.hop].kind else return none
  OwnHelper { run, listens_at, process }
}

// Returns once that run's helper has been told to stop, or the task is canceled.
pub fn wait_for_stop(run: Run) {
  _ = stop_noted.wait_until(() => Roster.port_in_service(run) is none)
}
