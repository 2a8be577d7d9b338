// The ports that the keeper listens on. Each is held for as long as the plan has a use for it.
import net
import queue
import tasks
import ./clients
import ./config { Config, PortNumber }
import ./doors
import ./listeners
import ./picks
import ./plan { HopId, Picks, Plan }

// A local port is known by its number, so it stays open if it passes to another destination.
type Purpose = local(PortNumber) | door(HopId)

pub type Listener { purpose: Purpose, socket: net.Conn }

pub type Ports { held: Map<Purpose, net.Conn> }

pub data NotOpened { message: Text }

// A port that's held, and isn't served yet.
pub type NewPort { purpose: Purpose, socket: net.ConnId }

pub shared port NewPorts = queue.Queue<NewPort> { handle }

fn new_ports(take request: queue.Request<NewPort>) -> queue.Response<NewPort> {
  NewPorts.handle(request)
}

pub fn Ports.new() -> Ports { Ports { held: Map() } }

// Opens the config's local ports that aren't held yet, and picks those that it leaves out. They
// close again unless they're taken up. A helper may have been given a port that it hasn't opened
// yet.
pub fn Ports.open_local(
  self,
  settings: Config,
  earlier: Picks,
  is_for_helper: fn(net.Port) -> Bool,
) -> (List<Listener>, Picks) {
  var opened = List<Listener>()
  for name, destination in settings.destinations {
    number = destination.local_port else continue
    if @reserve(number, edit opened) is some(cause) { fail not_opened(name, number, cause) }
  }

  chosen = picks.choose(settings, earlier, (name, number) => {
    if is_for_helper(net.Port(number)) { return false }
    match @reserve(number, edit opened) {
      none => true
      some(:in_use | :denied) => false

      // The next port would fare no better.
      some(cause) => fail not_opened(name, number, cause)
    }
  }) catch picks.Refusal(refusal) {
    fail NotOpened { message: refusal.message() }
  }

  (opened, chosen)
}

// Returns none if the port was held already, or has been added to `opened`.
fn Ports.reserve(self, number: PortNumber, edit opened: List<Listener>) -> net.ListenError? {
  purpose = Purpose.local(number)
  if @held.has(purpose) { return none }
  socket = listeners.open(net.Port(number)) catch cause { return cause }
  opened.push(Listener { purpose, socket })
  none
}

fn not_opened(name: Str, number: PortNumber, cause: net.ListenError) -> NotOpened {
  NotOpened { message: "{name}: {cause.error("127.0.0.1", net.Port(number))}" }
}

// Opens the doors of the plan's hops in the same way.
pub fn Ports.open_doors(self, layout: Plan) -> List<Listener> {
  var opened = List<Listener>()
  for purpose in doors_of(layout) {
    if @held.has(purpose) { continue }
    socket = listeners.open_free() catch e { fail NotOpened { message: "{e}" } }
    opened.push(Listener { purpose, socket })
  }

  opened
}

// Every hop of a chain has one, but for the first.
fn doors_of(layout: Plan) -> Set<Purpose> {
  var wanted = Set<Purpose>()
  for destination in layout.destinations {
    for chain in destination.chains { wanted.extend(chain[1..].map(hop => Purpose.door(hop))) }
  }

  wanted
}

// Serves the ports that were opened for this plan, and closes those that it has no use for. That
// leaves the connections that came by them as they are.
pub fn Ports.take_up(edit self, layout: Plan, take opened: List<Listener>) {
  var wanted = doors_of(layout)
  for destination in layout.destinations {
    if layout.local_port_of(destination) is some(number) { wanted.add(:local(number)) }
  }

  @held.retain((purpose, _) => wanted.has(purpose))
  for listener in take opened {
    Listener { purpose, socket } = take listener
    _ = queue.put(new_ports, NewPort { purpose, socket: socket.id() })
    @held[purpose] = socket
  }
}

pub fn Ports.door_of(self, hop: HopId) -> Int? {
  listeners.port_of(try @held.get(:door(hop))).number()
}

// Serves each port that's taken up, until the task is canceled.
pub fn serve() {
  tasks.workers(
    max_tasks: tasks.unlimited,
    () => queue.pop(new_ports),
    added => {
      match added.purpose {
        :local(number) => clients.serve(added.socket, number)
        :door(hop) => doors.serve(added.socket, hop)
      }
    },
  )
}
