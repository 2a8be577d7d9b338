// Finds out who holds the port that a helper was given, from what Linux shows in /proc.
import io
import net
import unix
import ./keeper { Run }
import ./plan { HopId }
import ./roster { OwnHelper }

pub type Holder =
  | helper    // The helper, or a process that it started.
  | stranger  // Another program.
  | nobody
  | hidden  // The system doesn't show enough to tell.

type Listener { number: Int, inode: Int, user: Int }

// How much of a table of sockets to read. Linux lists the listeners first, and a busy keeper's own
// connections add megabytes below them. A system that imitates Linux may mix them, so only the look
// that's repeated for each test stops early.
type Extent = top | whole

// The addresses that take a call to 127.0.0.1, as /proc spells them: itself and "any", by IPv4 and
// by IPv6.
const local_addresses: List<Text> = [
  "0100007F",
  "00000000",
  "0000000000000000FFFF00000100007F",
  "0000000000000000FFFF000000000000",
  "00000000000000000000000000000000",
]

const listening = "0A"
const root_user = 0

// Fails if it couldn't look just now, as when it's out of open files.
pub fn holder_of(number: net.Port, helper: Int) -> Holder {
  sockets = read_listeners(:whole) else return :hidden
  confirmed_holder(on_port(sockets, number), number, helper)
}

// Checks the ports of running helpers again and again.
pub type Watch {
  // The sockets that each hop's helper was last found to hold. Finding that costs the most.
  known: Map<HopId, List<Listener>>,
}

pub fn Watch.new() -> Watch { Watch { known: Map() } }

// Returns the runs whose ports another program holds. It fails as `holder_of` does.
pub fn Watch.lost(edit self, helpers: [OwnHelper]) -> List<Run> {
  sockets = read_listeners(:top) else return []
  var lost = List<Run>()
  for helper in helpers {
    current = on_port(sockets, helper.listens_at)
    if @known.get(helper.run.hop) == current { continue }
    match confirmed_holder(current, helper.listens_at, helper.process) {
      :helper => @known[helper.run.hop] = current
      :stranger => lost.push(helper.run)
      :nobody | :hidden => {}
    }
  }

  lost
}

// A helper may close its socket, or pass it to a child, while it's being looked for. So it's only a
// stranger's if it's still there, and a second search doesn't find it either.
fn confirmed_holder(sockets: List<Listener>, number: net.Port, helper: Int) -> Holder {
  holder = holder_among(sockets, helper)
  if holder is not :stranger { return holder }
  second = holder_among(sockets, helper)
  if on_port(read_listeners(:whole) else return :hidden, number) == sockets {
    second
  } else {
    :nobody
  }
}

fn holder_among(take unclaimed: List<Listener>, helper: Int) -> Holder {
  if unclaimed.is_empty() { return :nobody }

  // Most helpers hold the port themselves, which saves reading about every process.
  var is_hidden = not cross_off(edit unclaimed, helper)
  if not unclaimed.is_empty() {
    for process in family_of(helper) {
      if not cross_off(edit unclaimed, process) { is_hidden = true }
    }
  }

  if unclaimed.is_empty() { return :helper }

  // A daemon of root's may hold the port on the helper's behalf, as Docker's does.
  is_roots = Process.user() != root_user and unclaimed.all(socket => socket.user == root_user)
  if is_hidden or is_roots { :hidden } else { :stranger }
}

fn read_if_shown(file: Path) -> Text? {
  bytes = io.read(file) catch io.Error { reason: :missing | :denied, .. } { return none }
  bytes.utf8_lossy()
}

// Returns none if they aren't shown.
fn read_listeners(extent: Extent) -> List<Listener>? {
  ipv4 = try listeners_in("/proc/net/tcp", extent)
  ipv4 + (listeners_in("/proc/net/tcp6", extent) else [])
}

fn listeners_in(file: Path, extent: Extent) -> List<Listener>? {
  var rows = io.reader(file) catch io.Error { reason: :missing | :denied, .. } { return none }
  var found = List<Listener>()
  while rows.read_line() is some(bytes) {
    row = bytes.utf8_lossy()
    [_, local, _, state, _, _, _, user, _, inode, ..] = row.words().list() else continue
    if state == listening {
      found.push(parse_listener(local, user, inode) else continue)
    } else if extent is :top and state != "st" {  // That's the heading.
      break
    }
  }

  found
}

// Returns none if it doesn't take calls to 127.0.0.1.
fn parse_listener(local: Str, user: Str, inode: Str) -> Listener? {
  (address, some(number)) = local.cut(':') else return none
  if not local_addresses.has(address) { return none }
  Listener {
    number: try number.parse_digits(16),
    inode: try inode.to_int(),
    user: try user.to_int(),
  }
}

fn on_port(sockets: [Listener], number: net.Port) -> List<Listener> {
  sockets.filter(socket => socket.number == number.number())
}

// Removes the sockets that the process has open. Returns false if it's alive and they're hidden.
fn cross_off(edit sockets: List<Listener>, process: Int) -> Bool {
  inodes = open_inodes(process) else return parent_of(process) is none
  sockets.retain(socket => not inodes.has(socket.inode))
  true
}

// Returns none if they aren't shown, as under sudo or before Linux 5.14.
fn open_inodes(process: Int) -> List<Int>? {
  files: Path = "/proc/{process}/fdinfo"
  names = io.list_names(files) catch io.Error { reason: :missing | :denied, .. } { return none }
  var inodes = List<Int>()
  for name in names {
    details = io.read("{files}/{name}") catch io.Error(e) {
      if e.reason is :missing { continue }  // It has just been closed.
      if e.reason is :denied { return none }
      fail e
    }

    after = try details.cut_bytes("\nino:").1
    inodes.push(try after.cut('\n').0.trim().to_int())
  }

  inodes
}

// A helper's parent is the process that tracks its tree alone, and adopts its orphans.
fn family_of(helper: Int) -> List<Int> {
  tracker = parent_of(helper) else return []
  var children = Map<Int, List<Int>>()
  for process in io.list_names("/proc").filter_map(name => name.to_int()) {
    children.get_or_insert(parent_of(process) else continue, []).push(process)
  }

  var family = List<Int>(), parents: List<Int> = [tracker]
  while parents.pop() is some(parent) {
    found = children.swap_remove(parent) else continue
    family.extend(found)
    parents.extend(found)
  }

  family
}

// Returns none if the process has exited, even if it hasn't been waited for.
fn parent_of(process: Int) -> Int? {
  status = try read_if_shown("/proc/{process}/stat")

  // These follow the program's name, which is in parentheses and may have any characters.
  [state, parent, ..] = (try status.cut_last(')').1).words().list() else return none
  if state == "Z" { none } else { parent.to_int() }
}
