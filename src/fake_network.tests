// Hosts and services for the scenario tests, and a stand-in for ssh that reaches them.
//
// Every address greets its caller with the way that the call took, as in "east > inner > db", and
// then echoes what it's sent, except that `archive` takes an upload and answers with its size, and
// `dump` sends as many bytes as it's asked for.
import exec
import io
import net
import sockets
import system
import tasks

// What's frozen takes calls and never answers them.
pub type Health = fine | down | frozen

const changed = tasks.Notify.new()

pub shared port Network = FakeNetwork {
  set,
  health_of,
  set_lag,
  lag_of,
  set_speed,
  cross,
  note_call,
  call_times,
  note_launch,
  launches,
  note_rival,
  rivals,
}

pub type FakeNetwork {
  health: Map<Text, Health> = Map(),
  lags: Map<Text, Duration> = Map(),
  links: Map<Text, Link> = Map(),
  calls: Map<Text, List<MonotonicTime>> = Map(),
  launched: List<Text> = [],
  doubled: List<Text> = [],
}

// The link to a host, which carries one thing at a time.
type Link { bytes_per_second: Int, free_at: MonotonicTime = MonotonicTime.distant_past() }

pub fn FakeNetwork.new() -> FakeNetwork { FakeNetwork {} }

fn FakeNetwork.set(edit self, address: Str, health: Health) {
  @health[address] = health
  changed.wake_all()
}

fn FakeNetwork.health_of(self, address: Str) -> Health { @health.get(address) else :fine }

// New calls to or through this address wait this long, as they do behind a transfer on a slow link.
fn FakeNetwork.set_lag(edit self, host: Str, lag: Duration) { @lags[host] = lag }

fn FakeNetwork.lag_of(self, host: Str) -> Duration { @lags.get(host) else 0s }

fn FakeNetwork.set_speed(edit self, host: Str, bytes_per_second: Int) {
  @links[host] = Link { bytes_per_second }
}

// Queues this many bytes for the host, and returns how soon they'll be there.
fn FakeNetwork.cross(edit self, host: Str, bytes: Int, now: MonotonicTime) -> Duration {
  edit link = @links.get(host) else return 0s
  link.free_at = max(link.free_at, now) + 1s * bytes / link.bytes_per_second
  link.free_at - now
}

fn FakeNetwork.note_call(edit self, path: Str, now: MonotonicTime) {
  @calls.get_or_insert(path, []).push(now)
}

// When each call came to this hop's helper.
fn FakeNetwork.call_times(self, path: Str) -> List<MonotonicTime> { @calls.get(path) else [] }

fn FakeNetwork.note_launch(edit self, path: Str) { @launched.push(path) }

// The hops that have connected so far, in order.
fn FakeNetwork.launches(self) -> List<Text> { @launched }

fn FakeNetwork.note_rival(edit self, path: Str) { @doubled.push(path) }

// The hops that got a helper while they still had one. Two keepers at once also count.
fn FakeNetwork.rivals(self) -> List<Text> { @doubled }

// A hop's helper holds this port for as long as it lives, which shows its end even if it's killed.
fn lock_port(path: Str) -> net.Port {
  first = Network.launches().find_where(known => known == path) else panic("it has been launched")
  net.Port(9000 + first)
}

pub fn is_held(number: net.Port) -> Bool {
  _ = net.listen("127.0.0.1", number) catch _ { return true }
  false
}

// The hops that have a connected helper now.
pub fn running() -> Set<Text> {
  Set.of(Network.launches().filter(path => is_held(lock_port(path))))
}

fn wait_while_frozen(path: Str) -> Bool {
  changed.wait_until(
    () => path.split_text(" > ").all(address => Network.health_of(address) is not :frozen)
  )
}

pub fn read_line(connection: net.Conn) -> Text? {
  var line = List<u8>()
  while line.last() != '\n' {
    if Net.read(connection, edit line, 1) is not :ok(_) { return none }
  }

  line.utf8_lossy().trim()
}

fn read_exactly(connection: net.Conn, count: Int) -> List<u8>? {
  var bytes = List<u8>()
  while bytes.size < count {
    if Net.read(connection, edit bytes, count - bytes.size) is not :ok(_) { return none }
  }

  bytes
}

// Offers SOCKS5 as the hop at the end of `path` would, until the task is canceled.
pub fn serve_socks(listener: net.Conn, path: Str) {
  tasks.workers(
    () => listener.next_client(),
    client => {
      Network.note_call(path, Clock.monotonic())
      _ = read_exactly(client, 3) else return
      _ = Net.write(client, [5, 0])
      header = read_exactly(client, 5) else return
      rest = read_exactly(client, Int(header[4]) + 2) else return
      address = rest[..rest.size - 2].utf8_lossy()
      reached = "{path} > {address}"
      for host in path.split_text(" > ") { _ = tasks.sleep(Network.lag_of(host)) }
      send_along(path, bytes: 0)
      _ = tasks.sleep(Network.lag_of(address))
      if not wait_while_frozen(reached) or Network.health_of(address) is :down { return }
      _ = Net.write(client, concat([[5, 0, 0, 1, 0, 0, 0, 0, 0, 0], "{reached}\n"]))
      tasks.idle_write_timeout(1h, () => {
        if address == archive {
          take_upload(client, path)
        } else if address == dump {
          send_dump(client, path)
        } else {
          echo(client)
        }
      }) catch _ {}
    },
  )
}

fn send_along(path: Str, bytes: Int) {
  for host in path.split_text(" > ") {
    _ = tasks.sleep(Network.cross(host, bytes, Clock.monotonic()))
  }
}

pub const archive = "archive.internal"

// How much of one connection's data ssh lets be on the way.
const window = 2 << 20

// The helper's buffers swallow it all at once, so the keeper never sees it move.
fn take_upload(client: net.Conn, path: Str) {
  var size = 0
  while client.next() is some(bytes) { size += bytes.size }
  for sent in 0..size by window { send_along(path, min(window, size - sent)) }
  if wait_while_frozen(path) { client.add("{size}\n") }
}

pub const dump = "dump.internal"

const packet = 32 << 10

// The host keeps a window of it on the way, which takes up the link whether or not it's read.
fn send_dump(client: net.Conn, path: Str) {
  var unsent = (read_line(client) else return).to_int() else panic("it's asked for a size")
  var on_the_way = Deque<(Int, MonotonicTime)>()
  first = path.cut(' ').0
  _ = tasks.sleep(10ms)  // A call that's made just after the request gets ahead of the answer.
  loop {
    while unsent > 0 and on_the_way.size < window / packet {
      (size, now) = (min(unsent, packet), Clock.monotonic())
      on_the_way.push_back((size, now + Network.cross(first, size, now)))
      unsent -= size
    }

    (size, arrival) = on_the_way.pop_front() else return
    _ = tasks.sleep(arrival - Clock.monotonic())
    if not wait_while_frozen(path) { return }
    client.add(List.filled(size, u8(7)))
  }
}

fn echo(client: net.Conn) {
  while client.next() is some(bytes) { client.add(bytes) }
}

// A simulated program can't get a connection as its input, so this hands it over as descriptor 3.
pub data InputAsExtraFd {}

pub InputAsExtraFd is Exec {
  fn spawn(self, run: exec.Command, options: exec.Start) -> Exec.spawn {
    moved = if options.input is :conn(uplink) {
      exec.Start { ..options, input: :discard, output: :discard, extra_fds: [uplink] }
    } else {
      options
    }

    :started(child) = exec.start(run, moved) else return :not_runnable
    :started(child)
  }

  // These can't be forwarded, and the keeper doesn't use them.
  fn find(self, _run: exec.Command, _options: exec.Start) -> Exec.find { panic("unused") }
  fn replace(self, _run: exec.Command, _options: exec.Start) -> Exec.replace { panic("unused") }

  forward report_invalid, stream, wait, wait_without_reaping, defer_reaping
  forward killed_leftovers, wait_for_any, has_ended, resource_usage, signal, attach_to_task, pid
  forward standard_stream, inherited, open_stream, adopt_orphans, adopted, unreaped, take_adopted
  forward signal_adopted, reap, modes, set_modes, resize, window_size, control_line, line_status
  forward foreground, set_foreground, reclaim_foreground, pipe, open_terminal, terminal_name
  forward from_file, from_file_at_end, sandbox_replacement
}

// The main of a stand-in for ssh. A later hop really connects through its door, learns the way that
// it came from the greeting, and exits when that connection ends or its host goes down.
pub fn ssh() -> u8 {
  words = Env.args().map(word => "{word}")
  host = words[words.size - 1]
  if words.has("-G") {
    Console.print("host {host}\nhostname {host}\nport 22")
    return 0
  }

  control = system.any_path(word_after("-S", words))
  if words.has("-O") {
    return ask_for_port(control, word_after("-D", words)) catch _ { 255 }
  }

  var path = copy host, uplink: net.Conn? = none
  if words.has("ProxyCommand=-") {
    :stream(door) = Sockets.inherited(0) else panic("a later hop is given its way in")
    path = read_line(door) else return io.report(255, "Connection closed")
    uplink = door
  }

  _ = wait_while_frozen(path)
  if Network.health_of(host) is :down { return io.report(255, "Connection refused") }
  Network.note_launch(path)
  lock: net.Conn? = net.listen("127.0.0.1", lock_port(path)) catch _ { none }
  if lock is none { Network.note_rival(path) }
  _ = tasks.race(
    () => serve_when_asked(control, path) catch _ {},
    () => changed.wait_until(() => Network.health_of(host) is :down),
    () => if uplink is some(door) {
      _ = Net.wait_for_close(door)
    } else {
      _ = tasks.sleep(forever)
    },
  )

  io.report(255, "Connection closed")
}

// While this is down, no helper can open its port.
pub const local_ports = "local ports"

// Like ssh, it stays connected if it can't open the port that it's asked for.
fn serve_when_asked(control: Path, path: Str) {
  requests = net.listen_at(control)
  while Net.accept(requests) is :ok(asker) {
    address = read_line(asker) else continue
    if Network.health_of(local_ports) is :down { continue }
    listener = net.listen("127.0.0.1", port_in(address)) catch _ { continue }
    asker.add("open\n")
    serve_socks(listener, path)
  }
}

fn ask_for_port(control: Path, address: Str) -> u8 {
  running_ssh = net.connect_at(control)
  running_ssh.add("{address}\n")
  if read_line(running_ssh) == "open" { 0 } else { 255 }
}

fn word_after(option: Str, words: [Text]) -> Text {
  words[(words.find_where(word => word == option) else panic("no {option}")) + 1]
}

fn port_in(word: Str) -> net.Port {
  net.Port(word.trim_prefix("127.0.0.1:").to_int() else panic("not a port"))
}
