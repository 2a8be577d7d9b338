// Starts and stops the helper processes.
import children
import codec
import exec
import file_details
import io
import net
import printf
import streams
import unix
import ./command
import ./config { Host }
import ./jumps { Jump, setting }
import ./keeper { Run }
import ./listeners
import ./plan { HopId }
import ./roster { Kind, Roster }
import ./socks { Target }
import ./traffic { Traffic }

// How long a helper has between SIGTERM and SIGKILL.
pub const grace = 2s

// How much to keep of what a helper prints, to explain its exit.
const kept_bytes = 1000

// This is two for each connection that one port can have. Some programs crawl under a huge limit.
const most_files = 1 << 17

pub data Exit { hop: HopId, reason: Text }

pub type Helpers {
  running: children.Children<HopId>,
  printed: Map<HopId, streams.Tail>,
  inquiries: Map<HopId, Inquiry> = Map(),
}

// A first hop whose ssh has yet to start. Its process for now is an `ssh -G`, which prints the
// settings of the last jump that's been found, or of the host. That can take any time.
type Inquiry { host: Host, way: List<Jump> = [], settings: List<u8> = [] }

// A private folder for the socket at which one ssh takes requests.
pub type Control { folder: Path }

pub type PortState = pending | open | unavailable

// The helpers aren't sent any input, so they need no room to queue it.
pub fn Helpers.new() -> Helpers {
  Helpers { running: children.Children<HopId>.new(0), printed: Map() }
}

// A program that can't be started is reported by `next_exit`, like one that exits.
pub fn Helpers.launch(edit self, run: Run, host: Host, door: Int?) -> Kind {
  listen = listeners.port_of(listeners.open_free())
  (kind, started): (Kind, exec.StartResult) = if host.command is some(words) {
    own = start(command.own_words(words, host, listen.number(), door), none)
    (:own(process_of(own)), own)
  } else if door is some(number) {
    uplink = net.connect("127.0.0.1", net.Port(number))
    control = Control.new()
    (
      :ssh(control),
      start(command.ssh_words(host, control.socket().display(), is_behind: true), uplink),
    )
  } else {
    control = Control.new()
    @inquiries[run.hop] = Inquiry { host }
    (:ssh(control), start(command.settings_words(host, is_behind: false), none))
  }

  Roster.add(run, listen, kind)
  @track(run.hop, started)
  kind
}

fn process_of(started: exec.StartResult) -> Int? {
  :started(child) = started else return none
  process = Exec.pid(child.id())
  if process == 0 { none } else { process }
}

fn Helpers.track(edit self, hop: HopId, take started: exec.StartResult) {
  if not @running.add(hop, started, stop: exec.StopOptions { grace }) {
    panic("a hop isn't launched until its last helper has exited")
  }
}

// Once `ssh -G` has ended, this asks about the next jump, or else starts the hop's ssh. If the
// config was refused, that ssh says why.
fn Helpers.follow_up(edit self, hop: HopId, take inquiry: Inquiry) {
  Inquiry { host, way, settings } = take inquiry
  said = settings.utf8_lossy()
  next = if way.last() is some(last) { Jump.of(said, last.program) } else { Jump.of(said) }
  found = if next is some(jump) { way + [jump] } else { way }
  if next?.settings_words(said) is some(words) {
    @inquiries[hop] = Inquiry { host, way: found }
    return @track(hop, start(words, none))
  }

  :ssh(control) = Roster.kind_of(hop) else panic("only ssh has an inquiry")
  @track(
    hop,
    start(command.ssh_words(host, control.socket().display(), is_behind: false, way: found), none),
  )
}

// An `uplink` becomes the helper's input and output.
fn start(words: [Text], take uplink: net.Conn?) -> exec.StartResult {
  // As a tree, a helper that's a script takes its own children with it, however the keeper ends.
  var options = exec.Start { output: :pipe, error: :same_as_output, group: :tree(0s) }
  options.limits = file_limits()
  if uplink is some(call) {
    options.input = :conn(call.id())
    options.output = :conn(call.id())
    options.error = :pipe
    options.input_permit = exec.any_input()  // ssh reads it as it would read its host.
  }

  exec.start(exec.any_program(words[0], words[1..]), options)
}

// A helper that ran out of open files before the keeper would seem silent. Left alone, it gets the
// limit that the keeper started with, and not the higher one that the keeper runs under.
fn file_limits() -> List<exec.ResourceLimit> {
  :ok(soft, hard) = Process.resource_limit(:files) else return []
  [exec.ResourceLimit { resource: :files, soft: min(soft, most_files), hard }]
}

// It isn't in $TMPDIR, since a socket's path has to be short, and ssh would expand a % in it.
// Nobody else can make it first: its name can't be guessed, and one that exists is refused.
fn Control.new() -> Control {
  folder: Path = "/tmp/tunnel-keeper-{codec.hex(Random.bytes(16))}"
  file_details.make_folder(folder, 0o700, durable: false)
  Control { folder }
}

fn Control.socket(self) -> Path { "{@folder}/ssh" }

// A folder that's left behind does no harm, since its name is never used again.
fn Control.remove(self) {
  as_cleanup(() => io.remove_tree(@folder, durable: false)) catch _ {}
}

// Asks ssh to listen on its port. It's pending if ssh hasn't connected yet, or couldn't be asked.
pub fn Control.open_port(self, host: Host, listen: net.Port, timeout: Duration) -> PortState {
  if not (io.exists(@socket()) catch _ { false }) { return :pending }
  words = command.open_port_words(host, @socket().display(), listen.number())
  options = exec.Start { output: :discard, error: :discard }
  asked = exec.run(exec.any_program(words[0], words[1..]), options, timeout) catch _ {
    return :pending
  }

  // The socket would let any of the user's programs open a session on the host. Its folder has to
  // stay ours, since ssh removes whatever is at this path when it exits.
  io.remove(@socket(), durable: false) catch _ {}
  if asked.status is :exited(0) { :open } else { :unavailable }
}

// Where the hop before this host has to connect to it. For ssh, that's up to the user's ssh config
// as it is now, which can take any time to read. Returns none if ssh doesn't say.
pub fn locate(host: Host) -> Target? {
  if host.command is not none { return Target.of(host.endpoint()) }
  words = command.settings_words(host, is_behind: true)
  options = exec.Start { error: :discard }  // The helper itself says what's wrong with the config.
  asked = exec.run(exec.any_program(words[0], words[1..]), options) catch _ { return none }
  settings = (try asked.output_if_ok()).utf8_lossy()
  Target {
    name: try socks.Name.of(try setting("hostname", settings)),
    port: try config.PortNumber.of(try (try setting("port", settings)).to_int()),
  }
}

pub fn Helpers.stop(edit self, hop: HopId) {
  @inquiries.swap_remove(hop)
  Roster.note_stop(hop)
  @running.stop(hop)
}

pub fn Helpers.stop_all(edit self) {
  @running.stop_all()
  for hop in Roster.hops() { clear_away(hop) }
}

// Waits until `next_exit` may have something, or the task is canceled.
pub fn Helpers.wait(edit self) { @running.wait() }

pub fn Helpers.next_exit(edit self) -> Exit? {
  while @running.next() is some(event) {
    match event {
      :output(hop, bytes) if @inquiries.has(hop) => @inquiries[hop].settings.extend(bytes)
      :output(hop, bytes) | :error(hop, bytes) => {
        @printed.get_or_insert(hop, streams.Tail.new(kept_bytes)).add(bytes)
      }
      :writable(_) => {}
      :exited(hop, ending) => {
        if @inquiries.swap_remove(hop) is some(inquiry) {
          @follow_up(hop, inquiry)
          continue
        }

        clear_away(hop)
        var reason = describe(ending.status)
        if @printed.swap_remove(hop) is some(tail) and last_line(tail.bytes()) is some(line) {
          reason.add(" ({line})")
        }

        return Exit { hop, reason }
      }
    }
  }

  none
}

// Forgets a helper that has gone.
fn clear_away(hop: HopId) {
  kind = Roster.kind_of(hop)
  Roster.remove(hop)
  Traffic.forget_upload(hop)
  if kind is :ssh(control) { control.remove() }
}

fn describe(status: exec.ExitStatus) -> Text {
  match status {
    :exited(code) => "exited with code {code}"
    :killed(signal) => "was killed by signal {signal}"
    :needs_terminal => "asked for the terminal"
    :not_runnable => "couldn't start (it isn't a program)"
    :failed(cause) => "couldn't start ({cause})"
    :timed_out | :too_large | :canceled => "was stopped"
  }
}

// A host chooses some of what its helper prints, so it mustn't reach the terminal as it is.
fn last_line(printed: [u8]) -> Text? {
  text = printed.utf8_lossy()
  printf.replace_control_chars(try text.trim().lines().last())
}
