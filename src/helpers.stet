// Starts and stops the helper processes. What other tasks need to know of each is in the roster.
part helpers_ssh

import children
import codec
import exec
import file_details
import io
import net
import printf
import queue
import streams
import tasks
import unix
import ./command
import ./config { Host }
import ./jumps { Jump, setting }
import ./keeper { Run }
import ./listeners
import ./plan { HopId }
import ./roster { Kind, Roster }
import ./socks { Target }
import ./traffic { Traffic }

// How long a helper has between SIGTERM and SIGKILL.
pub const grace = 2s

// How much to keep of what a helper prints, to explain its exit.
const kept_bytes = 1000

// This is two for each connection that one port can have. Some programs crawl under a huge limit.
const most_files = 1 << 17

// As a tree, a helper that's a script takes its own children with it, however the keeper ends.
const whole_tree = exec.ProcessGroup.tree(0s)

pub data Exit { hop: HopId, reason: Text }

pub type Helpers { running: children.Children<HopId>, printed: Map<HopId, streams.Tail> }

// The helpers aren't sent any input, so they need no room to queue it.
pub fn Helpers.new() -> Helpers {
  Helpers { running: children.Children<HopId>.new(0), printed: Map() }
}

// A program that can't be started is reported by `next_exit`, like one that exits. A first hop's
// ssh has to wait until its jumps are known, so `finish_launches` starts that.
pub fn Helpers.launch(edit self, run: Run, host: Host, door: Int?) -> Kind {
  listen = listeners.port_of(listeners.open_free())
  if host.command is some(words) {
    started = start(command.own_words(words, host, listen.number(), door), none)
    Roster.add(run, listen, :own(process_of(started)))
    @track(run.hop, started)
  } else if door is some(number) {
    uplink = net.connect("127.0.0.1", net.Port(number))
    control = Control.new()
    started = start(command.ssh_words(host, control.socket().display(), is_behind: true), uplink)
    Roster.add(run, listen, :ssh(control))
    @track(run.hop, started)
  } else {
    control = Control.new()
    Roster.add(run, listen, :ssh(control))
    _ = queue.put(inquiries, FirstHop { run, host, control })
  }

  Roster.kind_of(run.hop)
}

// Starts the ssh of each first hop whose jumps have been found. If the user's config was refused,
// that ssh says why. One that has been stopped meanwhile is only reported as an exit.
pub fn Helpers.finish_launches(edit self) {
  for (first, found) in queue.drain(answers) {
    words = command.ssh_words(first.host, first.control.socket().display(), is_behind: false, found)
    is_stopped = Roster.port_in_service(first.run) is none
    @track(first.run.hop, if is_stopped { :failed(:canceled) } else { start(words, none) })
  }
}

fn process_of(started: exec.StartResult) -> Int? {
  :started(child) = started else return none
  process = Exec.pid(child.id())
  if process == 0 { none } else { process }
}

fn Helpers.track(edit self, hop: HopId, take started: exec.StartResult) {
  if not @running.add(hop, started, stop: exec.StopOptions { grace }) {
    panic("a hop isn't launched until its last helper has exited")
  }
}

// An `uplink` becomes the helper's input and output.
fn start(words: [Text], take uplink: net.Conn?) -> exec.StartResult {
  var options = exec.Start { output: :pipe, error: :same_as_output, group: whole_tree }
  options.limits = file_limits()
  if uplink is some(call) {
    options.input = :conn(call.id())
    options.output = :conn(call.id())
    options.error = :pipe
    options.input_permit = exec.any_input()  // ssh reads it as it would read its host.
  }

  exec.start(exec.any_program(words[0], words[1..]), options)
}

// A helper that ran out of open files before the keeper would seem silent. Left alone, it gets the
// limit that the keeper started with, and not the higher one that the keeper runs under.
fn file_limits() -> List<exec.ResourceLimit> {
  :ok(soft, hard) = Process.resource_limit(:files) else return []
  [exec.ResourceLimit { resource: :files, soft: min(soft, most_files), hard }]
}

pub fn Helpers.stop(edit self, hop: HopId) {
  Roster.note_stop(hop)
  @running.stop(hop)
}

pub fn Helpers.stop_all(edit self) {
  @running.stop_all()
  for hop in Roster.hops() { clear_away(hop) }
}

// Waits until `finish_launches` or `next_exit` may have something, or the task is canceled.
pub fn Helpers.wait(edit self) {
  _ = tasks.race(() => @running.wait(), () => queue.wait_for_item(answers))
}

pub fn Helpers.next_exit(edit self) -> Exit? {
  while @running.next() is some(event) {
    match event {
      :output(hop, bytes) | :error(hop, bytes) => {
        @printed.get_or_insert(hop, streams.Tail.new(kept_bytes)).add(bytes)
      }
      :writable(_) => {}
      :exited(hop, ending) => {
        clear_away(hop)
        var reason = describe(ending.status)
        if @printed.swap_remove(hop) is some(tail) and last_line(tail.bytes()) is some(line) {
          reason.add(" ({line})")
        }

        return Exit { hop, reason }
      }
    }
  }

  none
}

// Forgets a helper that has gone.
fn clear_away(hop: HopId) {
  kind = Roster.kind_of(hop)
  Roster.remove(hop)
  Traffic.forget_upload(hop)
  if kind is :ssh(control) { control.remove() }
}

fn describe(status: exec.ExitStatus) -> Text {
  match status {
    :exited(code) => "exited with code {code}"
    :killed(signal) => "was killed by signal {signal}"
    :needs_terminal => "asked for the terminal"
    :not_runnable => "couldn't start (it isn't a program)"
    :failed(cause) => "couldn't start ({cause})"
    :timed_out | :too_large | :canceled => "was stopped"
  }
}

// A host chooses some of what its helper prints, so it mustn't reach the terminal as it is.
fn last_line(printed: [u8]) -> Text? {
  text = printed.utf8_lossy()
  printf.replace_control_chars(try text.trim().lines().last())
}
