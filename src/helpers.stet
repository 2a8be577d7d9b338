// Starts and stops the helper processes.
import children
import exec
import net
import printf
import streams
import ./command
import ./config { Host }
import ./keeper { Run }
import ./plan { HopId }
import ./switchboard { Switchboard }

// How long a helper has between SIGTERM and SIGKILL.
pub const grace = 2s

// How much to keep of what a helper prints, to explain its exit.
const kept_bytes = 1000

pub data Exit { hop: HopId, reason: Text }

pub type Helpers { running: children.Children<HopId>, printed: Map<HopId, streams.Tail> }

// The helpers aren't sent any input, so they need no room to queue it.
pub fn Helpers.new() -> Helpers {
  Helpers { running: children.Children<HopId>.new(0), printed: Map() }
}

// A program that can't be started is reported by `next_exit`, like one that exits.
pub fn Helpers.launch(edit self, run: Run, host: Host, door: Int?) {
  listen = free_port()
  Switchboard.plug(run, listen)
  words = command.helper_words(host, listen.number(), door)

  // As a tree, a helper that's a script takes its own children with it, however the keeper ends.
  options = exec.Start { output: :pipe, error: :same_as_output, group: :tree(0s) }
  started = exec.start(exec.any_program(words[0], words[1..]), options)
  if not @running.add(run.hop, started, stop: exec.StopOptions { grace }) {
    panic("a hop isn't launched until its last helper has exited")
  }
}

// The system may offer a port that a new helper hasn't bound yet. Two helpers with one port would
// send connections through the wrong host, so such a port is held while another is picked.
fn free_port() -> net.Port {
  var held = List<net.Conn>()
  loop {
    listener = net.listen("127.0.0.1", 0)
    number = port_of(listener)
    if not Switchboard.is_taken(number) { return number }
    held.push(listener)
  }
}

pub fn port_of(listener: net.Conn) -> net.Port {
  net.Port(LocalPort.of_conn(listener) else panic("an open listener has a port"))
}

pub fn Helpers.stop(edit self, hop: HopId) { @running.stop(hop) }

pub fn Helpers.stop_all(edit self) { @running.stop_all() }

// Waits until `next_exit` may have something, or the task is canceled.
pub fn Helpers.wait(edit self) { @running.wait() }

pub fn Helpers.next_exit(edit self) -> Exit? {
  while @running.next() is some(event) {
    match event {
      :output(hop, bytes) | :error(hop, bytes) => {
        @printed.get_or_insert(hop, streams.Tail.new(kept_bytes)).add(bytes)
      }
      :writable(_) => {}
      :exited(hop, ending) => {
        Switchboard.unplug(hop)
        var reason = describe(ending.status)
        if @printed.swap_remove(hop) is some(tail) and last_line(tail.bytes()) is some(line) {
          reason.add(" ({line})")
        }

        return Exit { hop, reason }
      }
    }
  }

  none
}

fn describe(status: exec.ExitStatus) -> Text {
  match status {
    :exited(code) => "exited with code {code}"
    :killed(signal) => "was killed by signal {signal}"
    :needs_terminal => "asked for the terminal"
    :not_runnable => "couldn't start (it isn't a program)"
    :failed(cause) => "couldn't start ({cause})"
    :timed_out | :too_large | :canceled => "was stopped"
  }
}

// A host chooses some of what its helper prints, so it mustn't reach the terminal as it is.
fn last_line(printed: [u8]) -> Text? {
  text = printed.utf8_lossy()
  printf.replace_control_chars(try text.trim().lines().last())
}
