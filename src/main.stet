// tunnel-keeper run CONFIG
// tunnel-keeper check CONFIG
// tunnel-keeper reload CONFIG
import cli
import io
import sockets
import system
import tasks
import time
import ./config { Config }
import ./control { Desk }
import ./helpers
import ./keeper
import ./messages
import ./output { Backlog, Output }
import ./plan { Plan }
import ./ports
import ./reloads
import ./runner
import ./survey

// Keeps forwarded ports alive through chains of intermediate hosts.
type Command =
  | run(config: cli.File)     // keep every destination's port alive until interrupted
  | check(config: cli.File)   // test every chain once, and say where each is broken
  | reload(config: cli.File)  // have the keeper that's running this file take up its edits

Command is cli.Cli

// Until the program ends, the keeper's orders are the only way to launch or stop a helper.
claim never uses helpers.Helpers.launch except [runner.Runner.carry_out]
claim never uses helpers.Helpers.stop except [runner.Runner.carry_out]
claim never uses runner.Runner.carry_out except [runner.Runner.advance]

// Nothing gets round the checks that a reload has to pass.
claim never uses reloads.ask except [control.Desk.answer]
claim never uses keeper.Keeper.reload except [runner.Runner.reload]

const exit_chain_failed: u8 = 1
const exit_no_keeper: u8 = 1
const exit_cannot_start: u8 = 2
const exit_output_lost: u8 = 3

// Prints the message on standard error, with any control characters escaped, and returns the code.
fn report_error(exit_code: u8, message: Str) -> u8 {
  io.report(exit_code, "tunnel-keeper: {system.unquoted_line(message)}")
}

fn keep_alive(settings: Config, file: cli.File) -> u8 {
  // Each port is taken before any helper starts.
  var (listeners, picks) = ports.Ports.new().open_local(settings, Map(), _ => false) catch e {
    return report_error(exit_cannot_start, e.message)
  }

  layout = Plan.new(settings).with_picks(picks)
  desk: Desk? = Desk.open(file.path()) catch e {
    :unavailable(reason) =
      e else return report_error(exit_cannot_start, "a keeper is already running {file.text()}")

    // The tunnels don't depend on it.
    _ = report_error(0, "this keeper can't be reloaded: {reason}")
    none
  }

  with Output = Backlog.new() {
    (exit_code, lost) = tasks.race(
      () => run_and_log(layout, replace(edit listeners, []), desk),
      () => output.print_lines(),
    )

    if desk is some(open) { open.remove_socket() }
    if lost is some(e) { report_error(exit_output_lost, "output was lost: {e}") } else { exit_code }
  }
}

fn run_and_log(layout: Plan, take listeners: List<ports.Listener>, desk: Desk?) -> u8 {
  runner.run(layout, listeners, desk, (notice, current) => {
    Output.add("{time.format_ms(Clock.now())} {messages.describe(notice, current)}")
    true
  }) catch e {
    return report_error(exit_cannot_start, e.message)
  }

  0
}

fn check_chains(layout: Plan) -> u8 {
  found = survey.run(layout) catch e { return report_error(exit_cannot_start, e.message) }

  // After Ctrl-C, the results so far are still worth having.
  as_cleanup(() => io.write_stdout(found.report())) catch e {
    return report_error(exit_output_lost, "output was lost: {e}")
  }

  if found.all_work() { 0 } else { exit_chain_failed }
}

fn reload(file: cli.File, source: [u8]) -> u8 {
  answer = control.reload(file.path(), source) catch e {
    return report_error(exit_no_keeper, match e {
      :no_keeper => "no keeper is running {file.text()}"
      :too_slow =>
        "the keeper that's running {file.text()} hasn't answered in {control.time_to_answer}"
    })
  }

  differences = match answer {
    :reloaded(listed) => listed
    :refused(message) => return report_error(exit_cannot_start, message)
  }

  lines = differences.map(change => "{change.line()}\n").join("")
  io.write_stdout("{lines}{messages.reloaded}\n") catch e {
    return report_error(exit_output_lost, "output was lost: {e}")
  }

  0
}

fn main() -> u8 {
  command = cli.read<Command>("tunnel-keeper") catch e { return cli.report(e) }
  file = match command {
    :run(named) | :check(named) | :reload(named) => named
  }

  source = io.read(file.path()) catch e { return report_error(exit_cannot_start, "{e}") }
  settings = config.parse(source) catch e {
    return report_error(exit_cannot_start, "{file.text()}: {e.message}")
  }

  if command is :reload(_) { return reload(file, source) }

  // A signal cancels the work, which then needs long enough to stop its helpers.
  (exit_code, received) = sockets.until_signal([:int, :term, :hup], helpers.grace * 3, () => {
    if command is :run(_) { keep_alive(settings, file) } else { check_chains(Plan.new(settings)) }
  })

  if received is some(signal) { Signals.exit_with_signal(signal) }
  exit_code
}
