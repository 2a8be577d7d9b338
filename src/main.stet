// tunnel-keeper run CONFIG
import cli
import io
import system
import ./config

// Keeps forwarded ports alive through chains of intermediate hosts.
type Command =
  | run(config: cli.File)  // keep every destination's port alive until interrupted

Command is cli.Cli

const exit_cannot_start: u8 = 2

// Prints the message on standard error, with any control characters escaped, and returns the code.
fn report_error(exit_code: u8, message: Str) -> u8 {
  io.report(exit_code, "tunnel-keeper: {system.unquoted_line(message)}")
}

fn main() -> u8 {
  :run(file) = cli.read<Command>("tunnel-keeper") catch e { return cli.report(e) }
  source = io.read(file.path()) catch e { return report_error(exit_cannot_start, "{e}") }
  _ = config.parse(source) catch e {
    return report_error(exit_cannot_start, "{file.text()}: {e.message}")
  }

  0
}
