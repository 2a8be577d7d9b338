// The brief ssh commands that go with a hop's own: those that read the user's ssh config, and the
// one that asks for the helper's port.
part of helpers

// A private folder for the socket at which one ssh takes requests.
pub type Control { folder: Path }

pub type PortState = pending | open | unavailable

// It isn't in $TMPDIR, since a socket's path has to be short, and ssh would expand a % in it.
// Nobody else can make it first: its name can't be guessed, and one that exists is refused.
fn Control.new() -> Control {
  folder: Path = "/tmp/tunnel-keeper-{codec.hex(Random.bytes(16))}"
  file_details.make_folder(folder, 0o700, durable: false)
  Control { folder }
}

fn Control.socket(self) -> Path { "{@folder}/ssh" }

// A folder that's left behind does no harm, since its name is never used again.
fn Control.remove(self) {
  as_cleanup(() => io.remove_tree(@folder, durable: false)) catch _ {}
}

// Asks ssh to listen on its port. It's pending if ssh hasn't connected yet, or couldn't be asked.
pub fn Control.open_port(self, host: Host, listen: net.Port, timeout: Duration) -> PortState {
  if not (io.exists(@socket()) catch _ { false }) { return :pending }
  words = command.open_port_words(host, @socket().display(), listen.number())
  options = exec.Start { output: :discard, error: :discard }
  asked = exec.run(exec.any_program(words[0], words[1..]), options, timeout) catch _ {
    return :pending
  }

  // The socket would let any of the user's programs open a session on the host. Its folder has to
  // stay ours, since ssh removes whatever is at this path when it exits.
  io.remove(@socket(), durable: false) catch _ {}
  if asked.status is :exited(0) { :open } else { :unavailable }
}

// Where the hop before this host has to connect to it. For ssh, that's up to the user's ssh config
// as it is now. Returns none if ssh doesn't say.
pub fn locate(host: Host) -> Target? {
  if host.command is not none { return Target.of(host.endpoint()) }
  settings = try read_settings(command.settings_words(host, is_behind: true))
  Target {
    name: try socks.Name.of(try setting("hostname", settings)),
    port: try config.PortNumber.of(try (try setting("port", settings)).to_int()),
  }
}

// The jumps by which the user's ssh config leads to a first hop's host, each started by the one
// before. Asking is part of the hop's launch, so what a `Match exec` starts ends with it.
fn find_jumps(host: Host) -> List<Jump> {
  var found = List<Jump>(), words = command.settings_words(host, is_behind: false)
  loop {
    settings = read_settings(words, whole_tree) else return found
    next = Jump.of(settings, found.last()?.program else "ssh") else return found
    found.push(next)
    words = next.settings_words(settings) else return found
  }
}

// Runs an `ssh -G`, which can take any time. Returns what it printed, or none if it failed. The
// hop's own ssh then says what's wrong with the config.
fn read_settings(words: [Text], group: exec.ProcessGroup = :default) -> Text? {
  (program, options) =
    (exec.any_program(words[0], words[1..]), exec.Start { error: :discard, group })
  asked = exec.run(program, options, stop: exec.StopOptions { grace }) catch _ { return none }
  (try asked.output_if_ok()).utf8_lossy()
}

// A first hop that has been launched, and whose ssh has yet to start.
pub type FirstHop { run: Run, host: Host, control: Control }

pub type Answer = (FirstHop, List<Jump>)

pub shared port Inquiries = queue.Queue<FirstHop> { handle }
pub shared port Answers = queue.Queue<Answer> { handle }

fn inquiries(take request: queue.Request<FirstHop>) -> queue.Response<FirstHop> {
  Inquiries.handle(request)
}

fn answers(take request: queue.Request<Answer>) -> queue.Response<Answer> {
  Answers.handle(request)
}

// Finds each first hop's jumps, so that the runner never waits for that, until the task is
// canceled. A hop that's stopped is answered as soon as its `ssh -G` has gone.
pub fn serve_inquiries() {
  tasks.workers(
    max_tasks: tasks.unlimited,
    () => queue.pop(inquiries),
    first => {
      found = tasks.cancel_when(() => find_jumps(first.host), () => roster.wait_for_stop(first.run))
      _ = queue.put(answers, (first, found))
    },
  )
}
