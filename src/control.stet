// How the keeper of a config file is found, and asked to reload, by another run of the program.
//
// Each keeper has a socket in its user's private folder, named after the file's real path, so that
// it's still found once an editor has replaced the file. A path that doesn't lead to that name,
// such as a hard link, is put to each of the user's keepers, which compares it with its own.
import codec
import io
import json { Json }
import net
import sha256
import sockets
import streams
import system
import tasks
import unix
import ./config
import ./reloads { Answer }

// How long `reload` waits for its keeper.
pub const time_to_answer = 10s

// How long a keeper has to say that a file is its own. One that's suspended delays others this
// much.
const time_to_speak_up = 1s

// How much of a hash goes into a socket's name, since its path has to be short.
const name_bytes = 16

data FileId { device: Int, inode: Int }

type Request = is_running(FileId) | reload(source: List<u8>)

Request is Json

// Where a keeper takes requests. `file` is its config, as the user named it.
pub type Desk {
  listener: net.Conn,
  socket: Path,
  file: Path,
  _folder_lock: io.Lock?,  // systemd clears old files out of /tmp, but not out of a locked folder.
}

pub type NoDesk = already_running | unavailable(reason: Text)

// It isn't in $TMPDIR or $HOME, since those may differ between `run` and `reload`, or be missing.
fn folder() -> Path { "/tmp/tunnel-keeper-{Process.user()}" }

// A config that comes from a pipe has no real path, and so gets a name of its own.
fn socket_of(file: Path) -> Path {
  real = io.real_path(file) catch _ { codec.hex(Random.bytes(name_bytes)) }
  "{folder()}/{codec.hex(sha256.sha256(real)[..name_bytes])}"
}

fn id_of(file: Path) -> FileId? {
  found = try (io.stat(file) catch _ { none })
  FileId { device: found.device, inode: found.inode }
}

// A socket that a killed keeper left is replaced.
pub fn Desk.open(file: Path) -> Desk {
  io.make_private_folders(folder(), durable: false) catch e { fail NoDesk.unavailable("{e}") }
  if ask_around(file) is not none { fail NoDesk.already_running }
  socket = socket_of(file)
  lock: io.Lock? = io.lock("{folder()}/", 0s, shared: true) catch _ { none }
  match Net.listen(net.socket_at(socket), 0) {
    :ok(listener) => Desk { listener, socket, file, _folder_lock: lock }
    :failed(:in_use) => fail NoDesk.already_running
    :failed(cause) => fail NoDesk.unavailable("{cause}")
  }
}

// Call this while the desk still listens, or it could remove the next keeper's socket.
pub fn Desk.remove_socket(self) {
  as_cleanup(() => io.remove(@socket, durable: false)) catch _ {}
}

// Answers requests until the task is canceled.
pub fn Desk.serve(self) {
  tasks.workers(() => @listener.next_client(), caller => @answer(caller) catch _ {})
}

fn Desk.answer(self, caller: net.Conn) {
  // Only the keeper's own user gets a reload, and only of a config that was found good.
  claim before reloads.ask(settings) {
    is_own_user(caller) returned true and config.parse returned settings
  }

  if not is_own_user(caller) { return }
  match receive<Request>(caller) else return {
    :is_running(wanted) => send(caller, id_of(@file) == wanted)
    :reload(source) => {
      settings = config.parse(source) catch e { return send(caller, Answer.refused(e.message)) }

      // A caller that has hung up has told the user that there was no answer.
      if Net.peek(caller) is not :quiet { return }
      send(caller, reloads.ask(settings) else return)
    }
  }
}

pub type NoAnswer = no_keeper | too_slow

// Has the keeper that's running this file take up `source`, which was read from it.
pub fn reload(file: Path, source: [u8]) -> Answer {
  deadline = Clock.monotonic() + time_to_answer
  answer = tasks.limit_waits(time_to_answer, () => {
    keeper = try (call(socket_of(file)) else call(try ask_around(file)))
    exchange<Answer>(keeper, :reload(source))
  })

  // A keeper that hangs up without an answer is on its way out.
  answer else fail if Clock.monotonic() < deadline { NoAnswer.no_keeper } else { NoAnswer.too_slow }
}

// Returns the socket of a keeper which says that this is its file.
fn ask_around(file: Path) -> Path? {
  request = Request.is_running(try id_of(file))
  names = io.list_names(folder()) catch _ { return none }
  answers = tasks.limit_waits(time_to_speak_up, () => {
    tasks.map(names, name => exchange<Bool>(try call("{folder()}/{name}"), request))
  })

  "{folder()}/{names[try answers.find(true)]}"
}

// Returns none if no keeper of this user's is there.
fn call(socket: Path) -> net.Conn? {
  keeper = net.connect_at(socket) catch _ { return none }
  if is_own_user(keeper) { keeper } else { none }
}

fn exchange<T: Json + Owned>(keeper: net.Conn, request: Request) -> T? {
  send(keeper, request) catch _ { return none }
  receive<T>(keeper)
}

// Both ends check this, since the folder doesn't keep root out, and another user may have made it.
fn is_own_user(other_end: net.Conn) -> Bool {
  claim if result {
    any Sockets.peer_credentials returned :known(peer) { Process.user returned peer.user }
  }

  Sockets.peer_credentials(other_end) is :known(peer) and peer.user == Process.user()
}

fn send<T: Json>(to: net.Conn, message: T) { to.add("{json.encode(message)}\n") }

fn receive<T: Json + Owned>(from: net.Conn) -> T? {
  var lines = streams.LineReader.new(system.no_limit)
  has_line = from.next_line(edit lines) catch _ { false }
  if has_line { json.try_decode<T>(try lines.line().utf8()) } else { none }
}
