// Opens the keeper's own ports on 127.0.0.1. `net.listen` won't do for one that takes calls, since
// it lets any other program of the user's open the same port by SO_REUSEPORT, and share them.
import net
import sockets { SocketError }
import ./roster { Roster }

// The system lowers this to its own limit.
const backlog = 65_535

// Port 0 picks a free one.
pub fn open(number: net.Port) -> net.Conn {
  socket = match Sockets.open(:ipv4) {
    :ok(opened) => opened
    :failed(cause) => fail reason_for(cause)
  }

  // This only lets a new keeper have the port while the last one's connections linger.
  if Sockets.set_option(socket, :reuse_address, :on) is :failed(cause) { fail reason_for(cause) }
  if Sockets.bind(socket, "127.0.0.1", number) is :failed(cause) { fail reason_for(cause) }
  if Sockets.listen(socket, backlog) is :failed(cause) { fail reason_for(cause) }
  socket
}

// The system may offer a port that a new helper hasn't bound yet. Two helpers with one port would
// send connections through the wrong host, so such a port is held while another is picked.
pub fn open_free() -> net.Conn {
  var held = List<net.Conn>()
  loop {
    listener = open(0) catch cause { fail cause.error("127.0.0.1", 0) }
    if not Roster.is_taken(port_of(listener)) { return listener }
    held.push(listener)
  }
}

pub fn port_of(listener: net.Conn) -> net.Port {
  net.Port(LocalPort.of_conn(listener) else panic("an open listener has a port"))
}

// Whether there's a file to spare for a socket. `net.listen` is fine here, since this one is closed
// at once and nobody is told its port, so it has no connections to share.
pub fn could_open() -> Bool {
  _ = net.listen("127.0.0.1", 0) catch _ { return false }
  true
}

table reason_for(cause: SocketError) -> net.ListenError {
  :in_use     => :in_use
  :denied     => :denied
  :too_many   => :too_many
  :no_address => :not_this_machine
  else        => :other
}
