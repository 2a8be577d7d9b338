// Opens the keeper's own ports on 127.0.0.1. `Net.listen` won't do, since it lets any other program
// of the user's open the same port by SO_REUSEPORT, and take a share of the connections.
import net
import sockets { SocketError }

// The system lowers this to its own limit.
const backlog = 65_535

// Port 0 picks a free one.
pub fn open(number: net.Port) -> net.Conn {
  socket = match Sockets.open(:ipv4) {
    :ok(opened) => opened
    :failed(cause) => fail reason_for(cause)
  }

  // This only lets a new keeper have the port while the last one's connections linger.
  if Sockets.set_option(socket, :reuse_address, :on) is :failed(cause) { fail reason_for(cause) }
  if Sockets.bind(socket, "127.0.0.1", number) is :failed(cause) { fail reason_for(cause) }
  if Sockets.listen(socket, backlog) is :failed(cause) { fail reason_for(cause) }
  socket
}

table reason_for(cause: SocketError) -> net.ListenError {
  :in_use     => :in_use
  :denied     => :denied
  :too_many   => :too_many
  :no_address => :not_this_machine
  else        => :other
}
