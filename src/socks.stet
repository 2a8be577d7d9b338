// Connects to an address through a hop's helper, which speaks SOCKS5 (RFC 1928) on a local port.
import net
import tasks
import ./config { Endpoint }

pub type DialError =
  | refused      // The hop works, and says that it can't reach the address.
  | no_answer    // The helper isn't there, is silent, or says that it has failed itself.
  | local_fault  // This machine couldn't make the call, which says nothing about the hop.

// An address as SOCKS5 can carry it. An ssh config may name one that tunnels.json can't.
pub type Name = Text where it.size <= config.max_address_bytes
pub data Target { name: Name, port: config.PortNumber }

pub fn Target.of(to: Endpoint) -> Target { Target { name: to.address, port: to.port } }

// How soon a helper is called again, if there was no file for the call or it may be exiting.
pub const call_again = 20ms

const version: u8 = 5
const no_authentication: u8 = 0
const connect_command: u8 = 1
const succeeded: u8 = 0
const server_failure: u8 = 1
const ipv4_address: u8 = 1
const named_address: u8 = 3
const ipv6_address: u8 = 4

// Returns a connection to `to`, none of whose bytes have been read. Only the host's reply may take
// the `extra` time, since the helper's own greeting doesn't wait for the network.
pub fn dial(helper: net.Port, to: Endpoint, timeout: Duration, extra: Duration = 0s) -> net.Conn {
  // A shortage of open files is never mistaken for a silent hop.
  claim if Net.connect returned :too_many { fails DialError.local_fault }

  dial_target(helper, Target.of(to), timeout, extra)
}

pub fn dial_target(helper: net.Port, to: Target, timeout: Duration, extra: Duration) -> net.Conn {
  claim if Net.connect returned :too_many { fails DialError.local_fault }

  tasks.limit_waits(timeout + extra, () => {
    connection = greet(helper, timeout)
    send(connection, request(to))
    receive_reply(connection)
    connection
  })
}

// Returns a connection on which the helper has said that it's ready for a request.
pub fn greet(helper: net.Port, timeout: Duration) -> net.Conn {
  claim if Net.connect returned :too_many { fails DialError.local_fault }

  tasks.limit_waits(timeout, () => {
    connection = match Net.connect("127.0.0.1", helper) {
      :ok(opened) => opened
      :refused(_) | :timed_out | :canceled | :malformed => fail DialError.no_answer
      :denied | :too_many => fail DialError.local_fault
    }

    send(connection, [version, 1, no_authentication])
    if receive(connection, 2) != [version, no_authentication] { fail DialError.no_answer }
    connection
  })
}

// The address goes as a name, so that it's looked up at the far end.
fn request(to: Target) -> List<u8> {
  var bytes: List<u8> = [version, connect_command, 0, named_address, u8(to.name.size)]
  bytes.extend(to.name)
  bytes.put_be16(u16(to.port))
  bytes
}

fn receive_reply(connection: net.Conn) {
  // When its host can't connect, ssh hangs up without a reply. That's still an answer from the
  // host.
  var first = List<u8>()
  match Net.read(connection, edit first, 1) {
    :ok(_) => {}
    :closed | :malformed => fail DialError.refused
    :timed_out | :canceled => fail DialError.no_answer
  }

  header = receive(connection, 3)
  if first != [version] or header[0] == server_failure { fail DialError.no_answer }
  if header[0] != succeeded { fail DialError.refused }

  // The reply ends with an address and a port, which are of no use here.
  address_bytes: Int = match header[2] {
    socks.ipv4_address => 4
    socks.ipv6_address => 16
    socks.named_address => receive(connection, 1)[0]
    else => fail DialError.no_answer
  }

  _ = receive(connection, address_bytes + 2)
}

fn send(connection: net.Conn, bytes: [u8]) {
  if Net.write(connection, bytes) is not :sent { fail DialError.no_answer }
}

// Reads just `count` bytes, since those after the reply are the service's.
fn receive(connection: net.Conn, count: Size) -> List<u8> {
  var bytes = List<u8>()
  while bytes.size < count {
    if Net.read(connection, edit bytes, count - bytes.size) is not :ok(_) {
      fail DialError.no_answer
    }
  }

  bytes
}
