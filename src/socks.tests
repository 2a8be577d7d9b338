import server/scenarios

const db = Endpoint { address: "db", port: 5432 }

// Dials a helper that sends these bytes after the request, one at a time, and then hangs up or not.
// Returns what's left to read on the connection, or the failure.
fn dial_helper(reply: [u8], hangs_up: Bool = true) -> Text {
  listener = net.listen("127.0.0.1", 1080)
  tasks.cancel_when(
    () => {
      connection = dial(1080, db, 5s) catch e { return "{e}" }
      var rest = List<u8>()
      while Net.read(connection, edit rest, 100) is :ok(_) {}
      "connected: {rest.utf8_lossy()}"
    },
    () => {
      play_helper(listener, reply, hangs_up) catch _ {}
      _ = tasks.sleep(1h)
    },
  )
}

fn play_helper(listener: net.Conn, reply: [u8], hangs_up: Bool) {
  :ok(client) = Net.accept(listener) else panic("nobody called")
  expect receive(client, 3) == [5, 1, 0]
  send(client, [5, 0])
  expect receive(client, 9) == [5, 1, 0, 3, 2, 'd', 'b', 0x15, 0x38]
  for byte in reply { send(client, [byte]) }
  if not hangs_up { _ = tasks.sleep(1h) }
}

fn in_scene(scene: fn()) { scenarios.run(() => 0, autostart: false, scene) }

test "the service's first bytes are left unread, whatever kind of address the reply has"
    with scenarios {
  replies: List<List<u8>> = [
    [5, 0, 0, 1, 0, 0, 0, 0, 0, 0],
    [5, 0, 0, 3, 1, 'x', 0, 0],
    concat([[5, 0, 0, 4], [0; 18]]),
  ]

  reply = concat([replies[each(0..3)], "hello"])
  in_scene(() => { expect dial_helper(reply) == "connected: hello" })
}

test "a refusal is told apart from a helper that has failed" with scenarios {
  in_scene(() => {
    expect dial_helper([]) == "refused"
    expect dial_helper([5, 5, 0, 1, 0, 0, 0, 0, 0, 0]) == "refused"
    expect dial_helper([5, 1, 0, 1, 0, 0, 0, 0, 0, 0]) == "no_answer"
    expect dial_helper([], hangs_up: false) == "no_answer"
    expect dial_helper([5, 0, 0, 1, 0]) == "no_answer"
    expect dial_helper("HTTP/1.1 400 Bad Request") == "no_answer"
    expect dial(1080, db, 5s) fails :no_answer
  })
}
