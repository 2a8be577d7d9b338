import server/scenarios
import ./reloads { Inbox, Reloads }
import ./samples { sample_config }

with scenarios, Reloads = Inbox.new()

// Runs the scene beside a desk, for a keeper that never gets to its reloads.
fn with_desk(scene: fn(Text)) {
  source = json.encode(sample_config(["db: east"]))
  scenarios.run(() => 0, autostart: false, files: [("tunnels.json", source)], () => {
    desk = Desk.open("tunnels.json")
    tasks.cancel_when(() => scene(source), () => desk.serve())
  })
}

fn someone_else() -> Sockets.peer_credentials {
  :known(sockets.Credentials { process: 1, user: Process.user() + 1, group: 0 })
}

test "a reload gives up after 10 s" {
  with_desk(source => {
    began = Clock.monotonic()
    expect reload("tunnels.json", source) fails NoAnswer.too_slow
    expect 10s <= Clock.monotonic() - began < 11s and Reloads.has_any()
  })
}

test "a keeper hangs up on another user, and on a request that it can't read" {
  with_desk(source => {
    is_stranger = each(true, false)
    if is_stranger {
      Sockets.peer_credentials.answer_next(each(someone_else(), :unknown))
    }

    keeper = net.connect_at(socket_of("tunnels.json"))
    if is_stranger {
      expect exchange<Answer>(keeper, :reload(copy source.bytes)) is none
    } else {
      expect exchange<Answer>(keeper, :reload(copy "\{}".bytes)) is some(:refused(_))
      keeper_again = net.connect_at(socket_of("tunnels.json"))
      keeper_again.add("nonsense\n")
      expect keeper_again.next() is none
    }

    expect not Reloads.has_any()
  })
}

test "a caller that says nothing doesn't hold up the next" {
  with_desk(_ => {
    _silent = net.connect_at(socket_of("tunnels.json"))
    expect ask_around("tunnels.json") is not none
  })
}
