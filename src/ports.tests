import server/scenarios
import ./samples { config_of }

with scenarios

fn open_for_db(helper_port: net.Port = 0) -> Picks {
  settings = config_of([("db", 5432, none)])
  Ports.new().open_local(settings, Map(), number => number == helper_port).1
}

test "a port that a helper has yet to open isn't picked, and nor is one that's forbidden" {
  scenarios.run(() => 0, autostart: false, () => {
    expect open_for_db(15_432)["db"] == 15_433
    Sockets.bind.answer_next(:failed(:denied))
    expect open_for_db()["db"] == 15_433
  })
}

test "running out of open files ends the search, and is given as the reason" {
  scenarios.run(() => 0, autostart: false, () => {
    Sockets.open.answer_next(:failed(:too_many))
    expect open_for_db() fails NotOpened {
      message: "db: can't listen on port 15432: {net.ListenError.too_many}",
    }
  })
}

test "a destination is refused if every port is in use" {
  scenarios.run(() => 0, autostart: false, () => {
    for _ in 10_000..=65_535 { Sockets.bind.answer_next(:failed(:in_use)) }
    expect open_for_db() fails NotOpened {
      message: "db: no local port from 10000 to 65535 is free",
    }
  })
}
