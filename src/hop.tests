const timing = Timing {}

fn at(time: Duration) -> MonotonicTime { MonotonicTime.distant_past() + time }

fn up_hop() -> HopState {
  var hop = HopState {}
  expect hop.step(true, at(0s), timing) == :launch
  expect hop.answered(1, at(0s))
  hop
}

test "a hop runs while it's wanted, and no longer" {
  var hop = up_hop()
  expect hop.step(true, at(1h), timing) is none
  expect hop.step(false, at(1h), timing) == :stop
  expect not hop.exited(at(1h), timing)
  expect hop.step(false, at(1h), timing) is none
  expect hop.step(true, at(1h), timing) == :launch
}

test "a silent helper has to exit before the next is launched" {
  var hop = up_hop()
  expect hop.failed(1, at(5s), timing)
  expect hop.step(true, at(5s), timing) == :stop
  expect hop.step(true, at(1m), timing) is none
  expect not hop.exited(at(1m), timing)
  expect hop.step(true, at(1m), timing) == :launch
}

test "the delay grows though the hop comes up each time, until it has stayed up" {
  var hop = up_hop(), now = at(0s)
  for (uptime, delay) in [(0s, 1s), (0s, 2s), (29s, 4s), (0s, 8s), (30s, 1s), (0s, 2s)] {
    now += uptime
    expect hop.exited(now, timing)
    now += delay
    expect hop.step(true, now - 1ms, timing) is none
    expect hop.step(true, now, timing) == :launch
    expect hop.answered(hop.run, now)
  }
}

test "news of an earlier run is ignored" {
  var hop = up_hop()
  _ = hop.exited(at(0s), timing)
  expect hop.step(true, at(1s), timing) == :launch
  expect not hop.answered(1, at(1s)) and not hop.failed(1, at(1s), timing)
  expect hop.phase is :starting
}
