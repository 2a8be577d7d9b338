const timing = Timing {}

fn at(time: Duration) -> MonotonicTime { MonotonicTime.distant_past() + time }

fn Route.needed(self) -> List<Int> { [0, 1, 2, 3, 4].filter(hop => @needs(hop)) }

// A destination that's using the first of three chains.
fn routed() -> Route {
  var route = Route.new([[0, 1], [2, 3], [0, 4]])
  expect route.widen(at(0s), timing) == 0
  expect route.start_test(0, 1, at(0s))
  route.finish_test(0, :passed, at(0s), timing)
  route
}

test "a chain that works is kept, and the others stay closed" {
  var route = routed()
  expect route.widen(at(1h), timing) is none
  expect route.in_use == 0 and route.needed() == [0, 1]
  expect not route.start_test(1, 1, at(1h))
}

test "chains are opened one at a time, and none closes until one passes" {
  var route = routed()
  route.lose(at(1m), timing)
  expect route.widen(at(69s), timing) is none and route.needed() == [0, 1]
  expect route.widen(at(70s), timing) == 1
  expect route.widen(at(79s), timing) is none and route.needed() == [0, 1, 2, 3]
  expect route.widen(at(80s), timing) == 2
  expect route.widen(at(1h), timing) is none and route.needed() == [0, 1, 2, 3, 4]

  route.finish_test(2, :passed, at(1h), timing)
  expect route.in_use == 2 and route.needed() == [0, 4]

  // Another chain's test was still under way, and its result is too late to matter.
  route.finish_test(1, each(Outcome.all), at(1h), timing)
  expect route.in_use == 2 and route.needed() == [0, 4]
}

test "a chain has one test at a time, at its interval or as soon as it's repaired" {
  var route = routed()
  expect not route.start_test(0, each(1, none), at(4s))
  expect route.start_test(0, 2, at(4s))
  expect not route.start_test(0, 3, at(1m))
  route.finish_test(0, :passed, at(1m), timing)
  expect route.start_test(0, 2, at(65s))
}

test "an unreachable destination is tried again with growing delays" {
  var route = routed(), now = at(5s)
  for delay in [1s, 2s, 4s, 8s, 16s, 30s, 30s] {
    expect route.start_test(0, 1, now)
    route.finish_test(0, :unreachable, now, timing)
    now += delay
    expect route.in_use is none and not route.start_test(0, 1, now - 1ms)
  }

  route.finish_test(0, :passed, now, timing)
  route.finish_test(0, :unreachable, now, timing)
  expect route.delay(0) == 1s
}
