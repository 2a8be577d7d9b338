// Which of one destination's chains are open, which is in use, and when each is tested.
//
// A destination needs the hops of its open chains. While it has a route, only that chain is open.
// While it has none, it opens one more chain from time to time, and closes none until one passes a
// test. Closing a chain as it moved on would restart that chain's working hops on every round.
import ./config { Timing }
import ./delays { next_delay }
import ./plan { Chain, HopId }

pub type Outcome =
  | passed
  | unreachable  // Every hop answered, but the destination didn't.
  | undecided    // The test didn't get as far as the destination.

type Schedule {
  is_testing: Bool = false,
  test_at: MonotonicTime = MonotonicTime.distant_past(),
  delay: Duration = 0s,
  tested_run: Int? = none,  // The run of the last hop, when the whole chain was last tested.
}

pub type Route {
  pub readonly chains: List<Chain>,
  pub readonly open: Set<Size>,
  pub readonly in_use: Size?,
  pub readonly move_at: MonotonicTime,  // When to open another chain, if none is in use by then.
  schedules: List<Schedule>,
}
  claim every chain: Size {
    if @open.has(chain) { chain < @chains.size }
  }
  claim @schedules.size == @chains.size
  claim if @in_use is some(chain) {
    every other: Size { @open.has(other) == (other == chain) }
  }

  // Only the end of a test can close a chain, or put one to use.
  claim every method except [finish_test] {
    (every chain: Size {
      if (old @open).has(chain) { @open.has(chain) }
    }) and (@in_use is none or @in_use == old @in_use)
  }

pub fn Route.new(take chains: List<Chain>) -> Route {
  schedules = List.filled(chains.size, Schedule {})
  Route { chains, open: Set(), in_use: none, move_at: MonotonicTime.distant_past(), schedules }
}

// The same route, once a reload has put the chain in use at this place in a new list. A test that's
// under way won't count, so it isn't waited for.
pub fn Route.relisted(self, take chains: List<Chain>, chain: Size) -> Route {
  require chain < chains.size

  used = @in_use else panic("only a chain that's in use is carried over")
  var route = Route.new(chains)
  route.open.add(chain)
  route.in_use = chain
  route.schedules[chain] = Schedule { ..@schedules[used], is_testing: false }
  route
}

// The claims and the tests say what's needed by this. The keeper works it out for all hops at once.
pub fn Route.needs(self, hop: HopId) -> Bool {
  any at in 0..@chains.size { @open.has(at) and @chains[at].has(hop) }
}

// The destination has gone without a route for long enough, and has a chain left to try.
pub spec fn Route.is_due_to_move(self, now: MonotonicTime) -> Bool {
  @in_use is none and now >= @move_at and any at in 0..@chains.size { not @open.has(at) }
}

// The first chain that was closed is now open, and no other has changed.
pub spec fn opened_next(before: Route, after: Route, chain: Size) -> Bool {
  not before.open.has(chain)
    and (every earlier in 0..chain { before.open.has(earlier) })
    and every other: Size {
      after.open.has(other) == (before.open.has(other) or other == chain)
    }
}

// Opens the first chain that's closed, if the open ones have had their time. Returns that chain.
pub fn Route.widen(edit self, now: MonotonicTime, timing: Timing) -> Size? {
  claim (result is not none) == (old self).is_due_to_move(now)
  claim @in_use == old @in_use
    and if result is some(chain) {
      opened_next(old self, self, chain) and @move_at == now + timing.move_after
    } else {
      identical(@open, old @open) and @move_at == old @move_at
    }

  if @in_use is not none or now < @move_at { return none }
  for at in 0..@chains.size {
    if @open.add(at) {
      @move_at = now + timing.move_after
      @schedules[at] = Schedule { is_testing: @schedules[at].is_testing }
      return at
    }
  }

  none
}

// Stops using the chain. It stays open, and gets some time to be repaired before another is opened.
pub fn Route.lose(edit self, now: MonotonicTime, timing: Timing) {
  if @in_use is none { return }
  @in_use = none
  @move_at = now + timing.move_after
}

pub spec fn Route.is_testing(self, chain: Size) -> Bool {
  chain < @schedules.size and @schedules[chain].is_testing
}

// The chain's next test isn't set for later than this.
pub spec fn Route.tests_by(self, chain: Size, time: MonotonicTime) -> Bool {
  chain < @schedules.size and @schedules[chain].test_at <= time
}

pub spec fn Route.is_due_for_test(self, chain: Size, run: Int?, now: MonotonicTime) -> Bool {
  chain < @schedules.size
    and @open.has(chain)
    and not @is_testing(chain)
    and (@tests_by(chain, now) or (run is not none and run != @schedules[chain].tested_run))
}

// None of the destination's tests has been put off.
pub spec fn keeps_test_times(before: Route, after: Route) -> Bool {
  after.schedules.size == before.schedules.size and every chain in 0..after.schedules.size {
    after.schedules[chain].test_at <= before.schedules[chain].test_at
  }
}

// Returns whether to test the chain now. `run` is that of its last hop, if all its hops are up, and
// a chain that has just been repaired doesn't wait for its turn.
pub fn Route.start_test(edit self, chain: Size, run: Int?, now: MonotonicTime) -> Bool {
  claim result == (old self).is_due_for_test(chain, run, now)

  edit schedule = @schedules[chain]
  if not @open.has(chain) or schedule.is_testing { return false }
  if now < schedule.test_at and (run is none or run == schedule.tested_run) { return false }
  schedule.is_testing = true
  schedule.tested_run = run
  true
}

pub fn Route.finish_test(
  edit self,
  chain: Size,
  outcome: Outcome,
  now: MonotonicTime,
  timing: Timing,
) {
  // No failure closes a chain, so none can take a working hop with it.
  claim if outcome is not :passed {
    identical(@open, old @open) and (@in_use is none or @in_use == old @in_use)
  }

  claim every other in 0..@schedules.size {
    other == chain or @schedules[other] == (old @schedules)[other]
  }

  claim if outcome is :passed and (old @open).has(chain) { @in_use == chain }

  @schedules[chain].finish(outcome, now, timing)
  if not @open.has(chain) { return }
  match outcome {
    :passed => {
      @in_use = chain
      @open.clear()
      @open.add(chain)
    }
    :unreachable => @lose(now, timing)
    :undecided => {}
  }
}

fn Schedule.finish(edit self, outcome: Outcome, now: MonotonicTime, timing: Timing) {
  @is_testing = false
  match outcome {
    :passed => @delay = 0s
    :unreachable => @delay = next_delay(@delay, timing)
    :undecided => {}
  }

  @test_at = now + if outcome is :unreachable { @delay } else { timing.test_every }
}

// How long the chain waits to be tested again after it was unreachable.
pub fn Route.delay(self, chain: Size) -> Duration { @schedules[chain].delay }

// The times at which something may fall due.
pub fn Route.timers(self) -> List<MonotonicTime> {
  claim result.has(@move_at)
  claim @has_test_times_in(result)

  var timers = @open.map(chain => @schedules[chain].test_at)
  timers.push(@move_at)
  timers
}

pub spec fn Route.has_test_times_in(self, timers: [MonotonicTime]) -> Bool {
  every chain in 0..@schedules.size {
    if @open.has(chain) { timers.has(@schedules[chain].test_at) }
  }
}
