// All the keeper's decisions. It's told what happened and what time it is, and answers with what to
// do. It knows nothing about processes or sockets.
import ./hop { HopState, Order }
import ./plan { Chain, HopId, Plan }
import ./route { Outcome, Route }

// One launch of a hop's helper.
pub data Run { hop: HopId, number: Int }

// A test of one chain. `runs` has its hops as far as they're up, starting with the nearest. Even a
// part of a chain is probed, since a hop that has gone silent may be why the next can't start.
pub data Test { destination: Size, chain: Size, runs: List<Run>, is_whole: Bool }

pub type Verdict =
  | passed
  | unreachable  // Every hop answered, but the destination didn't.
  | broken(Run)  // This is the nearest hop that didn't answer.
  | undecided

pub data Work {
  opened: List<(Size, Size)>,  // The destinations that now try another chain, and those chains.
  orders: List<Order?>,        // What to do with each hop's helper.
  tests: List<Test>,
}

pub type Keeper {
  pub readonly plan: Plan,
  pub readonly hops: List<HopState>,
  pub readonly routes: List<Route>,
}

pub fn Keeper.new(take wanted: Plan) -> Keeper {
  hops = List.filled(wanted.hops.size, HopState.new())
  routes = wanted.destinations.map(destination => Route.new(destination.chains))
  Keeper { plan: wanted, hops, routes }
}

pub fn Keeper.run_of(self, id: HopId) -> Run { Run { hop: id, number: @hops[id].run } }

// Returns all that's due. Call it after each event, and at `next_timer`.
pub fn Keeper.advance(edit self, now: MonotonicTime) -> Work {
  opened = @update_routes(now)
  orders = @step_hops(now)
  Work { opened, orders, tests: @start_tests(now) }
}

fn Keeper.update_routes(edit self, now: MonotonicTime) -> List<(Size, Size)> {
  var opened = List<(Size, Size)>()
  for destination in 0..@routes.size {
    edit way = @routes[destination]
    if way.in_use is some(chain) and not is_up(way.chains[chain], @hops) {
      way.lose(now, @plan.timing)
    }

    if way.widen(now, @plan.timing) is some(chain) { opened.push((destination, chain)) }
  }

  opened
}

fn is_up(chain: Chain, hops: [HopState]) -> Bool { chain.all(id => hops[id].phase is :up) }

// A hop comes after its parent in the plan, so one pass stops all the hops beyond a break.
fn Keeper.step_hops(edit self, now: MonotonicTime) -> List<Order?> {
  needed = needed_hops(@routes)
  var orders = List<Order?>()
  for id in 0..@hops.size {
    has_way_in = if @plan.hops[id].parent is some(parent) {
      @hops[parent].phase is :up
    } else {
      true
    }

    orders.push(@hops[id].step(needed.has(id) and has_way_in, now, @plan.timing))
  }

  orders
}

fn needed_hops(routes: [Route]) -> Set<HopId> {
  var needed = Set<HopId>()
  for way in routes {
    for chain in way.open { needed.extend(way.chains[chain]) }
  }

  needed
}

fn Keeper.start_tests(edit self, now: MonotonicTime) -> List<Test> {
  var tests = List<Test>()
  for destination in 0..@routes.size {
    edit way = @routes[destination]
    for chain in 0..way.chains.size {
      runs = runs_while_up(way.chains[chain], @hops)
      last = runs.last() else continue
      is_whole = runs.size == way.chains[chain].size
      if way.start_test(chain, if is_whole { last.number } else { none }, now) {
        tests.push(Test { destination, chain, runs, is_whole })
      }
    }
  }

  tests
}

fn runs_while_up(chain: Chain, hops: [HopState]) -> List<Run> {
  var runs = List<Run>()
  for id in chain {
    if hops[id].phase is not :up { break }
    runs.push(Run { hop: id, number: hops[id].run })
  }

  runs
}

// The next time at which `advance` may have work, unless an event comes first. A timer that has
// already passed is waiting for an event.
pub fn Keeper.next_timer(self, now: MonotonicTime) -> MonotonicTime? {
  timers = @hops.map(state => state.retry_at) + @routes.flat_map(way => way.timers())
  timers.filter(timer => timer > now).min()
}

// Notes that a new helper answered. Returns false if that's old news.
pub fn Keeper.answered(edit self, run: Run, now: MonotonicTime) -> Bool {
  @hops[run.hop].answered(run.number, now)
}

// Notes that a helper didn't answer. Returns false if that's old news.
pub fn Keeper.went_silent(edit self, run: Run, now: MonotonicTime) -> Bool {
  @hops[run.hop].went_silent(run.number, now, @plan.timing)
}

// Notes that a helper has exited, or couldn't be started. Returns true if that's a new failure.
pub fn Keeper.exited(edit self, id: HopId, now: MonotonicTime) -> Bool {
  @hops[id].exited(now, @plan.timing)
}

// Notes how a test ended. Returns the verdict that was acted on, which is :undecided if one of the
// chain's hops has gone down since the test began.
pub fn Keeper.tested(edit self, done: Test, verdict: Verdict, now: MonotonicTime) -> Verdict {
  is_current =
    done.runs.all(run => @hops[run.hop].phase is :up and @hops[run.hop].run == run.number)
  accepted: Verdict = match verdict {
    :passed | :unreachable if is_current and done.is_whole => verdict
    :broken(run) => if @went_silent(run, now) { verdict } else { :undecided }
    else => :undecided
  }

  @routes[done.destination].finish_test(done.chain, accepted.outcome(), now, @plan.timing)
  accepted
}

fn Verdict.outcome(self) -> Outcome {
  match self {
    :passed => :passed
    :unreachable => :unreachable
    :broken(_) | :undecided => :undecided
  }
}
