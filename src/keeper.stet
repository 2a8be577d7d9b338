// All the keeper's decisions. It's told what happened and what time it is, and answers with what to
// do. It knows nothing about processes or sockets.
part keeper_reload, keeper_rules

import ./changes
import ./config { Timing }
import ./hop { HopState, Order }
import ./plan { Chain, Destination, HopId, Plan }
import ./route { Outcome, Route, keeps_test_times, opened_next }

// One launch of a hop's helper.
pub data Run { hop: HopId, number: Int }

// A test of one chain. `runs` has its hops as far as they're up, starting with the nearest. Even a
// part of a chain is probed, since a hop that has gone silent may be why the next can't start.
pub data Test { destination: Size, chain: Size, runs: List<Run>, begun_as: Version }

// Counts the reloads.
pub type Edition = Int

// A destination as it was in one edition of the config. Unlike a position, this outlasts a reload.
pub data Version { name: Text, edition: Edition }

// Whether the test reaches its chain's last hop, and so can try the destination.
pub fn Test.is_whole(self, layout: Plan) -> Bool {
  @runs.size == layout.destinations[@destination].chains[@chain].size
}

pub type Verdict =
  | passed
  | unreachable  // Every hop answered, but the destination didn't.
  | broken(Run)  // This is the nearest hop that didn't answer.
  | undecided

pub data Work {
  opened: List<(Size, Size)>,  // The destinations that now try another chain, and those chains.
  orders: List<Order?>,        // What to do with each hop's helper.
  tests: List<Test>,
}

pub type Keeper {
  pub readonly plan: Plan,
  pub readonly hops: List<HopState>,
  pub readonly routes: List<Route>,
  pub readonly edition: Edition,
  pub readonly histories: List<History>,  // One for each destination.
}
  claim @histories.size == @plan.destinations.size
  claim every history in @histories { history.is_in_order(@edition) }
  claim @hops.size == @plan.hops.size
  claim every route in @routes { plan.all_linked(route.chains, @plan.hops) }
  claim @routes.size == @plan.destinations.size
    and every at in 0..@routes.size { @routes[at].chains == @plan.destinations[at].chains }

  // `reload` has claims of its own, in place of each of these.
  claim every method except [reload] {
    @plan == old @plan and @edition == old @edition and @histories == old @histories
  }

  // The keeper never forgets a helper's process, until it's told that it has exited.
  claim every method except [exited, reload] {
    @hops.size == old @hops.size and every id in 0..@hops.size {
      if (old @hops)[id].phase.has_process { @hops[id].phase.has_process }
    }
  }

  // A run that has gone down is never up again, so a pass from before a restart never counts.
  claim every method except [reload] {
    @hops.size == old @hops.size
      and every id in 0..@hops.size { hop.revives_no_run((old @hops)[id], @hops[id]) }
  }

  // Only the end of a test sets a later time for the next.
  claim every method except [tested, reload] {
    @routes.size == old @routes.size
      and every at in 0..@routes.size { keeps_test_times((old @routes)[at], @routes[at]) }
  }

  // Only the end of a test can give a destination a route or close one of its chains.
  claim every method except [tested, reload] {
    @routes.size == old @routes.size
      and every at in 0..@routes.size { keeps_its_chains((old @routes)[at], @routes[at]) }
  }

pub fn Keeper.new(take wanted: Plan) -> Keeper {
  // It starts with no helper and no route, and with nothing to wait for.
  claim result.plan == old wanted
  claim every state in result.hops {
    state.phase is :stopped and state.retry_at == MonotonicTime.distant_past()
  }

  claim every route in result.routes {
    route.in_use is none
      and route.move_at == MonotonicTime.distant_past()
      and every chain: Size { not route.is_testing(chain) }
  }

  hops = List.filled(wanted.hops.size, HopState.new())
  routes = wanted.destinations.map(destination => Route.new(destination.chains))
  histories = List.filled(routes.size, History.new(0))
  Keeper { plan: wanted, hops, routes, edition: 0, histories }
}

pub fn Keeper.run_of(self, id: HopId) -> Run { Run { hop: id, number: @hops[id].run } }

// Returns all that's due. Call it after each event, and at `next_timer`.
pub fn Keeper.advance(edit self, now: MonotonicTime) -> Work {
  claim result.orders.size == @hops.size == old @hops.size

  // A hop that has a process isn't given another.
  claim every id in 0..@hops.size {
    if result.orders[id] == :launch {
      not (old @hops)[id].phase.has_process and @hops[id].phase.has_process
    }
  }

  // A hop is only stopped if it broke or was changed, if the hop before it is down, or if nobody
  // needs it.
  claim every id in 0..@hops.size {
    if result.orders[id] == :stop {
      (old @hops)[id].phase.has_to_stop
        or is_cut_off(@plan, @hops, id)
        or not is_needed(@routes, id)
    }
  }

  // A hop that broke, was changed or was cut off is always stopped, so that it can be launched
  // again.
  claim stops_broken_hops(@plan, old @hops, @hops, result.orders)

  // The hops that are needed are launched when they're due, and the others are stopped.
  claim follows_need(@plan, @routes, old @hops, @hops, result.orders, now)

  // No delay is cut short, and none is forgotten unless its hop had stayed up.
  claim keeps_delays(old @hops, @hops, now, @plan.timing)

  // While an open chain works as far as some hop, that hop is left alone, whatever is beyond it.
  claim spares_working_hops(old @routes, old @hops, @hops, result.orders)

  // No destination is left using a chain with a hop that's down.
  claim every route in @routes { uses_only_working_hops(route, @hops) }

  // A route that works is kept. Without one, another chain is opened after each `move_after`.
  claim all_move_when_due(old @routes, @routes, old @hops, now, @plan.timing)

  // A test goes through the hops of its own chain, as far as they're up.
  claim every begun in result.tests { follows_its_chain(begun, @routes, @hops) }
  claim every begun in result.tests { is_of_edition(begun, @plan, @edition) }

  // Every test that's due is begun, and no chain waits for a test that wasn't handed out.
  claim every route in @routes { has_no_test_due(route, @hops, now) }
  claim hands_out_tests(old @routes, @routes, result.tests)

  // It leaves nothing that's due undone, and has nothing to do while nothing is due.
  claim if now < MonotonicTime.distant_future() { is_idle(self, now) }
  claim if is_idle(old self, now) { result.is_empty() }

  opened = @update_routes(now)
  orders = @step_hops(now)
  Work { opened, orders, tests: @start_tests(now) }
}

fn Keeper.update_routes(edit self, now: MonotonicTime) -> List<(Size, Size)> {
  claim @routes.size == old @routes.size
  claim every at in 0..@routes.size { keeps_its_chains((old @routes)[at], @routes[at]) }

  claim every route in @routes { uses_only_working_hops(route, @hops) }
  claim all_move_when_due(old @routes, @routes, @hops, now, @plan.timing)
  claim hands_out_tests(old @routes, @routes, [])
  claim if (every route in old @routes { is_settled(route, @hops, now) }) {
    result.is_empty() and identical(@routes, old @routes)
  }

  var opened = List<(Size, Size)>()
  for destination in 0..@routes.size {
    edit route = @routes[destination]
    if route.in_use is some(chain) and not is_up(route.chains[chain], @hops) {
      route.lose(now, @plan.timing)
    } else if route.widen(now, @plan.timing) is some(chain) {
      opened.push((destination, chain))
    }
  }

  opened
}

fn is_up(chain: Chain, hops: [HopState]) -> Bool { chain.all(id => hops[id].phase is :up) }

// A hop comes after its parent in the plan, so one pass stops all the hops beyond a break.
fn Keeper.step_hops(edit self, now: MonotonicTime) -> List<Order?> {
  claim result.size == @hops.size == old @hops.size
  claim every id in 0..@hops.size {
    if result[id] == :stop {
      (old @hops)[id].phase.has_to_stop
        or is_cut_off(@plan, @hops, id)
        or not is_needed(@routes, id)
    }
  }

  claim follows_need(@plan, @routes, old @hops, @hops, result, now)
  claim keeps_delays(old @hops, @hops, now, @plan.timing)
  claim stops_broken_hops(@plan, old @hops, @hops, result)
  claim are_at_rest(@plan, @routes, @hops, now)
  claim if are_at_rest(@plan, @routes, old @hops, now) {
    @hops == old @hops and every order in result { order is none }
  }

  claim every id in 0..@hops.size {
    if result[id] == :launch {
      not (old @hops)[id].phase.has_process and @hops[id].phase.has_process
    }
  }

  claim spares_working_hops(@routes, old @hops, @hops, result)

  needed = needed_hops(@routes)
  var orders = List<Order?>()
  for id in 0..@hops.size {
    invariant orders.size == id and @hops.size == old @hops.size
    invariant every later in id..@hops.size { @hops[later] == (old @hops)[later] }
    invariant every done in 0..id {
      hop.stepped(
        (old @hops)[done],
        @hops[done],
        needed.has(done) and not is_cut_off(@plan, @hops, done),
        orders[done],
        now,
        @plan.timing,
      )
    }

    has_way_in = if @plan.hops[id].parent is some(parent) {
      @hops[parent].phase is :up
    } else {
      true
    }

    orders.push(@hops[id].step(needed.has(id) and has_way_in, now, @plan.timing))
  }

  prove keeps_wanted_hops(@plan, @routes, old @hops, @hops, orders)
  prove every route in @routes {
    every chain in 0..route.chains.size {
      every depth in 0..route.chains[chain].size {
        if route.open.has(chain) and works_as_far_as(route.chains[chain], depth, old @hops) {
          orders[route.chains[chain][depth]] is none
            and @hops[route.chains[chain][depth]].phase is :up
        }
      }
    }
  } by {
    keeps_working_part(route.chains[chain], depth, @plan, @routes, old @hops, @hops, orders)
  }

  orders
}

fn needed_hops(routes: [Route]) -> Set<HopId> {
  claim every id: HopId { result.has(id) == is_needed(routes, id) }

  var needed = Set<HopId>()
  for at, route in routes {
    for chain, ids in route.chains {
      invariant every id: HopId {
        needed.has(id)
          == (is_needed(routes[..at], id) or any earlier in 0..chain {
            route.open.has(earlier) and route.chains[earlier].has(id)
          })
      }

      if route.open.has(chain) { needed.extend(ids) }
    }
  }

  needed
}

fn Keeper.start_tests(edit self, now: MonotonicTime) -> List<Test> {
  claim same_chains_open(old @routes, @routes)
  claim every begun in result { follows_its_chain(begun, @routes, @hops) }
  claim every begun in result { is_of_edition(begun, @plan, @edition) }
  claim every route in @routes { has_no_test_due(route, @hops, now) }
  claim hands_out_tests(old @routes, @routes, result)
  claim if (every route in old @routes { has_no_test_due(route, @hops, now) }) { result.is_empty() }

  var tests = List<Test>()
  for destination in 0..@routes.size {
    name = @plan.destinations[destination].name
    tests += start_tests_of(edit @routes[destination], destination, name, @edition, @hops, now)
  }

  tests
}

fn start_tests_of(
  edit route: Route,
  destination: Size,
  name: Str,
  edition: Edition,
  hops: [HopState],
  now: MonotonicTime,
) -> List<Test> {
  claim same_choice(old route, route) and keeps_test_times(old route, route)
  claim every begun in result {
    begun.destination == destination and is_test_of(begun, route, hops)
  }

  claim every begun in result {
    begun.begun_as.name == name and begun.begun_as.edition == edition
  }

  claim has_no_test_due(route, hops, now)
  claim if has_no_test_due(old route, hops, now) { result.is_empty() }
  claim every chain: Size {
    route.is_testing(chain)
      == ((old route).is_testing(chain) or has_test(result, destination, chain))
  }

  var tests = List<Test>()
  for chain in 0..route.chains.size {
    invariant same_choice(old route, route) and keeps_test_times(old route, route)

    runs = runs_while_up(route.chains[chain], hops)
    last = runs.last() else continue
    is_whole = runs.size == route.chains[chain].size
    if route.start_test(chain, if is_whole { last.number } else { none }, now) {
      tests.push(Test { destination, chain, runs, begun_as: Version { name, edition } })
    }
  }

  tests
}

fn runs_while_up(chain: Chain, hops: [HopState]) -> List<Run> {
  claim are_working_part(result, chain, hops)

  var runs = List<Run>()
  for id in chain {
    if hops[id].phase is not :up { break }
    runs.push(Run { hop: id, number: hops[id].run })
  }

  runs
}

// The next time at which `advance` may have work, unless an event comes first. A timer that has
// already passed is waiting for an event.
pub fn Keeper.next_timer(self, now: MonotonicTime) -> MonotonicTime? {
  // No retry, test or move falls due while the runner sleeps.
  claim every later: MonotonicTime {
    if is_idle(self, now) and now <= later and (if result is some(timer) { later < timer }) {
      is_idle(self, later)
    }
  }

  // The runner does get to sleep.
  claim if result is some(timer) { timer > now }

  timers = @hops.map(state => state.retry_at) + @routes.flat_map(route => route.timers())
  next = timers.filter(timer => timer > now).min()
  prove every route in @routes { timers.has(route.move_at) }
  prove every route in @routes { route.has_test_times_in(timers) }
  next
}

// Notes that a new helper answered. Returns false if that's old news.
pub fn Keeper.answered(edit self, run: Run, now: MonotonicTime) -> Bool {
  claim only_changed(old @hops, @hops, run.hop) and identical(@routes, old @routes)

  spec before = (old @hops)[run.hop]
  claim result == (before.phase is :starting and before.run == run.number)
  claim if result { hop.came_up(before, @hops[run.hop], now) } else { @hops == old @hops }

  @hops[run.hop].answered(run.number, now)
}

// Notes that a running helper is silent, or lacks its port. Returns false if that's old news.
pub fn Keeper.failed(edit self, run: Run, now: MonotonicTime) -> Bool {
  claim only_changed(old @hops, @hops, run.hop) and identical(@routes, old @routes)
  claim result == is_live_now(run, old @hops)
  claim if result {
    found_broken(old @hops, @hops, run.hop, now, @plan.timing)
  } else {
    @hops == old @hops
  }

  @hops[run.hop].failed(run.number, now, @plan.timing)
}

// Notes that a helper has exited, or couldn't be started. Returns true if that's a new failure.
pub fn Keeper.exited(edit self, id: HopId, now: MonotonicTime) -> Bool {
  claim only_changed(old @hops, @hops, id) and identical(@routes, old @routes)

  // An exit that wasn't asked for sets a longer delay. Any exit leaves the hop free to be launched.
  spec before = (old @hops)[id]
  claim result == before.phase.is_live and @hops[id].phase is :stopped
  claim if result {
    hop.backed_off(before, @hops[id], now, @plan.timing)
  } else {
    hop.same_delay(before, @hops[id])
  }

  @hops[id].exited(now, @plan.timing)
}

// Notes how a test ended. Returns the verdict that was acted on, which is :undecided if a helper
// that it's about has gone down since the test began, or its chain has been closed.
pub fn Keeper.tested(edit self, done: Test, verdict: Verdict, now: MonotonicTime) -> Verdict {
  // A destination that can't be reached is held against no hop.
  claim if verdict is :broken(run) {
    only_changed(old @hops, @hops, run.hop)
  } else {
    @hops == old @hops
  }

  // A break is held against the helper that was named, unless that one has gone already.
  claim if verdict is :broken(run) and is_live_now(run, old @hops) {
    result == verdict and found_broken(old @hops, @hops, run.hop, now, @plan.timing)
  } else {
    result is not :broken(_) and @hops == old @hops
  }

  // A pass counts just if it went through every hop of an open chain, and those helpers are up.
  spec route = (old @routes)[done.destination]
  spec is_valid =
    route.open.has(done.chain) and are_whole_chain(done.runs, route.chains[done.chain], old @hops)
  claim (result is :passed) == (verdict is :passed and is_valid)
  claim (result is :unreachable) == (verdict is :unreachable and is_valid)

  // A destination is only called unreachable if it has no route, and by a chain that's still tried.
  claim if result is :unreachable {
    @routes[done.destination].in_use is none and @routes[done.destination].open.has(done.chain)
  }

  // The route that's taken is the chain that passed, and it's lost only if that same chain fails.
  claim @routes[done.destination].in_use == match result {
    :passed => done.chain
    :unreachable if route.in_use == done.chain => none
    else => route.in_use
  }

  // However a test ends, the chain will have another.
  claim not @routes[done.destination].is_testing(done.chain)
  claim @routes[done.destination].tests_by(
    done.chain,
    now + if result is :unreachable { @plan.timing.max_delay } else { @plan.timing.test_every },
  )

  // A test that fails again doesn't put off the move to another chain.
  claim @routes[done.destination].move_at
    == if result is :unreachable and route.in_use == done.chain {
      now + @plan.timing.move_after
    } else {
      route.move_at
    }

  claim every at in 0..@routes.size {
    at == done.destination or identical(@routes[at], (old @routes)[at])
  }

  // Only a pass gives a destination a route or closes its other chains.
  claim @routes.size == old @routes.size and every at in 0..@routes.size {
    if result is not :passed or at != done.destination {
      identical(@routes[at].open, (old @routes)[at].open)
        and (@routes[at].in_use is none or @routes[at].in_use == (old @routes)[at].in_use)
    }
  }

  is_current = @routes[done.destination].open.has(done.chain)
    and done.runs == runs_while_up(@routes[done.destination].chains[done.chain], @hops)
  accepted: Verdict = match verdict {
    :passed | :unreachable if is_current and done.is_whole(@plan) => verdict
    :broken(run) => if @failed(run, now) { verdict } else { :undecided }
    else => :undecided
  }

  @routes[done.destination].finish_test(done.chain, accepted.outcome(), now, @plan.timing)
  accepted
}

fn Verdict.outcome(self) -> Outcome {
  match self {
    :passed => :passed
    :unreachable => :unreachable
    :broken(_) | :undecided => :undecided
  }
}
