// The terms that the keeper's claims use, and a lemma. None of this is built into the program.
part of keeper

spec fn is_needed(routes: [Route], id: HopId) -> Bool { routes.any(route => route.needs(id)) }

spec fn is_cut_off(layout: Plan, hops: [HopState], id: HopId) -> Bool {
  layout.hops[id].parent is some(parent) and parent < hops.size and hops[parent].phase is not :up
}

spec fn works_as_far_as(chain: [HopId], depth: Int, hops: [HopState]) -> Bool {
  every at in 0..chain.size {
    if at <= depth { chain[at] < hops.size and hops[chain[at]].phase is :up }
  }
}

spec fn spares_working_hops(
  routes: [Route],
  before: [HopState],
  after: [HopState],
  orders: [Order?],
) -> Bool {
  before.size == after.size == orders.size and every route in routes {
    every chain in 0..route.chains.size {
      every depth in 0..route.chains[chain].size {
        if route.open.has(chain) and works_as_far_as(route.chains[chain], depth, before) {
          orders[route.chains[chain][depth]] is none
            and after[route.chains[chain][depth]].phase is :up
        }
      }
    }
  }
}

spec fn uses_only_working_hops(route: Route, hops: [HopState]) -> Bool {
  if route.in_use is some(chain) {
    works_as_far_as(route.chains[chain], route.chains[chain].size - 1, hops)
  }
}

spec fn is_up_now(run: Run, hops: [HopState]) -> Bool {
  run.hop < hops.size and hops[run.hop].phase is :up and hops[run.hop].run == run.number
}

spec fn is_live_now(run: Run, hops: [HopState]) -> Bool {
  run.hop < hops.size and hops[run.hop].phase.is_live and hops[run.hop].run == run.number
}

// The runs are the helpers of the chain's hops, from the nearest to the first that isn't up.
spec fn are_working_part(runs: [Run], chain: [HopId], hops: [HopState]) -> Bool {
  runs.size <= chain.size
    and (every at in 0..runs.size { runs[at].hop == chain[at] and is_up_now(runs[at], hops) })
    and (runs.size == chain.size or not works_as_far_as(chain, runs.size, hops))
}

spec fn are_whole_chain(runs: [Run], chain: [HopId], hops: [HopState]) -> Bool {
  runs.size == chain.size and are_working_part(runs, chain, hops)
}

spec fn follows_its_chain(begun: Test, routes: [Route], hops: [HopState]) -> Bool {
  begun.destination < routes.size and is_test_of(begun, routes[begun.destination], hops)
}

spec fn is_of_edition(begun: Test, layout: Plan, edition: Edition) -> Bool {
  begun.begun_as.edition == edition
    and begun.destination < layout.destinations.size
    and begun.begun_as.name == layout.destinations[begun.destination].name
}

spec fn is_test_of(begun: Test, route: Route, hops: [HopState]) -> Bool {
  begun.chain < route.chains.size
    and begun.runs.size > 0
    and are_working_part(begun.runs, route.chains[begun.chain], hops)
}

spec fn follows_need(
  layout: Plan,
  routes: [Route],
  before: [HopState],
  after: [HopState],
  orders: [Order?],
  now: MonotonicTime,
) -> Bool {
  before.size == after.size == orders.size == layout.hops.size and every id in 0..before.size {
    is_due = not before[id].phase.has_process and now >= before[id].retry_at
    if is_needed(routes, id) {
      (if orders[id] == :launch { is_due })
        and (if is_due and not is_cut_off(layout, after, id) { orders[id] == :launch })
    } else {
      orders[id] != :launch and if before[id].phase.is_live { orders[id] == :stop }
    }
  }
}

// The destination's open chains stay open, and it takes no new route.
spec fn keeps_its_chains(before: Route, after: Route) -> Bool {
  after.chains == before.chains
    and (after.in_use is none or after.in_use == before.in_use)
    and every chain: Size {
      if before.open.has(chain) { after.open.has(chain) }
    }
}

spec fn keeps_wanted_hops(
  layout: Plan,
  routes: [Route],
  before: [HopState],
  after: [HopState],
  orders: [Order?],
) -> Bool {
  before.size == after.size == orders.size == layout.hops.size and every id in 0..before.size {
    if before[id].phase is :up and is_needed(routes, id) and not is_cut_off(layout, after, id) {
      orders[id] is none and after[id].phase is :up
    }
  }
}

// Each hop that's kept gives the next its way in.
proof fn keeps_working_part(
  chain: [HopId],
  depth: Int,
  layout: Plan,
  routes: [Route],
  before: [HopState],
  after: [HopState],
  orders: [Order?],
) {
  require 0 <= depth < chain.size and plan.is_linked(chain, layout.hops)
  require keeps_wanted_hops(layout, routes, before, after, orders)
  claim if works_as_far_as(chain, depth, before) and every id in chain { is_needed(routes, id) } {
    orders[chain[depth]] is none and after[chain[depth]].phase is :up
  }

  if depth > 0 {
    keeps_working_part(chain, depth - 1, layout, routes, before, after, orders)
  }
}

spec fn same_chains_open(before: [Route], after: [Route]) -> Bool {
  after.size == before.size and every at in 0..after.size { same_choice(before[at], after[at]) }
}

spec fn same_choice(before: Route, after: Route) -> Bool {
  after.chains == before.chains
    and identical(after.open, before.open)
    and after.in_use == before.in_use
    and after.move_at == before.move_at
}

// News of one hop, such as its failure, changes no other.
spec fn only_changed(before: [HopState], after: [HopState], changed: HopId) -> Bool {
  after.size == before.size
    and every id in 0..after.size { id == changed or after[id] == before[id] }
}

spec fn found_broken(
  before: [HopState],
  after: [HopState],
  id: HopId,
  now: MonotonicTime,
  timing: Timing,
) -> Bool {
  id < before.size == after.size
    and after[id].phase is :broken
    and hop.backed_off(before[id], after[id], now, timing)
}

spec fn stops_broken_hops(
  layout: Plan,
  before: [HopState],
  after: [HopState],
  orders: [Order?],
) -> Bool {
  before.size == orders.size == layout.hops.size and every id in 0..before.size {
    if before[id].phase.has_to_stop
        or (before[id].phase.is_live and is_cut_off(layout, after, id)) {
      orders[id] == :stop
    }
  }
}

spec fn keeps_delays(
  before: [HopState],
  after: [HopState],
  now: MonotonicTime,
  timing: Timing,
) -> Bool {
  after.size == before.size
    and every id in 0..after.size { hop.keeps_delay(before[id], after[id], now, timing) }
}

// A route with a hop that's down is lost, and one more chain is opened if that's due.
spec fn moves_when_due(
  before: Route,
  after: Route,
  hops: [HopState],
  now: MonotonicTime,
  timing: Timing,
) -> Bool {
  if not uses_only_working_hops(before, hops) {
    after.in_use is none
      and identical(after.open, before.open)
      and after.move_at == now + timing.move_after
  } else if before.is_due_to_move(now) {
    after.move_at == now + timing.move_after
      and any chain in 0..before.chains.size { opened_next(before, after, chain) }
  } else {
    after.in_use == before.in_use
      and identical(after.open, before.open)
      and after.move_at == before.move_at
  }
}

spec fn all_move_when_due(
  before: [Route],
  after: [Route],
  hops: [HopState],
  now: MonotonicTime,
  timing: Timing,
) -> Bool {
  after.size == before.size
    and every at in 0..after.size { moves_when_due(before[at], after[at], hops, now, timing) }
}

// A chain can be tested once its first hop is up.
spec fn is_due_for_test(route: Route, chain: Size, hops: [HopState], now: MonotonicTime) -> Bool {
  ids = route.chains.get(chain) else return false
  last = ids.last() else return false
  if works_as_far_as(ids, ids.size - 1, hops) {
    route.is_due_for_test(chain, hops[last].run, now)
  } else {
    works_as_far_as(ids, 0, hops) and route.is_due_for_test(chain, none, now)
  }
}

spec fn has_no_test_due(route: Route, hops: [HopState], now: MonotonicTime) -> Bool {
  every chain in 0..route.chains.size { not is_due_for_test(route, chain, hops, now) }
}

// A chain is newly marked as being tested just if its test is among these.
spec fn hands_out_tests(before: [Route], after: [Route], tests: [Test]) -> Bool {
  after.size == before.size and every at in 0..after.size {
    every chain: Size {
      after[at].is_testing(chain) == (before[at].is_testing(chain) or has_test(tests, at, chain))
    }
  }
}

spec fn has_test(tests: [Test], destination: Int, chain: Size) -> Bool {
  any begun in tests { begun.destination == destination and begun.chain == chain }
}

// The hop is neither due to be launched nor due to be stopped.
spec fn is_at_rest(
  layout: Plan,
  routes: [Route],
  hops: [HopState],
  id: HopId,
  now: MonotonicTime,
) -> Bool {
  state = hops.get(id) else return true
  is_wanted = is_needed(routes, id) and not is_cut_off(layout, hops, id)
  match state.phase {
    :stopped => not is_wanted or now < state.retry_at
    :starting | :up => is_wanted
    :broken | :outdated => false
    :stopping => true
  }
}

spec fn are_at_rest(layout: Plan, routes: [Route], hops: [HopState], now: MonotonicTime) -> Bool {
  every id in 0..hops.size { is_at_rest(layout, routes, hops, id, now) }
}

// The destination is neither due to lose its route nor due to open another chain.
spec fn is_settled(route: Route, hops: [HopState], now: MonotonicTime) -> Bool {
  uses_only_working_hops(route, hops) and not route.is_due_to_move(now)
}

// No launch, stop, test or move is due.
spec fn is_idle(state: Keeper, now: MonotonicTime) -> Bool {
  are_at_rest(state.plan, state.routes, state.hops, now) and every route in state.routes {
    is_settled(route, state.hops, now) and has_no_test_due(route, state.hops, now)
  }
}

spec fn Work.is_empty(self) -> Bool {
  @opened.is_empty() and @tests.is_empty() and every order in @orders { order is none }
}

spec fn has_same_hosts(names: [Text], before: Plan, after: Plan) -> Bool {
  every name in names { before.hosts.get(name) == after.hosts.get(name) }
}

spec fn has_same_chain_hosts(chain: [HopId], before: Plan, after: Plan) -> Bool {
  every id in chain {
    id < after.hops.size and has_same_hosts(after.hops[id].path, before, after)
  }
}

// It has no route and nothing to wait for, so the next `advance` opens its first chain.
spec fn starts_over(route: Route) -> Bool {
  route.in_use is none
    and route.move_at == MonotonicTime.distant_past()
    and every chain: Size { not route.open.has(chain) and not route.is_testing(chain) }
}

// What a reload to `next` leaves of one of its destinations.
spec fn is_carried_over(
  before: Keeper,
  wanted: Destination,
  next: Plan,
  route: Route,
  history: History,
) -> Bool {
  is_all_new = starts_over(route)
    and history.retargeted_in == history.restarted_in == history.changed_in == before.edition + 1
  at = before.plan.destinations.find_where(each => each.name == wanted.name) else return is_all_new
  (was, had, earlier) = (before.plan.destinations[at], before.routes[at], before.histories[at])
  if wanted == was
      and every chain in was.chains { has_same_chain_hosts(chain, before.plan, next) } {
    return identical(route, had) and history == earlier
  }

  if wanted.target != was.target { return is_all_new }
  history.changed_in == before.edition + 1
    and history.retargeted_in == earlier.retargeted_in
    and if had.in_use is some(used)
        and wanted.chains.has(had.chains[used])
        and has_same_chain_hosts(had.chains[used], before.plan, next) {
          route.in_use is some(chain)
            and route.chains[chain] == had.chains[used]
            and (every any_chain: Size { not route.is_testing(any_chain) })
            and history.restarted_in == earlier.restarted_in
        } else {
          starts_over(route) and history.restarted_in == before.edition + 1
        }
}
