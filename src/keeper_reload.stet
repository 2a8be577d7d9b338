// What the keeper carries over to an edited config, and what starts again.
part of keeper

// The editions in which each of these last happened to a destination. Being added counts as all.
pub data History {
  retargeted_in: Edition,  // It got a new address or port.
  restarted_in: Edition,   // It lost any route, and started from its first chain.
  changed_in: Edition,
}

pub fn History.new(added_in: Edition) -> History {
  History { retargeted_in: added_in, restarted_in: added_in, changed_in: added_in }
}

// Whether a connection that came in this edition may still wait for a route.
pub fn History.keeps_waiting(self, since: Edition) -> Bool { @retargeted_in <= since }

// Whether a connection that was made in this edition may stay open.
pub fn History.keeps_open(self, since: Edition) -> Bool { @restarted_in <= since }

spec fn History.is_in_order(self, latest: Edition) -> Bool {
  @retargeted_in <= @restarted_in <= @changed_in <= latest
}

// Takes up a revision of its plan. The next `advance` stops and launches what that calls for.
pub fn Keeper.reload(edit self, take next: Plan) {
  proved require plan.keeps_ids(@plan.hops, next.hops)
  claim @plan == old next and @edition == old @edition + 1

  // An unchanged hop keeps its process and its delay. A changed one has to stop, and has no delay.
  claim @hops.size >= old @hops.size and every id in 0..old @hops.size {
    if has_same_hosts(@plan.hops[id].path, old @plan, @plan) {
      @hops[id] == (old @hops)[id]
    } else {
      hop.was_outdated((old @hops)[id], @hops[id])
    }
  }

  // No process is forgotten, no run comes back, and a new hop has no process yet.
  claim every id in 0..@hops.size {
    if id < old @hops.size {
      @hops[id].phase.has_process == (old @hops)[id].phase.has_process
        and hop.revives_no_run((old @hops)[id], @hops[id])
    } else {
      @hops[id] == HopState.new()
    }
  }

  claim every at in 0..@routes.size {
    is_carried_over(old self, @plan.destinations[at], @plan, @routes[at], @histories[at])
  }

  var routes = List<Route>(), histories = List<History>()
  for wanted in next.destinations {
    (route, history) = @carry_over(wanted, next)
    routes.push(route)
    histories.push(history)
  }

  for id, edit state in @hops {
    if not changes.is_same_hop(id, @plan, next) { state.outdate() }
  }

  @hops.grow_to(next.hops.size, HopState.new())
  @routes = routes
  @histories = histories
  @plan = next
  @edition += 1
}

fn Keeper.carry_over(self, wanted: Destination, next: Plan) -> (Route, History) {
  claim is_carried_over(self, wanted, next, result.0, result.1)
  claim result.0.chains == wanted.chains and result.1.is_in_order(@edition + 1)

  edition = @edition + 1
  at = @plan.position_of(wanted.name) else return (Route.new(wanted.chains), History.new(edition))
  (was, route) = (@plan.destinations[at], @routes[at])
  if changes.is_same_destination(was, wanted, @plan, next) { return (route, @histories[at]) }
  if wanted.target != was.target { return (Route.new(wanted.chains), History.new(edition)) }

  history = History { ..@histories[at], changed_in: edition }
  if route.in_use is some(used)
      and wanted.chains.find(route.chains[used]) is some(chain)
      and changes.has_same_hops(wanted.chains[chain], @plan, next) {
    return (route.relisted(wanted.chains, chain), history)
  }

  (Route.new(wanted.chains), History { ..history, restarted_in: edition })
}

// A test that has ended, with the position that its destination has now. Returns none if that has
// been changed or removed since the test began, and then the test decides nothing.
pub fn Keeper.placed(self, done: Test) -> Test? {
  spec began = done.begun_as
  claim if began.edition == @edition { result == done }
  claim if began.edition != @edition {
    result == match @plan.position_of(began.name) {
      some(at) if @histories[at].changed_in <= began.edition => Test { ..done, destination: at }
      else => none
    }
  }

  if done.begun_as.edition == @edition { return done }
  at = try @plan.position_of(done.begun_as.name)
  if @histories[at].changed_in > done.begun_as.edition { return none }
  Test { ..done, destination: at }
}
