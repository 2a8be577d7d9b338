// These tests put the keeper in a small model of the world, and check the rules at every order.
import ./config { Config }
import ./samples { Edit, db_test, sample_config }

type Place = east | west | inner | deep | db | web | cache

// What a host or a service is doing. A frozen host's helpers keep running, and say nothing.
type Health = fine | down | frozen

type Helper { run: Run, is_exiting: Bool = false }

type World {
  settings: Config,
  keeper: Keeper,
  now: MonotonicTime = MonotonicTime.distant_past(),
  health: Map<Text, Health> = Map(),
  helpers: Map<HopId, Helper> = Map(),
  // The verdicts that are on their way. Each arrives a second after it was true.
  verdicts: List<(Test, Verdict)> = [],
}

fn World.new() -> World {
  settings =
    sample_config(["db: east inner | west inner", "web: east", "cache: east inner deep | west"])
  World { settings, keeper: Keeper.new(Plan.new(settings)) }
}

fn World.health_of(self, name: Str) -> Health { @health.get(name) else :fine }

fn World.carries(self, id: HopId) -> Bool {
  described = @keeper.plan.hops[id]
  @helpers.has(id)
    and @health_of(described.host.address) is :fine
    and (if described.parent is some(parent) { @carries(parent) } else { true })
}

fn World.judge(self, begun: Test) -> Verdict {
  for run in begun.runs {
    if not @carries(run.hop) { return :broken(run) }
  }

  if not begun.is_whole(@keeper.plan) { return :undecided }
  if @health_of(@keeper.plan.destinations[begun.destination].name) is :fine {
    :passed
  } else {
    :unreachable
  }
}

fn World.deliver_events(edit self) {
  for id, helper in copy @helpers {
    if helper.is_exiting or @health_of(@keeper.plan.hops[id].host.address) is :down {
      @helpers.swap_remove(id)
      _ = @keeper.exited(id, @now)
    } else if @keeper.hops[id].phase is :starting {
      _ = if @carries(id) {
        @keeper.answered(helper.run, @now)
      } else {
        @keeper.failed(helper.run, @now)
      }
    }
  }

  for (begun, verdict) in replace(edit @verdicts, []) {
    _ = @keeper.tested(@keeper.placed(begun) else continue, verdict, @now)
  }
}

fn World.tick(edit self) {
  @now += 1s
  @deliver_events()
  work = @keeper.advance(@now)
  for id, order in work.orders {
    match order else continue {
      :launch => {
        expect not @helpers.has(id)  // A hop never has two processes.
        @helpers[id] = Helper { run: Run { hop: id, number: @keeper.hops[id].run } }
      }
      :stop => @helpers[id].is_exiting = true
    }
  }

  for begun in work.tests { @verdicts.push((begun, @judge(begun))) }

  // Nothing is due before the timer, so the runner may sleep until then.
  var asleep = copy @keeper
  early = asleep.advance((@keeper.next_timer(@now) else (@now + 1h)) - 1us)
  expect early.opened == [] and early.tests == [] and early.orders.all(order => order is none)
}

fn World.pass(edit self, time: Duration) {
  for _ in 0..time.seconds() { @tick() }
}

fn World.routes(self) -> List<Size?> { @keeper.routes.map(route => route.in_use) }

// The running hops, each with the number of times that it has been launched.
fn World.running(self) -> List<Text> {
  @helpers.keys().sorted().map(id => "{@keeper.plan.hops[id].label()} #{@keeper.hops[id].run}")
}

fn settled() -> World {
  var world = World.new()
  world.pass(1m)
  world
}

test "shared hops are launched once, and the chains that stand by aren't launched" {
  world = settled()
  expect world.routes() == [0, 0, 0]
  expect world.running() == ["east #1", "east > inner #1", "east > inner > deep #1"]
}

test "a break restarts that hop and those beyond it, and no other" {
  var world = settled()
  world.health["inner"] = each(Health.down, Health.frozen)
  while world.routes() != [none, 0, none] { world.tick() }
  world.health["inner"] = :fine
  world.pass(1m)
  expect world.routes() == [0, 0, 0]
  expect world.running() == ["east #1", "east > inner #2", "east > inner > deep #2"]
}

test "a destination moves when its chain stays broken, and doesn't move back" {
  var world = settled()
  world.health["east"] = each(Health.down, Health.frozen)
  world.pass(1m)
  expect world.routes() == [1, none, 1]
  world.health["east"] = :fine
  world.pass(1m)
  expect world.routes() == [1, 0, 1]
  expect world.running()[1..] == ["west #1", "west > inner #1"]
}

test "a hop closes once its last destination has moved away" {
  var world = settled()
  world.health["deep"] = :down
  world.pass(1m)
  expect world.routes() == [0, 0, 1]
  expect world.running() == ["east #1", "east > inner #1", "west #1"]
}

test "a service that's down for long restarts no hop" {
  var world = settled()
  world.health["db"] = :down
  world.pass(10m)
  expect world.routes() == [none, 0, 0]
  expect world.running()
    == ["east #1", "east > inner #1", "west #1", "west > inner #1", "east > inner > deep #1"]
}

test "a pass from before a restart doesn't count" {
  var world = settled()
  while world.verdicts.is_empty() { world.tick() }
  (begun, _) = copy world.verdicts[0]
  _ = world.keeper.exited(0, world.now)
  expect world.keeper.tested(begun, :passed, world.now) == :undecided
}

test "a pass from before a restart doesn't count once the chain is up again" {
  var world = settled()
  begun = db_test(0, [world.keeper.run_of(0), world.keeper.run_of(1)])
  world.health["db"] = :down
  world.health["inner"] = :down
  world.tick()
  world.health["inner"] = :fine
  world.pass(1m)
  expect world.running()[1] == "east > inner #2" and world.routes()[0] is none
  expect world.keeper.tested(begun, :passed, world.now) == :undecided
  expect world.routes()[0] is none
}

test "a pass through part of a chain, or through another chain's hops, gives no route" {
  var world = settled()
  world.health["db"] = :down
  world.pass(1m)
  (east, inner) = (world.keeper.run_of(0), world.keeper.run_of(1))
  done = each(db_test(0, [east]), db_test(1, [east, inner]))
  expect world.keeper.tested(done, :passed, world.now) == :undecided
  expect world.routes()[0] is none
}

type Seconds = Int where 0 <= it <= 40
type Story = List<(Place, Health, Seconds)> where it.size <= 12

test "whatever fails beyond it, a working hop is never restarted" (story: Story) {
  var world = settled()
  for (place, health, seconds) in story {
    // web needs east throughout, and east is kept healthy.
    if place is not :east { world.health[place.name] = health }
    world.pass(seconds * 1s)
    expect world.running()[0] == "east #1"
  }
}

test "once all is well, every destination has a route, and only the hops on those run" (
  story: Story,
) {
  var world = World.new()
  for (place, health, seconds) in story {
    world.health[place.name] = health
    world.pass(seconds * 1s)
  }

  world.health.clear()
  world.pass(2m)
  var on_routes = Set<HopId>()
  for route in world.keeper.routes {
    on_routes.extend(route.chains[route.in_use else panic("no route")])
  }

  expect Set.of(world.helpers.keys()) == on_routes
}

fn World.reload(edit self, edits: [Edit]) {
  for step in edits { step.apply(edit @settings) }
  @keeper.reload(@keeper.plan.revised(@settings))
}

test "a changed hop is replaced with those beyond it, once its old process is gone" {
  var world = settled()
  world.reload([:toggle_user(:inner)])
  world.tick()
  expect world.routes() == [none, 0, none] and world.helpers[1].is_exiting
  world.pass(9s)
  expect world.routes() == [0, 0, 0]
  expect world.running() == ["east #1", "east > inner #2", "east > inner > deep #2"]
}

test "a failing hop keeps its delay, unless it or a hop before it has changed" {
  host = each(samples.HostName.all)
  var world = settled()
  world.health["inner"] = :down
  world.pass(2m)
  failing = copy world.keeper.hops[1]
  expect failing.delay == 30s
  world.reload([:toggle_user(host)])
  state = world.keeper.hops[1]
  expect if host is :west {
    state == failing
  } else {
    state.delay == 0s and state.retry_at < world.now
  }
}

test "a hop that passes from a removed destination to an added one keeps its process" {
  var world = settled()
  world.reload([:remove(:db), :remove(:cache)])
  world.reload([:set_chains(:db, :far)])
  world.pass(1m)
  expect world.running() == ["east #1", "east > inner #1"]
}

test "a test from before a reload counts only for a destination that hasn't changed" {
  var world = settled()
  world.deliver_events()
  [db, web, _] = world.keeper.advance(world.now + 1m).tests else panic("every test is due")
  world.reload([:remove(:db)])
  expect world.keeper.placed(db) is none
  expect world.keeper.placed(web) == Test { ..web, destination: 1 }
  world.reload([:set_chains(:db, :east_west), :remove(:cache)])
  expect world.keeper.placed(db) is none
  expect world.keeper.placed(web) == Test { ..web, destination: 1 }
  world.reload([:remove(:web)])
  world.reload([:set_chains(:web, :near), :toggle_port(:db)])
  expect world.keeper.placed(web) is none
}

// The hosts of the chain that's in use.
fn World.route_of(self, name: Str) -> List<Text>? {
  route = @keeper.routes[try @keeper.plan.position_of(name)]
  @keeper.plan.hops[try route.chains[try route.in_use].last()].path
}

type Turn = fail_for(Place, Health, Seconds) | reload(List<Edit>)
type Turns = List<Turn> where it.size <= 12

test "through any reloads, routes are kept just as the ticket says, and all is repaired" (
  turns: Turns,
) {
  var world = settled()
  for turn in turns {
    match turn {
      :fail_for(place, health, seconds) => {
        world.health[place.name] = health
        world.pass(seconds * 1s)
      }
      :reload(edits) => {
        before = copy world
        world.reload(edits)
        check_reload(before, world)
        world.tick()
      }
    }
  }

  world.health.clear()
  world.pass(2m)
  var on_routes = Set<HopId>()
  for route in world.keeper.routes {
    on_routes.extend(route.chains[route.in_use else panic("no route")])
  }

  expect Set.of(world.helpers.keys()) == on_routes
}

fn check_reload(before: World, after: World) {
  (was, now) = (before.settings, after.settings)
  for name, listed in now.destinations {
    used = before.route_of(name)
    has_same_target = was.destinations.get(name).map(each => each.endpoint()) == listed.endpoint()
    carries_on = samples.is_unchanged(name, was, now)
      or (has_same_target
        and used is some(names)
        and listed.chains.any(chain => chain == names)
        and samples.has_same_hosts(names, was, now))
    expect after.route_of(name) == if carries_on { used } else { none }

    history = after.keeper.histories[after.keeper.plan.position_of(name) else panic("it's listed")]
    expect history.keeps_open(before.keeper.edition) == carries_on
    expect history.keeps_waiting(before.keeper.edition) == has_same_target
  }

  for id, state in before.keeper.hops {
    if samples.has_same_hosts(before.keeper.plan.hops[id].path, was, now) {
      expect after.keeper.hops[id] == state
    } else {
      expect not after.keeper.hops[id].phase.is_live
    }
  }
}
