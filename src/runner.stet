// The event loop. It tells the keeper what the helpers and the probes did, and carries out its
// decisions.
import io
import queue
import system
import tasks
import ./changes { Change }
import ./checkups { Checkups, Register }
import ./config { Config, PortNumber }
import ./control { Desk }
import ./failures { Failure }
import ./helpers { Answers, Helpers, Inquiries }
import ./hop { Order }
import ./keeper { Keeper, Run, Test, Verdict, Work }
import ./plan { HopId, Plan }
import ./ports { Listener, NewPorts, Ports }
import ./probers { Finding, Findings, Jobs, Submitted }
import ./reloads { Inbox, Reloads }
import ./roster { Entries, Roster }
import ./switchboard { Lines, Switchboard }
import ./traffic { Meters, Traffic }

// What the user may want to know. A chain is a position in its destination's list.
pub type Notice =
  | hop_up(hop: HopId)
  | hop_failed(hop: HopId, failure: Failure, retry_in: Duration)
  | hop_closed(hop: HopId)
  | trying(destination: Size, chain: Size)
  | unreachable(destination: Size, chain: Size, retry_in: Duration)
  | routed(destination: Size, chain: Size)
  | route_lost(destination: Size)
  | changed(Change)
  | reloaded

type Runner {
  keeper: Keeper,
  helpers: Helpers,
  ports: Ports,
  announced: List<Size?>,  // The chain that each destination was last said to use.
  notices: List<Notice>,
}

// Keeps the plan's routes alive until the task is canceled or `notify` returns false, and then
// stops every helper. `listeners` has a local port for each destination, or is empty to serve none.
// Reloads come by the `desk`, so each notice is given with the plan that it's about.
pub fn run(
  layout: Plan,
  take listeners: List<Listener>,
  desk: Desk?,
  notify: fn(Notice, Plan) -> Bool,
) {
  var runner = Runner {
    keeper: Keeper.new(layout),
    helpers: Helpers.new(),
    ports: Ports.new(),
    announced: layout.destinations.map(_ => none),
    notices: changes.new_picks(Map(), layout.picks).map(pick => :changed(pick)),
  }

  // The keeper asks for one job for each chain and launch, so the queues need no limit.
  with Switchboard = Lines.new(runner.keeper),
      Roster = Entries.new(),
      Traffic = Meters.new(),
      Checkups = Register.new(),
      NewPorts = queue.Queue<ports.NewPort>.new(system.no_limit),
      Inquiries = queue.Queue<helpers.FirstHop>.new(system.no_limit),
      Answers = queue.Queue<helpers.Answer>.new(system.no_limit),
      Reloads = Inbox.new(),
      Jobs = queue.Queue<Submitted>.new(system.no_limit),
      Findings = queue.Queue<Finding>.new(system.no_limit) {
    listeners.append(runner.ports.open_doors(layout))
    runner.ports.take_up(layout, listeners)
    tasks.cancel_when(
      () => runner.keep(notify),
      () => {
        _ = tasks.all(
          helpers.serve_inquiries,
          probers.serve,
          ports.serve,
          () => if desk is some(open) { open.serve() },
        )
      },
    )
  }
}

fn Runner.keep(edit self, notify: fn(Notice, Plan) -> Bool) {
  // It sleeps only until the keeper's next timer, as of the time that the keeper last acted on.
  claim before Runner.wait(_, timer) { last Keeper.next_timer returned timer }
  claim before Keeper.next_timer(_, now) { last Keeper.advance(_, now) returned _ }

  while not tasks.is_canceled() {
    // This comes first, since a notice that was still to be given would be about the old plan.
    @take_reload()
    now = Clock.monotonic()
    @helpers.finish_launches()
    @take_events(now)
    @advance(now)
    if not replace(edit @notices, []).all(notice => notify(notice, @keeper.plan)) { break }

    // The timer is as of `now`, so one that fell due during the launches isn't missed.
    @wait(@keeper.next_timer(now))
  }

  @helpers.stop_all()
}

// Waits for a helper, a probe, a reload or the timer, whichever is first.
fn Runner.wait(edit self, timer: MonotonicTime?) {
  pause = if timer is some(time) { time - Clock.monotonic() } else { forever }
  _ = tasks.race(
    () => @helpers.wait(),
    () => probers.wait(),
    () => reloads.wait(),
    () => tasks.sleep(pause),
  )
}

fn Runner.take_reload(edit self) {
  asked = Reloads.next() else return
  differences = @reload(asked.settings) catch e {
    return Reloads.settle(asked.number, :refused(e.message))
  }

  Reloads.settle(asked.number, :reloaded(differences))
}

// It never waits, so no other task sees a part of a reload.
fn Runner.reload(edit self, settings: Config) -> List<Change> {
  // A reload that's refused changes no decision, route or port, and prints nothing.
  claim if fails {
    identical(@keeper, old @keeper)
      and @notices == old @notices
      and Switchboard.take_up never called
      and Ports.take_up never called
  }

  var (opened, picks) =
    @ports.open_local(settings, @keeper.plan.picks, number => Roster.is_taken(number))
  next = @keeper.plan.revised(settings).with_picks(picks)
  opened.append(@ports.open_doors(next))

  differences = changes.between(@keeper.plan, next)
  for change in differences { @notices.push(:changed(change)) }
  @notices.push(:reloaded)

  routed_ports = @routed_ports()
  @keeper.reload(next)
  Switchboard.take_up(@keeper)
  @ports.take_up(@keeper.plan, opened)
  @announce_reloaded_routes(routed_ports)
  differences
}

// The local port of each destination that has a route.
fn Runner.routed_ports(self) -> Map<Text, PortNumber> {
  var found = Map<Text, PortNumber>()
  for at, destination in @keeper.plan.destinations {
    if @announced[at] is not none and @keeper.plan.local_port_of(destination) is some(number) {
      found[destination.name] = number
    }
  }

  found
}

// What was last printed is out of date if the route has been lost, or is on another local port.
fn Runner.announce_reloaded_routes(edit self, routed_ports: Map<Text, PortNumber>) {
  @announced = @keeper.routes.map(route => route.in_use)
  for at, destination in @keeper.plan.destinations {
    printed_port = routed_ports.get(destination.name) else continue
    match @announced[at] {
      none => @notices.push(:route_lost(at))
      some(chain) => if @keeper.plan.local_port_of(destination) != printed_port {
        @notices.push(:routed(at, chain))
      }
    }
  }
}

fn Runner.take_events(edit self, now: MonotonicTime) {
  // The keeper hears of a test, a start or an exit just as it was reported.
  claim before Keeper.tested(_, done, verdict) {
    any Keeper.placed(_, reported) returned some(done) {
      any probers.take_findings returned findings { findings.has(:tested(reported, verdict)) }
    }
  }

  claim before Keeper.answered(_, run) {
    any probers.take_findings returned findings { findings.has(:answered(run)) }
  }

  claim before Keeper.exited(_, hop) {
    last Helpers.next_exit returned some(exit) and exit.hop == hop
  }

  while @helpers.next_exit() is some(exit) { @note_exit(exit.hop, :exited(exit.reason), now) }
  for finding in probers.take_findings() {
    match finding {
      :answered(run) => if @keeper.answered(run, now) { @notices.push(:hop_up(run.hop)) }
      :failed(run, failure) => if @keeper.failed(run, now) { @note_failure(run.hop, failure) }
      :tested(reported, verdict) => @note_test(@keeper.placed(reported) else continue, verdict, now)
    }
  }
}

fn Runner.note_test(edit self, done: Test, verdict: Verdict, now: MonotonicTime) {
  match @keeper.tested(done, verdict, now) {
    :broken(run) => @note_failure(run.hop, :stopped_answering)
    :unreachable => {
      delay = @keeper.routes[done.destination].delay(done.chain)
      @notices.push(:unreachable(done.destination, done.chain, delay))
    }
    :passed | :undecided => {}
  }
}

fn Runner.note_exit(edit self, hop: HopId, failure: Failure, now: MonotonicTime) {
  if @keeper.exited(hop, now) { @note_failure(hop, failure) }
}

fn Runner.note_failure(edit self, hop: HopId, failure: Failure) {
  @notices.push(:hop_failed(hop, failure, @keeper.hops[hop].delay))
}

fn Runner.advance(edit self, now: MonotonicTime) {
  claim before Runner.carry_out(_, work) { last Keeper.advance returned work }
  claim Keeper.advance.calls.size == 1 and Runner.carry_out.calls.size == 1

  // A hop that's stopped after a failure has had its notice.
  was_sound = @keeper.hops.map(state => state.phase.is_live or state.phase is :outdated)
  work = @keeper.advance(now)

  // Connections go to a new route before the old one's helpers are stopped.
  @publish_routes()
  for (destination, chain) in work.opened { @notices.push(:trying(destination, chain)) }
  @carry_out(work, was_sound, now)
}

fn Runner.carry_out(edit self, work: Work, was_sound: [Bool], now: MonotonicTime) {
  // A helper is launched or stopped only on the keeper's order, and no order or test is left out.
  claim before Helpers.launch(_, run) { work.orders.get(run.hop) is some(some(:launch)) }
  claim before Helpers.stop(_, hop) { work.orders.get(hop) is some(some(:stop)) }
  claim were_carried_out(work.orders) and were_submitted(work.tests)

  for hop, order in work.orders {
    // No earlier hop's order has been skipped.
    invariant were_carried_out(work.orders[..hop])

    match order else continue {
      :launch => @launch(hop, now)
      :stop => {
        @helpers.stop(hop)
        if was_sound[hop] { @notices.push(:hop_closed(hop)) }
      }
    }
  }

  for begun in work.tests { probers.submit(:examine(begun)) }
}

spec fn were_carried_out(orders: [Order?]) -> Bool {
  every hop in 0..orders.size {
    (if orders[hop] == :launch { Runner.launch(_, hop) called })
      and if orders[hop] == :stop { Helpers.stop(_, hop) called }
  }
}

spec fn were_submitted(tests: [Test]) -> Bool {
  every begun in tests { probers.submit(:examine(begun)) called }
}

fn Runner.launch(edit self, hop: HopId, now: MonotonicTime) {
  // The hop isn't left starting for good: its helper is waited for, or its failure is noted.
  spec current = (old @keeper).run_of(hop)
  claim Helpers.launch(_, current) called
  claim Keeper.exited(_, hop) called
    or any Helpers.launch returned helper { probers.submit(:await_start(current, helper)) called }

  run = @keeper.run_of(hop)
  helper = @helpers.launch(run, @keeper.plan.hops[hop].host, @ports.door_of(hop)) catch e {
    needed = if e is io.Error(_) { "a folder for ssh's socket" } else { "a local port" }
    return @note_exit(hop, :not_launched("couldn't get {needed} ({e})"), now)
  }

  probers.submit(:await_start(run, helper))
}

// A route is switched and announced in one step, so what's printed is what's used.
fn Runner.publish_routes(edit self) {
  // Connections are sent to the last hop of the chain that's in use, and nowhere without one.
  claim before Switchboard.set_route(destination, through) {
    destination < (old @keeper).routes.size and is_exit_of(through, old @keeper, destination)
  }

  claim every at in 0..@keeper.routes.size { @announced[at] == @keeper.routes[at].in_use }

  for destination, route in @keeper.routes {
    if route.in_use == @announced[destination] { continue }
    @announced[destination] = route.in_use
    if route.in_use is some(chain) {
      last = route.chains[chain].last() else panic("a chain has at least one hop")
      Switchboard.set_route(destination, @keeper.run_of(last))
      @notices.push(:routed(destination, chain))
    } else {
      Switchboard.set_route(destination, none)
      @notices.push(:route_lost(destination))
    }
  }
}

spec fn is_exit_of(through: Run?, state: Keeper, destination: Size) -> Bool {
  route = state.routes[destination]
  chain = route.in_use else return through is none
  through is some(run)
    and run.hop == route.chains[chain].last()
    and run.number == state.hops[run.hop].run
}
