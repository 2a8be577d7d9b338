// The tasks that probe hops and test chains, so that the runner never waits for the network.
import net
import queue
import system
import tasks
import ./config { Endpoint, Host }
import ./failures { Failure }
import ./helpers { PortState }
import ./holders { Watch }
import ./keeper { Run, Test, Verdict }
import ./lag { Silences }
import ./listeners
import ./plan { Plan }
import ./probe
import ./roster { Kind, Roster }
import ./socks { DialError }
import ./switchboard { Switchboard }

pub type Job = await_start(Run, Kind) | examine(Test)

// A job may outlast its plan, so it has the one that it was made under.
pub type Submitted { job: Job, layout: Frozen<Plan> }

pub type Finding = answered(Run) | failed(Run, Failure) | tested(Test, Verdict)

// A test through a host's own helper, whose port hasn't been checked since.
data Unchecked { done: Test, verdict: Verdict }

pub shared port Jobs = queue.Queue<Submitted> { handle }
pub shared port Findings = queue.Queue<Finding> { handle }
shared port Checks = queue.Queue<Unchecked> { handle }

fn jobs(take request: queue.Request<Submitted>) -> queue.Response<Submitted> {
  Jobs.handle(request)
}

fn findings(take request: queue.Request<Finding>) -> queue.Response<Finding> {
  Findings.handle(request)
}

fn checks(take request: queue.Request<Unchecked>) -> queue.Response<Unchecked> {
  Checks.handle(request)
}

// How often a new helper is asked whether it's listening yet.
const start_poll = 100ms

// ssh lets only 128 callers wait, and seems silent to the rest, so tests mustn't all begin at once.
const job_spacing = 1ms

// How many times a probe that gets no answer looks for a shortage of open files.
const looks_per_probe = 8

// After checking ports, the keeper rests for this many times as long as that took. The limit is for
// a check that only seemed long, as when the keeper was suspended.
const rest_per_check = 3
const longest_rest = 1s

pub fn submit(take job: Job) {
  _ = queue.put(jobs, Submitted { job, layout: Switchboard.layout() })
}

// Waits until there's a finding to take, or the task is canceled.
pub fn wait() { _ = queue.wait_for_item(findings) }

pub fn take_findings() -> List<Finding> { queue.drain(findings) }

// Does the jobs that are submitted, until the task is canceled.
pub fn serve() {
  with Checks = queue.Queue<Unchecked>.new(system.no_limit) {
    _ = tasks.all(
      () => tasks.workers(next_job, next => report(do_job(next.job, next.layout.value))),
      () => check_ports(),
    )
  }
}

fn report(take finding: Finding) {
  if finding is :tested(done, verdict)
      and done.runs.any(run => Roster.own_helper(run) is not none) {
    _ = queue.put(checks, Unchecked { done, verdict })
  } else {
    _ = queue.put(findings, finding)
  }
}

// A host's own helper may give up its port at any time, and then a test may have been answered by
// a stranger. Reading who listens is slow, so one look serves all the tests that ended before it.
fn check_ports() {
  var watch = Watch.new()
  while queue.wait_for_item(checks) {
    began = Clock.monotonic()
    waiting = queue.drain(checks)
    runs = Set.of(waiting.flat_map(each => each.done.runs))
    lost: List<Run>? = watch.lost(runs.filter_map(run => Roster.own_helper(run))) catch _ { none }

    for each in waiting {
      for finding in screen(each.done, each.verdict, lost) { _ = queue.put(findings, finding) }
    }

    _ = tasks.sleep(min((Clock.monotonic() - began) * rest_per_check, longest_rest))
  }
}

// What a test has found, given the runs that have lost their ports. `lost` is none if the keeper
// couldn't look.
fn screen(done: Test, verdict: Verdict, lost: List<Run>?) -> List<Finding> {
  // A verdict stands just if no hop on the way has lost its port. Otherwise it decides nothing.
  spec is_clear = lost is some(found) and every run in done.runs { not found.has(run) }
  claim result.last() == :tested(done, if is_clear { verdict } else { :undecided })

  // A hop that has lost its port is blamed for it, and no other is.
  claim result.size == if is_clear or lost is none { 1 } else { 2 }
  claim if result.size == 2 {
    result[0] is :failed(run, :port_lost)
      and done.runs.has(run)
      and lost is some(found)
      and found.has(run)
  }

  runs = lost else return [:tested(done, :undecided)]
  nearest = done.runs.first_where(run => runs.has(run)) else return [:tested(done, verdict)]
  [:failed(nearest, :port_lost), :tested(done, :undecided)]
}

fn next_job() -> tasks.Next<Submitted> {
  _ = tasks.sleep(job_spacing)
  queue.pop(jobs)
}

fn do_job(job: Job, layout: Plan) -> Finding {
  // A verdict is reported with the test that it's about.
  claim if result is :tested(done, verdict) {
    job == :examine(done) and probe.examine(done) returned verdict
  }

  claim if result is :answered(_) { await_start returned result }

  match job {
    :await_start(run, helper) => tasks.cancel_when(
      () => await_start(run, helper, layout),
      () => lag.wait_out_start(run.hop, layout),
    )
    :examine(chain) => {
      var silences: Silences = Map()
      verdict = probe.examine(chain, layout, (run, to) => probe_through(run, to, edit silences))
      :tested(chain, verdict)
    }
  }
}

fn probe_through(run: Run, to: Endpoint, edit silences: Silences) -> DialError? {
  // The answer is passed on as it is, unless it's a failure during a shortage.
  claim before try_dial(through, address) { through == run and address == to }
  claim try_dial returned result or (result == :local_fault and wait_for_shortage returned true)
  claim if result is some(:no_answer | :refused) { wait_for_shortage never returned true }

  layout = Switchboard.layout()
  (failure, waited) =
    probe_until(run, to, layout.value, () => lag.wait_out(run.hop, layout.value, silences))

  // An answer has come through each hop on the way, so it ends their silences.
  for hop in layout.chain_to(run.hop) { silences.swap_remove(hop) }
  if failure is some(:no_answer) { silences = waited }

  failure
}

// Tries an address through a hop, for as long as any probe may take, or until `wait_out` returns.
// Returns none if it connected, and also the result of `wait_out`.
pub fn probe_until<R: Owned>(
  run: Run,
  to: Endpoint,
  layout: Plan,
  wait_out: concurrent fn() -> R,
) -> (DialError?, R) {
  timing = layout.timing
  (failure, was_short, waited) = tasks.race(
    () => try_dial(run, to, timing.probe_timeout, extra: timing.busy_timeout),
    () => wait_for_shortage(run, layout),
    wait_out,
  )

  (if failure is not none and was_short { :local_fault } else { failure }, waited)
}

// A helper behind another hop may call its host anew for each request. That call comes through the
// keeper's door, where it waits if the keeper is out of open files, and the hop then seems silent.
// So for such a hop this returns true once there's no file to spare, unless it's canceled first.
fn wait_for_shortage(run: Run, layout: Plan) -> Bool {
  has_door = layout.hops[run.hop].parent is not none
  interval = if has_door { layout.timing.probe_timeout / looks_per_probe } else { forever }
  while tasks.sleep(interval) is :woke {
    if not listeners.could_open() { return true }
  }

  false
}

fn await_start(run: Run, helper: Kind, layout: Plan) -> Finding {
  // Whatever answers on a helper's port is only taken for the hop once the port is found to be its.
  claim if result is :answered(up) { up == run and secure_port(run, helper) returned :open }
  claim before secure_port(_, _, _, listen) { last Roster.port_of_run(run) returned some(listen) }

  claim result is not :tested(_, _)

  host = layout.hops[run.hop].host

  // This is the latest. Unless a transfer holds the helper up, the task is canceled sooner.
  deadline = Clock.monotonic() + layout.timing.start_timeout + layout.timing.busy_timeout
  var state = PortState.pending
  while Roster.port_of_run(run) is some(listen) and Clock.monotonic() < deadline {
    if state is :pending { state = secure_port(run, helper, host, listen, deadline) }
    if state is :unavailable { return :failed(run, :port_not_opened) }
    if state is :open and answers(run, host, deadline) { return :answered(run) }
    if tasks.sleep(start_poll) is not :woke { break }
  }

  :failed(run, :never_answered)
}

// Any program can take a port between the keeper's picking it and the helper's opening it.
fn secure_port(
  run: Run,
  helper: Kind,
  host: Host,
  listen: net.Port,
  deadline: MonotonicTime,
) -> PortState {
  claim if result is :open {
    (helper is :ssh(control) and helpers.Control.open_port(control, _, listen) returned :open)
      or (helper is :own(some(process))
        and holders.holder_of(listen, process) returned :helper | :hidden)
  }

  match helper {
    :ssh(control) => control.open_port(host, listen, deadline - Clock.monotonic())
    :own(some(process)) => {
      // Looking costs more than a call, so it waits until something is there.
      if not answers(run, host, deadline) { return :pending }
      match holders.holder_of(listen, process) catch _ { return :pending } {
        :helper | :hidden => :open
        :stranger => :unavailable
        :nobody => :pending
      }
    }
    :own(none) => :pending
  }
}

fn answers(run: Run, host: Host, deadline: MonotonicTime) -> Bool {
  try_dial(run, host.probe_endpoint(), deadline - Clock.monotonic()) is none | some(:refused)
}

// Returns none if it connected.
fn try_dial(run: Run, to: Endpoint, timeout: Duration, extra: Duration = 0s) -> DialError? {
  // The call goes through that run's own helper, and its answer is passed on as it is.
  claim before socks.dial(helper, address) {
    address == to and Roster.port_of_run(run) returned some(helper)
  }

  claim (result is none) == (socks.dial returned _)
  claim every socks.dial failed reason { result == reason }

  helper = Roster.port_of_run(run) else return :no_answer
  _ = socks.dial(helper, to, timeout, extra) catch e { return e }
  none
}
