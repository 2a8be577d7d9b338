// The life of one hop's helper process. This only decides, and the runner carries out its orders.
import ./config { Timing }
import ./delays { next_delay }

pub table Phase | has_process: Bool | is_live: Bool | has_to_stop: Bool {
  stopped       | false             | false         | false
  starting      | true              | true          | false  // It hasn't answered a probe yet.
  up            | true              | true          | false
  broken        | true              | false         | true   // It's silent, or lacks its port.
  outdated      | true              | false         | true   // A reload has changed its hop.
  stopping      | true              | false         | false  // It's been told to stop.
}

pub type Order = launch | stop

pub type HopState {
  pub readonly phase: Phase = :stopped,
  // Counts the launches, so that a late probe of one process isn't held against the next.
  pub readonly run: Int = 0,
  pub readonly delay: Duration = 0s,
  pub readonly retry_at: MonotonicTime = MonotonicTime.distant_past(),
  up_since: MonotonicTime = MonotonicTime.distant_past(),
}
  claim every method { revives_no_run(old self, self) }

// A hop that's down only comes back under a number that it has never had.
pub spec fn revives_no_run(before: HopState, after: HopState) -> Bool {
  after.run >= before.run
    and if after.phase.is_live and not before.phase.is_live { after.run > before.run }
}

pub fn HopState.new() -> HopState { HopState {} }

// Decides whether to launch or stop the helper. `is_wanted` says that a destination needs this hop,
// and that the hop before it is up.
pub fn HopState.step(edit self, is_wanted: Bool, now: MonotonicTime, timing: Timing) -> Order? {
  // A wanted hop is launched once its delay is over, but never while it has a process.
  claim (result == :launch) == (is_wanted and not (old @phase).has_process and now >= old @retry_at)
  claim @phase.has_process == ((old @phase).has_process or result == :launch)

  claim (result == :stop) == ((old @phase).has_to_stop or ((old @phase).is_live and not is_wanted))
  claim match result {
    none => self == old self
    some(:launch) => @phase is :starting
    some(:stop) => @phase is :stopping
  }

  claim keeps_delay(old self, self, now, timing)
  claim stepped(old self, self, is_wanted, result, now, timing)

  if @phase is :stopped and is_wanted and now >= @retry_at {
    @phase = :starting
    @run += 1
    return :launch
  }

  if @phase.has_to_stop or (@phase.is_live and not is_wanted) {
    @forgive_if_steady(now, timing)
    @phase = :stopping
    return :stop
  }

  none
}

// Notes that the helper of this run answered its first probe. Returns false if that's old news.
pub fn HopState.answered(edit self, run: Int, now: MonotonicTime) -> Bool {
  claim result == (old @phase is :starting and run == old @run)
  claim if result { came_up(old self, self, now) } else { self == old self }

  if @phase is not :starting or run != @run { return false }
  @phase = :up
  @up_since = now
  true
}

// Notes that the helper of this run is of no use, though it hasn't exited. Returns false if that's
// old news.
pub fn HopState.failed(edit self, run: Int, now: MonotonicTime, timing: Timing) -> Bool {
  claim result == ((old @phase).is_live and run == old @run)
  claim if result { backed_off(old self, self, now, timing) } else { self == old self }

  if not @phase.is_live or run != @run { return false }
  @back_off(now, timing)
  @phase = :broken
  true
}

// Notes that the helper has exited, or couldn't be started. Returns true if that's a new failure.
pub fn HopState.exited(edit self, now: MonotonicTime, timing: Timing) -> Bool {
  claim result == (old @phase).is_live and @phase is :stopped
  claim if result { backed_off(old self, self, now, timing) } else { same_delay(old self, self) }

  is_failure = @phase.is_live
  if is_failure { @back_off(now, timing) }
  @phase = :stopped
  is_failure
}

// Notes that a reload has changed this hop.
pub fn HopState.outdate(edit self) {
  claim was_outdated(old self, self)

  if @phase.is_live { @phase = :outdated }
  @delay = 0s
  @retry_at = MonotonicTime.distant_past()
}

// A helper with the old settings has to stop, and the next one has only that to wait for.
pub spec fn was_outdated(before: HopState, after: HopState) -> Bool {
  after.phase == (if before.phase.is_live { Phase.outdated } else { before.phase })
    and after.run == before.run
    and after.delay == 0s
    and after.retry_at == MonotonicTime.distant_past()
}

// All that `step` does, in one term for the keeper's loop over the hops.
pub spec fn stepped(
  before: HopState,
  after: HopState,
  is_wanted: Bool,
  order: Order?,
  now: MonotonicTime,
  timing: Timing,
) -> Bool {
  keeps_delay(before, after, now, timing)
    and if is_wanted and not before.phase.has_process and now >= before.retry_at {
      order == :launch and after.phase is :starting and after.run > before.run
    } else if before.phase.has_to_stop or (before.phase.is_live and not is_wanted) {
      order == :stop and after.phase is :stopping and after.run == before.run
    } else {
      order is none and after == before
    }
}

// After a failure the hop waits twice as long as before, within the limits, unless it had stayed
// up.
pub spec fn backed_off(
  before: HopState,
  after: HopState,
  now: MonotonicTime,
  timing: Timing,
) -> Bool {
  after.retry_at == now + after.delay
    and timing.first_delay <= after.delay <= timing.max_delay
    and if had_stayed_up(before, now, timing) {
      after.delay == timing.first_delay
    } else {
      after.delay == min(max(before.delay * 2, timing.first_delay), timing.max_delay)
    }
}

// The time of the next attempt stands, and the delay is forgotten only if the hop had stayed up.
pub spec fn keeps_delay(
  before: HopState,
  after: HopState,
  now: MonotonicTime,
  timing: Timing,
) -> Bool {
  after.retry_at == before.retry_at
    and (after.delay == before.delay or had_stayed_up(before, now, timing))
    and after.up_since == before.up_since
}

// The hop's time up is counted from now, and coming up leaves its delay as it was.
pub spec fn came_up(before: HopState, after: HopState, now: MonotonicTime) -> Bool {
  after.phase is :up and after.up_since == now and same_delay(before, after)
}

spec fn had_stayed_up(state: HopState, now: MonotonicTime, timing: Timing) -> Bool {
  state.phase is :up and now - state.up_since >= timing.max_delay
}

pub spec fn same_delay(before: HopState, after: HopState) -> Bool {
  after.delay == before.delay and after.retry_at == before.retry_at
}

fn HopState.back_off(edit self, now: MonotonicTime, timing: Timing) {
  @forgive_if_steady(now, timing)
  @delay = next_delay(@delay, timing)
  @retry_at = now + @delay
}

// Coming up isn't enough to reset the delay, or a hop that drops at once would be hammered.
fn HopState.forgive_if_steady(edit self, now: MonotonicTime, timing: Timing) {
  if @phase is :up and now - @up_since >= timing.max_delay { @delay = 0s }
}
