// Probes a hop when a connection through it ends. Connections that end together share a probe,
// since a crowd of them would keep the tests from the helper, and could be turned away by its host.
import tasks
import ./keeper { Run }
import ./plan { HopId }
import ./probers
import ./socks { DialError }
import ./switchboard { Switchboard }

const checkup_ended = tasks.Notify.new()

pub shared port Checkups = Register { count, is_under_way, latest_after, begin, finish }

data Checkup { number: Int, run: Run, failure: DialError? }

pub type Register {
  begun: Int = 0,
  under_way: Set<HopId> = Set(),
  latest: Map<HopId, Checkup> = Map(),
}

pub fn Register.new() -> Register { Register {} }

fn Register.count(self) -> Int { @begun }

fn Register.is_under_way(self, hop: HopId) -> Bool { @under_way.has(hop) }

fn Register.latest_after(self, earlier: Int, run: Run) -> Checkup? {
  done = try @latest.get(run.hop)
  if done.number > earlier and done.run == run { done } else { none }
}

fn Register.begin(edit self, hop: HopId) -> Int {
  @under_way.add(hop)
  @begun += 1
  @begun
}

fn Register.finish(edit self, hop: HopId, done: Checkup?) {
  @under_way.swap_remove(hop)
  if done is some(outcome) { @latest[hop] = outcome }
  checkup_ended.wake_all()
}

// Returns how a probe went that began no sooner than this call, or none if it connected.
pub fn probe(run: Run) -> DialError? {
  earlier = Checkups.count()
  loop {
    _ = checkup_ended.wait_until(() => {
      Checkups.latest_after(earlier, run) is not none or not Checkups.is_under_way(run.hop)
    })

    if Checkups.latest_after(earlier, run) is some(done) { return done.failure }
    if tasks.is_canceled() { return :no_answer }
    number = Checkups.begin(run.hop)
    failure = ask(run)
    Checkups.finish(
      run.hop,
      if tasks.is_canceled() { none } else { Checkup { number, run, failure } },
    )
  }
}

// It waits as long as any probe may. If the hop is silent, a test has its helper stopped sooner.
fn ask(run: Run) -> DialError? {
  layout = Switchboard.layout()
  to = layout.hops[run.hop].host.probe_endpoint()
  probers.probe_until(run, to, layout.value, () => tasks.sleep(forever)).0
}
