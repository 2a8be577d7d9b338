// What data each hop is carrying. The relay notes it, and lag.stet reads it.
import ./keeper { Run }
import ./plan { HopId }

pub shared port Traffic = Meters {
  note_data,
  last_data,
  begin_unseen,
  end_unseen,
  unseen_runs,
  set_sent_by,
  sent_by,
  forget_upload,
}

pub type Meters {
  data_times: Map<HopId, MonotonicTime> = Map(),
  unseen: Map<Run, Int> = Map(),  // How many downloads each helper may be taking in unseen.
  upload_ends: Map<HopId, MonotonicTime> = Map(),
}

pub fn Meters.new() -> Meters { Meters {} }

// Notes that data has come back through these hops.
fn Meters.note_data(edit self, hops: [HopId], now: MonotonicTime) {
  for hop in hops { @data_times[hop] = now }
}

fn Meters.last_data(self, hop: HopId) -> MonotonicTime? { @data_times.get(hop) }

fn Meters.begin_unseen(edit self, run: Run) { @unseen.increment(run) }

fn Meters.end_unseen(edit self, run: Run) {
  @unseen[run] -= 1
  if @unseen[run] == 0 { @unseen.swap_remove(run) }
}

// The helpers that may be taking in data that the keeper can't see. Some may have exited.
fn Meters.unseen_runs(self) -> List<Run> { @unseen.keys() }

fn Meters.set_sent_by(edit self, hop: HopId, time: MonotonicTime) { @upload_ends[hop] = time }

// When all that the hop's helper has been given is reckoned to have reached its host.
fn Meters.sent_by(self, hop: HopId) -> MonotonicTime {
  @upload_ends.get(hop) else MonotonicTime.distant_past()
}

// What a helper had yet to send is lost when it exits.
fn Meters.forget_upload(edit self, hop: HopId) { @upload_ends.swap_remove(hop) }
