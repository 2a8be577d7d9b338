// Carries bytes between a caller of one of the keeper's ports and a connection through a helper.
import net
import tasks
import ./checkups
import ./keeper { Run }
import ./lag
import ./plan { Chain }
import ./switchboard { Switchboard }
import ./traffic { Traffic }

const chunk_bytes = 64 << 10

// How long an answer has to begin, if its client gave up as soon as it had asked.
const time_to_begin = 500ms

// A connection through a helper, and the hops that are known to work while data comes back on it.
pub data Far { connection: net.Conn, run: Run, hops: Chain }

// Runs `connect` for each caller, side by side.
pub fn take_calls(listener: net.Conn, connect: concurrent fn(net.Conn)) {
  tasks.workers(
    () => listener.next_client(),
    client => {
      // Unless the far end finishes cleanly, the client sees a reset and not an end of data.
      Net.reset_on_close(client)
      connect(client)
    },
  )
}

pub data BrokenOff {}

// Each direction ends by itself, so a client that has finished sending still gets its answer. A hop
// that breaks can end that just as cleanly as a service that has finished, so `has_held` is asked.
pub fn carry_both_ways(client: net.Conn, far: Far, has_held: concurrent fn(Run) -> Bool) {
  Net.reset_on_close(far.connection)

  // An end that stops reading for a while, as a pager does, keeps its connection.
  tasks.idle_write_timeout(forever, () => {
    _ = tasks.all(() => carry_forth(client, far), () => carry_back(far, client, has_held))
  })
}

fn carry_forth(client: net.Conn, far: Far) {
  each_chunk(client, chunk => {
    lag.note_sent(far.run.hop, chunk.size, Switchboard.timing())
    if Net.write(far.connection, chunk) is not :sent { fail BrokenOff {} }
  })

  Net.shutdown(far.connection)
}

fn carry_back(far: Far, client: net.Conn, has_held: fn(Run) -> Bool) {
  each_chunk(far.connection, chunk => {
    Traffic.note_data(far.hops, Clock.monotonic())
    if not far.while_unseen(() => Net.write(client, chunk) is :sent) { fail BrokenOff {} }
  })

  if not has_held(far.run) { fail BrokenOff {} }
  Net.shutdown(client)
}

// While the keeper waits for something else, the helper's buffers go on taking in what comes back.
fn Far.while_unseen<R>(self, wait: fn() -> R) -> R {
  Traffic.begin_unseen(@run)
  outcome = wait()
  Traffic.end_unseen(@run)
  Traffic.note_data(@hops, Clock.monotonic())
  outcome
}

// Resets both ends. What the host has sent already still has to cross the link. Calls keep their
// order, so it's all in once a probe is answered.
pub fn give_up(client: net.Conn, far: Far) {
  Net.close(client)
  is_download = tasks.cancel_when(
    () => has_much_left(far),
    () => if tasks.sleep(time_to_begin) is :woke { _ = checkups.probe(far.run) },
  )

  Net.close(far.connection)
  if is_download { _ = far.while_unseen(() => checkups.probe(far.run)) }
}

// Discards what comes back, until that's more than a small answer, or it ends.
fn has_much_left(far: Far) -> Bool {
  var chunk = List<u8>(), size = 0
  while lag.is_small(size, Switchboard.timing()) {
    chunk.clear()
    if Net.read(far.connection, edit chunk, chunk_bytes) is not :ok(_) { return false }
    Traffic.note_data(far.hops, Clock.monotonic())
    size += chunk.size
  }

  true
}

// Returns at the end of the data.
fn each_chunk(from: net.Conn, pass_on: fn([u8]) fails BrokenOff) {
  var chunk = List<u8>()
  loop {
    chunk.clear()
    match Net.read(from, edit chunk, chunk_bytes) {
      :ok(_) => pass_on(chunk)
      :closed => return
      :timed_out | :canceled | :malformed => fail BrokenOff {}
    }
  }
}
