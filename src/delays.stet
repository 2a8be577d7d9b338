// The growing delay between attempts.
import ./config { Timing }

// `last` is the delay before the attempt that just failed, or 0s if that was the first.
pub fn next_delay(last: Duration, timing: Timing) -> Duration {
  claim timing.first_delay <= result <= timing.max_delay
  claim result >= last * 2 or result == timing.max_delay
  claim if last == 0s { result == timing.first_delay }
  claim result <= last * 2 or result == timing.first_delay

  (last * 2).clamp(timing.first_delay, timing.max_delay)
}

test "the delay doubles up to its limit" {
  var delays: List<Duration> = [0s]
  for at in 0..7 { delays.push(next_delay(delays[at], Timing {})) }
  expect delays[1..] == [1s, 2s, 4s, 8s, 16s, 30s, 30s]
}
