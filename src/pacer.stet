// Spreads a window's packets over the round trip. Sent all at once, they would overflow a short
// queue long before the path was full.
import ./trace { Trace }
import ./window { Stride }

// After a pause, this many packets may go together, or this much time's worth if that's more. A
// timer can be a millisecond late, and a fast download has to be able to catch up.
const burst_packets = 10
const burst_time = 2ms

// On a local network the estimate jitters with every packet, and following it would flood the
// trace.
const min_time_between_changes = 20ms

pub type Pacer {
  // The time that the window is spread over. It follows the smoothed round trip, but is shorter
  // once `hasten` has halved it. The trace calls it `round_trip`.
  pub readonly period: Duration,
  changed_at: Duration = -forever,
  // The turn that the latest packet used, which is before it was sent if it was catching up.
  last_turn: Duration = -forever,
}

pub fn Pacer.new(period: Duration) -> Pacer { Pacer { period } }

// This sees only what the trace shows, so the speed can't change without a line there.
fn Pacer.interval(self, stride: Stride) -> Duration {
  @period * 100 / (stride.size * stride.percent)
}

pub fn Pacer.next_turn(self, stride: Stride) -> Duration { @last_turn + @interval(stride) }

pub fn Pacer.use_turn(edit self, stride: Stride, now: Duration) {
  saved_up = max(@interval(stride) * (burst_packets - 1), burst_time)
  @last_turn = max(@next_turn(stride), now - saved_up)
}

// The pace follows the estimate in steps of over an eighth, so that the trace can show every one.
pub fn Pacer.follow(edit self, smoothed: Duration, now: Duration, edit trace: Trace) {
  claim identical(self, old self) or @period == smoothed

  if now < @changed_at + min_time_between_changes { return }
  if (smoothed - @period).abs() <= @period / 8 { return }
  trace.push(:pace(@period, smoothed, :measured))
  @period = smoothed
  @changed_at = now
}

// Doubles the pace, which has proved too slow for a packet that went at `sent_at`. One that went
// before the latest change says nothing about the pace since.
pub fn Pacer.hasten(edit self, sent_at: Duration, now: Duration, edit trace: Trace) {
  claim identical(self, old self) or @period == old @period / 2

  if sent_at < @changed_at or now < @changed_at + min_time_between_changes { return }
  trace.push(:pace(@period, @period / 2, :window_idle))
  @period = @period / 2
  @changed_at = now
}
