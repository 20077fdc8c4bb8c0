// Learns how far behind its successors a packet may fall on this path without being lost.
import ./trace { Trace }

pub type Reordering { pub readonly learned: Duration = 0s }
  claim @learned >= 0s

pub fn Reordering.new() -> Reordering { Reordering {} }

// How much longer than a round trip to wait for a packet that has been overtaken.
pub fn Reordering.allowance(self, round_trip: Duration) -> Duration {
  max(@learned, max(round_trip / 4, 1ms))
}

// Learns from a packet that was overtaken, and arrived `lateness` after it was expected.
pub fn Reordering.observe(
  edit self,
  number: Size,
  lateness: Duration,
  round_trip: Duration,
  edit trace: Trace,
) {
  // Without a limit, one straggler would hide real congestion for a long time.
  limit = max(round_trip * 4, 50ms)
  wanted = min(lateness + lateness / 4, limit)
  if wanted <= @learned { return }
  trace.push(:reordering(@learned, wanted, :arrived_late(number, lateness)))
  @learned = wanted
}

// Paths change, so each slowdown forgets an eighth. Reordering that goes on restores it.
pub fn Reordering.fade(edit self, edit trace: Trace) {
  faded = @learned - @learned / 8
  if faded == @learned { return }
  trace.push(:reordering(@learned, faded, :faded))
  @learned = faded
}
