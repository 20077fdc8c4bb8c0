// Learns how far behind its successors a packet may fall on this path without being lost.
import ./trace { Trace }

pub type Reordering { pub readonly learned: Duration = 0s }
  claim @learned >= 0s

pub fn Reordering.new() -> Reordering { Reordering {} }

// Without a limit, one straggler would hide real congestion for a long time.
fn limit(round_trip: Duration) -> Duration { max(round_trip * 4, 50ms) }

// How much of what was learned applies now. The round trip may have shrunk since then.
pub fn Reordering.usable(self, round_trip: Duration) -> Duration {
  min(@learned, limit(round_trip))
}

// How much longer than a round trip to wait for a packet that has been overtaken.
pub fn Reordering.allowance(self, round_trip: Duration) -> Duration {
  max(@usable(round_trip), max(round_trip / 4, 1ms))
}

// Learns from a packet that was overtaken, and arrived `lateness` after it was expected.
pub fn Reordering.observe(
  edit self,
  number: Size,
  lateness: Duration,
  round_trip: Duration,
  edit trace: Trace,
) {
  wanted = min(lateness + lateness / 4, limit(round_trip))
  if wanted <= @learned { return }
  trace.push(:reordering(@learned, wanted, :arrived_late(number, lateness)))
  @learned = wanted
}

// Paths change, so each slowdown for loss forgets an eighth, though one for delay doesn't.
// Reordering that goes on restores it.
pub fn Reordering.fade(edit self, edit trace: Trace) {
  faded = @learned - @learned / 8
  if faded == @learned { return }
  trace.push(:reordering(@learned, faded, :faded))
  @learned = faded
}
