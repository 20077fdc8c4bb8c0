// Tells from a download's round-trip measurements when a queue is building on its path.
import ./trace { Trace }

// It takes this many high measurements in a row to show a queue. Fewer may be jitter.
const highs_needed = 4

pub data Measurement { packet: Size, took: Duration }

pub type Delay {
  // With no limit, no measurement is high.
  pub readonly limit: Duration?,
  // What a round trip takes with no queue, as far as the measurements show.
  pub readonly base: Duration? = none,
  // The latest measurements, as far back as they're all high. Only the last four are kept.
  highs: List<Measurement> = [],
}

// The evidence for a queue. `latest` and `least` are among the four measurements that show it.
pub data Queue { latest: Measurement, least: Duration, base: Duration }

pub fn Delay.new(limit: Duration?) -> Delay { Delay { limit } }

// Returns whether the measurement is high.
pub fn Delay.measure(edit self, measurement: Measurement) -> Bool {
  base = min(@base else measurement.took, measurement.took)
  @base = base
  is_high = @limit is some(limit) and measurement.took > base + limit
  if is_high { @highs.push(measurement) } else { @highs.clear() }
  if @highs.size > highs_needed { @highs.remove(0) }
  is_high
}

// Packets before `flight_end` were sent before the latest slowdown, which has answered for them.
pub fn Delay.queue(self, flight_end: Size) -> Queue? {
  if @highs.size < highs_needed or @highs.any(high => high.packet < flight_end) { return none }
  Queue {
    latest: try @highs.last(),
    least: try @highs.map(high => high.took).min(),
    base: try @base,
  }
}

// Takes what looked like a queue to be part of the route.
pub fn Delay.rebase(edit self, queue: Queue, edit trace: Trace) {
  trace.push(:rebase(queue.base, queue.least))
  @base = queue.least
  @highs.clear()
}
