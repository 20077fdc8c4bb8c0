// Tells from a download's round-trip measurements when a queue is building on its path.
import ./trace { Trace }

// It takes this many high measurements in a row to show a queue. Fewer may be jitter.
const highs_needed = 4

pub data Measurement { packet: Size, took: Duration }

pub type Delay {
  // With no limit, no measurement is high.
  pub readonly limit: Duration?,
  // What a round trip takes with no queue, as far as the measurements show.
  pub readonly base: Duration? = none,
  // The latest measurements, as far back as they're all high. Only the last four are kept.
  highs: List<Measurement> = [],
  // Every measurement since the latest rebase.
  pub readonly measurements: ProofOnly<List<Measurement>> = proof_only([]),
} where (limit else 0s) >= 0s
  claim @highs.size <= min(@measurements.size, 4)
  claim @highs == @measurements[@measurements.size - @highs.size..]
  claim every high in @highs { is_over(high.took, @base, @limit) }
  claim @highs.size == min(@measurements.size, 4)
    or not is_over(@measurements[@measurements.size - @highs.size - 1].took, @base, @limit)

pub spec fn is_over(took: Duration, base: Duration?, limit: Duration?) -> Bool {
  base is some(least) and limit is some(allowed) and took > least + allowed
}

// The last four are high, and all are of packets from `flight_end` on.
pub spec fn shows_queue(
  measurements: [Measurement],
  base: Duration?,
  limit: Duration?,
  flight_end: Int,
) -> Bool {
  measurements.size >= 4 and every at in measurements.size - 4..measurements.size {
    is_over(measurements[at].took, base, limit) and measurements[at].packet >= flight_end
  }
}

pub spec fn least_of_last_four(measurements: [Measurement]) -> Duration? {
  [.., a, b, c, d] = measurements else return none
  min(min(a.took, b.took), min(c.took, d.took))
}

// The evidence for a queue. `latest` and `least` are among the four measurements that show it.
pub data Queue { latest: Measurement, least: Duration, base: Duration }

pub fn Delay.new(limit: Duration?) -> Delay { Delay { limit } }

// Returns whether the measurement is high.
pub fn Delay.measure(edit self, measurement: Measurement) -> Bool {
  claim @limit == old @limit and @measurements == old @measurements + [measurement]
  claim @base == min(old @base else measurement.took, measurement.took)
  claim result == is_over(measurement.took, old @base, @limit)

  @measurements = proof_only(@measurements + [measurement])
  base = min(@base else measurement.took, measurement.took)
  @base = base
  is_high = @limit is some(limit) and measurement.took > base + limit
  if is_high { @highs.push(measurement) } else { @highs.clear() }
  if @highs.size > highs_needed { @highs.remove(0) }
  is_high
}

// Packets before `flight_end` were sent before the latest slowdown, which has answered for them.
pub fn Delay.queue(self, flight_end: Size) -> Queue? {
  claim (result is not none) == shows_queue(@measurements, @base, @limit, flight_end)
  claim if result is some(Queue { latest, least, base }) {
    @measurements.last() == latest and least_of_last_four(@measurements) == least and @base == base
  }

  if @highs.size < highs_needed or @highs.any(high => high.packet < flight_end) { return none }
  Queue {
    latest: try @highs.last(),
    least: try @highs.map(high => high.took).min(),
    base: try @base,
  }
}

// Takes what looked like a queue to be part of the route.
pub fn Delay.rebase(edit self, queue: Queue, edit trace: Trace) {
  trace.push(:rebase(queue.base, queue.least))
  @base = queue.least
  @highs.clear()
  @measurements = proof_only([])
}
