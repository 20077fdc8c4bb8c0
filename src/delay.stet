// Tells from a download's round-trip measurements when a queue is building on its path.

pub type Delay {
  // With no limit, no measurement is high.
  pub readonly limit: Duration?,
  // What a round trip takes with no queue, as far as the measurements show.
  pub readonly base: Duration? = none,
}

pub fn Delay.new(limit: Duration?) -> Delay { Delay { limit } }

// Returns whether the measurement is high.
pub fn Delay.measure(edit self, took: Duration) -> Bool {
  base = min(@base else took, took)
  @base = base
  @limit is some(limit) and took > base + limit
}
