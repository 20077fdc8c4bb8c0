// Estimates the round-trip time as TCP does (RFC 6298), and from it how long to wait for an
// acknowledgment.

// With no measurement yet, this gives a first timeout of about a second.
pub const initial_guess = 333ms

// The least that a timeout adds to the round trip, however steady the path has been.
const min_margin = 200ms

// Repeated timeouts stop doubling the wait here.
const max_backed_off = 8s

pub type RoundTrip {
  pub readonly has_sample: Bool = false,
  pub readonly latest: Duration = initial_guess,
  pub readonly smoothed: Duration = initial_guess,
  variation: Duration = initial_guess / 2,
}

pub fn RoundTrip.new() -> RoundTrip { RoundTrip {} }

// This is `before` with just one more sample taken into account.
pub spec fn RoundTrip.has_measured(self, before: RoundTrip, sample: Duration) -> Bool {
  error = sample - before.smoothed
  @has_sample
    and @latest == sample
    and if before.has_sample {
      @smoothed == before.smoothed + error / 8
        and @variation == before.variation + (max(error, -error) - before.variation) / 4
    } else {
      @smoothed == sample and @variation == sample / 2
    }
}

pub fn RoundTrip.measure(edit self, sample: Duration) {
  claim @has_measured(old self, sample)

  if @has_sample {
    @variation += ((@smoothed - sample).abs() - @variation) / 4
    @smoothed += (sample - @smoothed) / 8
  } else {
    @variation = sample / 2
    @smoothed = sample
  }

  @has_sample = true
  @latest = sample
}

// How long a packet that's on time may take. The smoothed time lags while a queue is filling.
pub fn RoundTrip.expected(self) -> Duration { max(@smoothed, @latest) }

// `timeouts` counts those since the last measurement, and each doubles the wait.
pub fn RoundTrip.timeout(self, timeouts: Size) -> Duration {
  claim if @smoothed >= 0s { result >= @smoothed + 200ms }
  claim result <= max(@smoothed + max(@variation * 4, 200ms), 8s)

  base = @smoothed + max(@variation * 4, min_margin)
  var wait = base
  for _ in 0..timeouts {
    if wait >= max_backed_off { break }
    wait = min(wait * 2, max_backed_off)
  }

  wait
}
