// Nothing overtakes a download's last packet, so only a timeout would find it lost. A probe repeats
// it sooner. This keeps track of when one is due, and of what the earlier ones mean for
// measurements and timeouts.
import ./packets { Packet, Packets }
import ./round_trip { RoundTrip }

// However short the round trip, a probe waits for this much quiet.
const min_quiet = 10ms

pub type Probes {
  // Whether a packet has been newly acknowledged since the last probe or timeout.
  pub readonly is_allowed: Bool = false,
  // When a packet of any kind was last sent.
  pub readonly last_sent_at: Duration = 0s,
  // The chunks that a probe has repeated. Their first packets may still be in flight.
  pub readonly chunks: Set<Size> = Set(),
  // The numbers of the packets that were probes.
  pub readonly numbers: ProofOnly<SpecSet<Size>> = proof_only(SpecSet<Size>()),
  // When a resend would first have gone, if probes hadn't taken its place in the window. This is
  // forever if none has been kept waiting since the last news or timeout.
  pub readonly crowded_at: Duration = forever,
}

pub fn Probes.new() -> Probes { Probes {} }

// When there will have been enough quiet for a probe. The latest news came at `progress_at`.
pub fn Probes.due_time(self, round_trip: RoundTrip, progress_at: Duration) -> Duration? {
  if not @is_allowed or not round_trip.has_sample { return none }
  max(@last_sent_at, progress_at) + max(round_trip.smoothed * 2, min_quiet)
}

// When the oldest packet in flight would have been sent, if there had been no probes. Counting a
// timeout from then means that no probe can move it.
pub fn Probes.timeout_start(self, in_flight: Packets) -> Duration {
  oldest = in_flight.oldest_except_probes() else return @crowded_at
  min(oldest.sent_at, @crowded_at)
}

pub fn Probes.on_send(edit self, packet: Packet) {
  @last_sent_at = packet.sent_at
  if packet.kind is :probe {
    @is_allowed = false
    @chunks.add(packet.chunk)
    @numbers = proof_only(@numbers.with_key(packet.number))
  }
}

// A resend would go at this time, but probes have filled the window.
pub fn Probes.on_crowding(edit self, resend_at: Duration) {
  @crowded_at = min(@crowded_at, resend_at)
}

// A packet has been acknowledged for the first time.
pub fn Probes.on_news(edit self) {
  @is_allowed = true
  @crowded_at = forever
}

pub fn Probes.on_timeout(edit self) {
  @is_allowed = false
  @crowded_at = forever
}

pub spec fn Probes.is_same_but_for_crowding(self, before: Probes) -> Bool {
  identical(self, Probes { ..before, crowded_at: @crowded_at })
}
