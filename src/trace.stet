// What a download tells its operator: each resend and each change of speed, with the reason.

// Why a packet was taken for lost.
pub type LossCause =
  | overtaken  // A later packet arrived, and this one didn't follow in time.
  | timeout    // Nothing at all was acknowledged for too long.

// `waited` is how long the packet had been out by then.
pub data Loss { cause: LossCause, waited: Duration }

pub type WindowReason =
  | slow_start(delivered: Int)
  | probe
  | loss(packet: Int, cause: LossCause)
  | undo(packet: Int)  // The slowdown that this packet caused was a mistake.

pub type ReorderingReason = arrived_late(packet: Int, lateness: Duration) | faded

pub type Event =
  | window(from: Int, to: Int, reason: WindowReason)
  | pace(from: Duration, to: Duration)  // The window is spread over a new round-trip time.
  | resend(packet: Int, chunk: Int, replaces: Int, loss: Loss)
  | late(packet: Int, took: Duration)  // A packet that was taken for lost has arrived.
  | reordering(from: Duration, to: Duration, reason: ReorderingReason)

// Events are added at the end, in the order that they happen.
pub type Trace = List<Event>

pub fn describe(event: Event) -> LogLine {
  match event {
    :window(from, to, reason) => match reason {
      :slow_start(delivered) => "speedup window={from}->{to} why=slow_start delivered={delivered}"
      :probe => "speedup window={from}->{to} why=window_delivered"
      :loss(packet, cause) => "slowdown window={from}->{to} why={cause.name} packet={packet}"
      :undo(packet) => "undo window={from}->{to} why=all_arrived packet={packet}"
    }
    :pace(from, to) => "pace round_trip={from}->{to} why=measured"
    :resend(packet, chunk, replaces, Loss { cause, waited }) =>
      "resend chunk={chunk} packet={packet} replaces={replaces} why={cause.name} waited={waited}"
    :late(packet, took) => "late packet={packet} took={took}"
    :reordering(from, to, reason) => match reason {
      :arrived_late(packet, lateness) =>
        "reordering learned={from}->{to} why=arrived_late packet={packet} by={lateness}"
      :faded => "reordering learned={from}->{to} why=faded"
    }
  }
}
