// What a download tells its operator: each resend and each change of speed, with the reason.
import ./window { Stride }

// Why a packet was taken for lost.
pub type LossCause =
  | overtaken  // A later packet arrived, and this one didn't follow in time.
  | timeout    // Nothing at all was acknowledged for too long.

// `waited` is how long the packet had been out by then.
pub data Loss { cause: LossCause, waited: Duration }

pub type WindowReason =
  | slow_start(delivered: Int)
  | window_delivered
  | loss(packet: Int, cause: LossCause)
  | delay(packet: Int, took: Duration, base: Duration)
  | undo(packet: Int)  // The slowdown that this packet caused was a mistake.

pub type PaceReason =
  | measured
  | window_idle  // The pace was leaving most of the window unused, with resends waiting.

pub type ReorderingReason = arrived_late(packet: Int, lateness: Duration) | faded

// Why a packet that was taken for lost isn't resent.
pub type SkipReason =
  | chunk_arrived   // Another packet has delivered the chunk.
  | already_resent  // It's a probe, and the packet that it repeats has been resent.

pub type Event =
  | window(from: Stride, to: Stride, reason: WindowReason)
  | pace(from: Duration, to: Duration, reason: PaceReason)  // The window is spread over this time.
  | resend(packet: Int, chunk: Int, replaces: Int, loss: Loss)
  | probe(packet: Int, chunk: Int, replaces: Int, waited: Duration)
  | no_resend(packet: Int, chunk: Int, reason: SkipReason, loss: Loss)
  | late(packet: Int, took: Duration)  // A packet that was taken for lost has arrived.
  | reordering(from: Duration, to: Duration, reason: ReorderingReason)
  | rebase(from: Duration, to: Duration)  // Delay is now measured from a longer round trip.

// Events are added at the end, in the order that they happen.
pub type Trace = List<Event>

// Everything that the gap between packets depends on.
pub spec data Speed { window: Stride, period: Duration }

// `after` is `before` with events added, and they lead from one speed to the other. Each change
// starts where the last one left off.
pub spec fn explains(before: [Event], after: [Event], from: Speed, to: Speed) -> Bool {
  claim if result { before.is_prefix_of(after) }

  if after.size <= before.size { return after == before and from == to }
  earlier = after[..after.size - 1]
  match after[after.size - 1] {
    :window(was, now, _) =>
      to.window == now and explains(before, earlier, from, Speed { ..to, window: was })
    :pace(was, now, _) =>
      to.period == now and explains(before, earlier, from, Speed { ..to, period: was })
    :resend(_, _, _, _)
      | :probe(_, _, _, _)
      | :no_resend(_, _, _, _)
      | :late(_, _)
      | :reordering(_, _, _)
      | :rebase(_, _) => explains(before, earlier, from, to)
  }
}

pub proof fn explanations_join(a: [Event], b: [Event], c: [Event], x: Speed, y: Speed, z: Speed) {
  about explains(a, b, x, y), explains(b, c, y, z)
  claim if explains(a, b, x, y) and explains(b, c, y, z) { explains(a, c, x, z) }
}

pub fn describe(event: Event) -> LogLine {
  match event {
    :window(from, to, reason) => {
      line = describe_resize(from.size, to.size, reason)
      if from.percent == to.percent { line } else { "{line} pace={from.percent}%->{to.percent}%" }
    }
    :pace(from, to, reason) => "pace round_trip={from}->{to} why={reason.name}"
    :resend(packet, chunk, replaces, Loss { cause, waited }) =>
      "resend chunk={chunk} packet={packet} replaces={replaces} why={cause.name} waited={waited}"
    :probe(packet, chunk, replaces, waited) =>
      "resend chunk={chunk} packet={packet} replaces={replaces} why=probe waited={waited}"
    :no_resend(packet, chunk, reason, Loss { cause, waited }) =>
      "no_resend chunk={chunk} packet={packet} why={reason.name} loss={cause.name} waited={waited}"
    :late(packet, took) => "late packet={packet} took={took}"
    :reordering(from, to, reason) => match reason {
      :arrived_late(packet, lateness) =>
        "reordering learned={from}->{to} why=arrived_late packet={packet} by={lateness}"
      :faded => "reordering learned={from}->{to} why=faded"
    }
    :rebase(from, to) => "rebase base={from}->{to} why=smallest_window"
  }
}

fn describe_resize(from: Int, to: Int, reason: WindowReason) -> LogLine {
  match reason {
    :slow_start(delivered) => "speedup window={from}->{to} why=slow_start delivered={delivered}"
    :window_delivered => "speedup window={from}->{to} why=window_delivered"
    :loss(packet, cause) => "slowdown window={from}->{to} why={cause.name} packet={packet}"
    :delay(packet, took, base) =>
      "slowdown window={from}->{to} why=delay packet={packet} took={took} base={base}"
    :undo(packet) => "undo window={from}->{to} why=all_arrived packet={packet}"
  }
}
