// Decides what one download sends, and when. It does no input or output: the caller passes in each
// acknowledgment, and the time since the download began.
//
// This file has its state. The parts have the three things that change it, and the terms that their
// claims use.
part sender_sending, sender_acks, sender_losses, sender_terms

import /share/wire { AckRange }
import ./delay { Delay, Measurement }
import ./pacer { Pacer }
import ./packets { Packet, Packets, covers, covers_either, is_split }
import ./probes { Probes }
import ./receipts { Receipts }
import ./reordering { Reordering }
import ./round_trip { RoundTrip }
import ./trace { Event, Loss, LossCause, SkipReason, Speed, Trace, explains }
import ./window { Slowdown, Window }

// A download ends if no new packet is acknowledged for this long.
const max_silence = 1m

pub type Sender {
  chunk_count: Size,
  receipts: Receipts,
  pub readonly window: Window = Window.new(),
  pub readonly round_trip: RoundTrip = RoundTrip.new(),
  pub readonly reordering: Reordering = Reordering.new(),
  pub readonly delay: Delay,
  pacer: Pacer = Pacer.new(round_trip.initial_guess),
  // Packets are numbered from 0, and no number is used twice.
  pub readonly next_number: Size = 0,
  // The first chunk that has never been sent.
  next_chunk: Size = 0,
  // The chunks that have been sent, and have had no copy acknowledged.
  missing: Set<Size> = Set(),
  // The packets that count against the window.
  pub readonly in_flight: Packets = Packets.new(),
  // Packets that were taken for lost, and whose chunks haven't been sent again yet.
  to_resend: Packets = Packets.new(),
  // Packets that were taken for lost, and then resent or passed over. They may yet turn out to be
  // late.
  replaced: Packets = Packets.new(),
  // How many were in flight just after the latest send.
  window_in_use: Size = 0,
  // One more than the highest number that has been acknowledged while it was in flight.
  acked_end: Size = 0,
  // When a packet was last acknowledged for the first time.
  progress_at: Duration = 0s,
  probes: Probes = Probes.new(),
  // Timeouts since the last measurement. Resends give none, so if the path has become slower, it
  // takes a longer wait for new data to get one (Karn's algorithm).
  timeouts: Size = 0,
  // The chunk in every packet that has been sent, by its number.
  history: ProofOnly<List<Size>> = proof_only([]),
  // Every range of every acknowledgment that has been accepted.
  acks: ProofOnly<List<AckRange>> = proof_only([]),
  // Packets are given up on, resent (or passed over) and forgotten in order of number, and these
  // say how far each of those has got.
  lost_end: ProofOnly<Size> = proof_only(0),
  resent_end: ProofOnly<Size> = proof_only(0),
  forgotten_end: ProofOnly<Size> = proof_only(0),
}
  claim @history.size == @next_number and @window.flight_end <= @next_number
  claim @next_chunk <= @chunk_count and every chunk in @history { chunk < @next_chunk }
  claim every chunk in @probes.chunks { chunk < @next_chunk }
  claim every number: Size {
    if @probes.numbers.has(number) { number < @next_number }
  }
  // No chunk is skipped: each has a packet that has arrived, or that would be resent if it didn't.
  claim every chunk in 0..@next_chunk {
    @missing.has(chunk)
      or any number in 0..@history.size { @history[number] == chunk and @is_acked(number) }
  }
  claim every chunk in @missing {
    any number in @resent_end..@history.size {
      @history[number] == chunk and not @probes.numbers.has(number)
    }
  }
  claim every number in @forgotten_end..@history.size {
    if @is_acked(number) { not @missing.has(@history[number]) }
  }
  claim every packet: Packet {
    if @in_flight.has(packet) {
      is_in(@history, packet)
        and (packet.kind is :probe) == @probes.numbers.has(packet.number)
        and (packet.kind is not :fresh or @probes.chunks.has(packet.chunk))
          != was_sent_once(@history, packet)
    }
  }
  claim every lost: Packet {
    if @to_resend.has(lost) {
      is_in(@history, lost) and (lost.kind is :probe) == @probes.numbers.has(lost.number)
    }
  }
  claim every number: Size {
    if @replaced.get(number) is some(lost) { is_in(@history, lost) }
  }
  // No loss goes unanswered: each belongs to a flight that has caused a slowdown.
  claim @forgotten_end <= @resent_end <= @lost_end <= @window.flight_end
  // In flight are just the packets that were sent, and neither acknowledged nor given up on.
  claim is_unacked_between(@in_flight, @acks, @lost_end, @next_number)
  claim is_unacked_between(@to_resend, @acks, @resent_end, @lost_end)
  claim is_unacked_between(@replaced, @acks, @forgotten_end, @resent_end)
  claim @in_flight.size() <= window.max_size
  claim every number: Size {
    if @is_acked(number) { number < max(@acked_end, @lost_end) }
  }
  claim @acked_end <= @next_number and (@acked_end == 0 or @is_acked(@acked_end - 1))
  // A slowdown can't outlast the memory of its packets.
  claim every slowdown in @window.slowdowns { slowdown.first_lost >= @forgotten_end }
  // No slowdown is left waiting to be undone.
  claim every pub method {
    if not (old self).owes_undo() { not @owes_undo() }
  }
  // A packet only stops counting by being acknowledged, or given up on by `detect_losses`.
  claim every pub method except [detect_losses] {
    every packet: Packet {
      if (old @in_flight).has(packet) { @in_flight.has(packet) or @is_acked(packet.number) }
    }
  }
  // A queued packet keeps the reason that it was given up on.
  claim every pub method {
    every lost: Packet {
      if (old @to_resend).has(lost) and @to_resend.has_number(lost.number) { @to_resend.has(lost) }
    }
  }
  // Only an acknowledgment can widen the window, measure the path, put off a timeout or allow a
  // probe.
  claim every pub method except [acknowledge] {
    @acks == old @acks
      and @window.size <= old @window.size
      and @round_trip == old @round_trip
      and @pacer.period == old @pacer.period
      and @progress_at == old @progress_at
      and identical(@delay, old @delay)
      and (old @probes.is_allowed or not @probes.is_allowed)
  }
  claim every pub method except [next_packet] {
    @history == old @history
      and @window_in_use == old @window_in_use
      and @probes.last_sent_at == old @probes.last_sent_at
      and (@probes.crowded_at == old @probes.crowded_at or @probes.crowded_at == forever)
  }
  claim every pub method {
    @chunk_count == old @chunk_count
      and identical(@receipts, old @receipts)
      and @delay.limit == old @delay.limit
  }
  // A flight that has caused a slowdown can never be charged again.
  claim every method { @window.flight_end >= old @window.flight_end }

pub fn Sender.new(chunk_count: Size, receipts: Receipts, max_delay: Duration?) -> Sender {
  claim result.chunk_count == chunk_count and result.next_number == 0
  claim result.window.size == 10 and not result.owes_undo()
  claim not result.round_trip.has_sample and result.probes.crowded_at == forever
  claim result.delay.limit == max_delay
  claim result.delay.base is none and result.delay.measurements.is_empty()

  Sender { chunk_count, receipts, delay: Delay.new(max_delay) }
}

pub fn Sender.is_finished(self) -> Bool {
  claim if result {
    every chunk in 0..@chunk_count {
      any number in 0..@history.size { @history[number] == chunk and @is_acked(number) }
    }
  }

  // It only waits for a packet that hasn't been replaced, and whose chunk may still be missing.
  claim if not result {
    @next_chunk < @chunk_count or any number: Size {
      @resent_end <= number < @next_number and not @knows_delivered(@history[number])
    }
  }

  @next_chunk == @chunk_count and @missing.is_empty()
}

pub fn Sender.is_abandoned(self, now: Duration) -> Bool { now >= @progress_at + max_silence }

// When there will next be something to do, unless an acknowledgment comes first.
pub fn Sender.wake_time(self) -> Duration {
  claim if @in_flight.oldest() is some(oldest) { result <= @deadline(@first_due(oldest)) }

  min(@progress_at + max_silence, min(@loss_time() else forever, @send_time() else forever))
}
