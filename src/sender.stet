// Decides what one download sends, and when. It does no input or output: the caller passes in each
// acknowledgment, and the time since the download began.
part sender_terms

import /share/wire { AckRange }
import ./delay { Delay, Measurement }
import ./pacer { Pacer }
import ./packets { Packet, Packets, covers, covers_either, is_split }
import ./receipts { Receipts }
import ./reordering { Reordering }
import ./round_trip { RoundTrip }
import ./trace { Event, Loss, LossCause, SkipReason, Speed, Trace, explains }
import ./window { Slowdown, Window }

// A download ends if no new packet is acknowledged for this long.
const max_silence = 1m

// This is enough to remember the whole of the largest flight.
const max_replaced = window.max_size

// However short the round trip, a probe waits for this much quiet.
const min_quiet = 10ms

pub type Sender {
  chunk_count: Size,
  receipts: Receipts,
  pub readonly window: Window = Window.new(),
  pub readonly round_trip: RoundTrip = RoundTrip.new(),
  pub readonly reordering: Reordering = Reordering.new(),
  pub readonly delay: Delay,
  pacer: Pacer = Pacer.new(round_trip.initial_guess),
  // Packets are numbered from 0, and no number is used twice.
  pub readonly next_number: Size = 0,
  // The first chunk that has never been sent.
  next_chunk: Size = 0,
  // The chunks that have been sent, and have had no copy acknowledged.
  missing: Set<Size> = Set(),
  // The packets that count against the window.
  pub readonly in_flight: Packets = Packets.new(),
  // Packets that were taken for lost, and whose chunks haven't been sent again yet.
  to_resend: Packets = Packets.new(),
  // Packets that were taken for lost, and then resent or passed over. They may yet turn out to be
  // late.
  replaced: Packets = Packets.new(),
  // How many were in flight just after the latest send.
  window_in_use: Size = 0,
  // One more than the highest number that has been acknowledged while it was in flight.
  acked_end: Size = 0,
  // When a packet was last acknowledged for the first time.
  progress_at: Duration = 0s,
  last_sent_at: Duration = 0s,
  // Whether a packet has been newly acknowledged since the last probe or timeout.
  may_probe: Bool = false,
  // The chunks that a probe has repeated. Their first packets may still be in flight.
  probed: Set<Size> = Set(),
  // When a resend would first have gone, if probes hadn't taken its place in the window. This is
  // forever if none has been kept waiting since the last news or timeout.
  crowded_at: Duration = forever,
  // Timeouts since the last measurement. Resends give none, so if the path has become slower, it
  // takes a longer wait for new data to get one (Karn's algorithm).
  timeouts: Size = 0,
  // The chunk in every packet that has been sent, by its number.
  history: ProofOnly<List<Size>> = proof_only([]),
  // The numbers of those that were probes.
  probes: ProofOnly<SpecSet<Size>> = proof_only(SpecSet<Size>()),
  // Every range of every acknowledgment that has been accepted.
  acks: ProofOnly<List<AckRange>> = proof_only([]),
  // Packets are given up on, resent (or passed over) and forgotten in order of number, and these
  // say how far each of those has got.
  lost_end: ProofOnly<Size> = proof_only(0),
  resent_end: ProofOnly<Size> = proof_only(0),
  forgotten_end: ProofOnly<Size> = proof_only(0),
}
  claim @history.size == @next_number and @window.flight_end <= @next_number
  claim @next_chunk <= @chunk_count and every chunk in @history { chunk < @next_chunk }
  claim every chunk in @probed { chunk < @next_chunk }
  claim every number: Size {
    if @probes.has(number) { number < @next_number }
  }
  // No chunk is skipped: each has a packet that has arrived, or that would be resent if it didn't.
  claim every chunk in 0..@next_chunk {
    @missing.has(chunk)
      or any number in 0..@history.size { @history[number] == chunk and @is_acked(number) }
  }
  claim every chunk in @missing {
    any number in @resent_end..@history.size {
      @history[number] == chunk and not @probes.has(number)
    }
  }
  claim every number in @forgotten_end..@history.size {
    if @is_acked(number) { not @missing.has(@history[number]) }
  }
  claim every packet: Packet {
    if @in_flight.has(packet) {
      is_in(@history, packet)
        and packet.is_probe == @probes.has(packet.number)
        and (packet.is_resend or @probed.has(packet.chunk)) != was_sent_once(@history, packet)
    }
  }
  claim every lost: Packet {
    if @to_resend.has(lost) {
      is_in(@history, lost) and lost.is_probe == @probes.has(lost.number)
    }
  }
  claim every number: Size {
    if @replaced.get(number) is some(lost) { is_in(@history, lost) }
  }
  // No loss goes unanswered: each belongs to a flight that has caused a slowdown.
  claim @forgotten_end <= @resent_end <= @lost_end <= @window.flight_end
  // In flight are just the packets that were sent, and neither acknowledged nor given up on.
  claim is_unacked_between(@in_flight, @acks, @lost_end, @next_number)
  claim is_unacked_between(@to_resend, @acks, @resent_end, @lost_end)
  claim is_unacked_between(@replaced, @acks, @forgotten_end, @resent_end)
  claim @in_flight.size() <= window.max_size
  claim every number: Size {
    if @is_acked(number) { number < max(@acked_end, @lost_end) }
  }
  claim @acked_end <= @next_number and (@acked_end == 0 or @is_acked(@acked_end - 1))
  // A slowdown can't outlast the memory of its packets.
  claim every slowdown in @window.slowdowns { slowdown.first_lost >= @forgotten_end }
  // No slowdown is left waiting to be undone.
  claim every pub method {
    if not (old self).owes_undo() { not @owes_undo() }
  }
  // A packet only stops counting by being acknowledged, or given up on by `detect_losses`.
  claim every pub method except [detect_losses] {
    every packet: Packet {
      if (old @in_flight).has(packet) { @in_flight.has(packet) or @is_acked(packet.number) }
    }
  }
  // A queued packet keeps the reason that it was given up on.
  claim every pub method {
    every lost: Packet {
      if (old @to_resend).has(lost) and @to_resend.has_number(lost.number) { @to_resend.has(lost) }
    }
  }
  // Only an acknowledgment can widen the window, measure the path, put off a timeout or allow a
  // probe.
  claim every pub method except [acknowledge] {
    @acks == old @acks
      and @window.size <= old @window.size
      and @round_trip == old @round_trip
      and @pacer.round_trip == old @pacer.round_trip
      and @progress_at == old @progress_at
      and identical(@delay, old @delay)
      and (old @may_probe or not @may_probe)
  }
  claim every pub method except [next_packet] {
    @history == old @history
      and @window_in_use == old @window_in_use
      and @last_sent_at == old @last_sent_at
      and (@crowded_at == old @crowded_at or @crowded_at == forever)
  }
  claim every pub method {
    @chunk_count == old @chunk_count
      and identical(@receipts, old @receipts)
      and @delay.limit == old @delay.limit
  }
  // A flight that has caused a slowdown can never be charged again.
  claim every method { @window.flight_end >= old @window.flight_end }

pub data Outgoing { number: Size, chunk: Size, receipt: u64 }

// Why an acknowledgment was ignored.
pub type FalseAck = never_sent | wrong_receipt

pub fn Sender.new(chunk_count: Size, receipts: Receipts, max_delay: Duration?) -> Sender {
  claim result.chunk_count == chunk_count and result.next_number == 0
  claim result.window.size == 10 and not result.owes_undo()
  claim not result.round_trip.has_sample and result.crowded_at == forever
  claim result.delay.limit == max_delay
  claim result.delay.base is none and result.delay.measurements.is_empty()

  Sender { chunk_count, receipts, delay: Delay.new(max_delay) }
}

pub fn Sender.is_finished(self) -> Bool {
  claim if result {
    every chunk in 0..@chunk_count {
      any number in 0..@history.size { @history[number] == chunk and @is_acked(number) }
    }
  }

  // It only waits for a packet that hasn't been replaced, and whose chunk may still be missing.
  claim if not result {
    @next_chunk < @chunk_count or any number: Size {
      @resent_end <= number < @next_number and not @knows_delivered(@history[number])
    }
  }

  @next_chunk == @chunk_count and @missing.is_empty()
}

fn Sender.has_chunk_to_send(self) -> Bool { @next_chunk < @chunk_count or @to_resend.size() > 0 }

pub fn Sender.is_abandoned(self, now: Duration) -> Bool { now >= @progress_at + max_silence }

// When there will next be something to do, unless an acknowledgment comes first.
pub fn Sender.wake_time(self) -> Duration {
  claim if @in_flight.oldest() is some(oldest) { result <= @deadline(@first_due(oldest)) }

  min(@progress_at + max_silence, min(@loss_time() else forever, @send_time() else forever))
}

// Returns none if there's nothing to send, or no room for it.
fn Sender.send_time(self) -> Duration? {
  if @in_flight.size() >= @window.size { return none }
  if @has_chunk_to_send() { @pacer.next_turn(@window.stride()) } else { @probe_time() }
}

// A resend is waiting, and there would be room for it without the probes.
fn Sender.is_crowded(self) -> Bool {
  @to_resend.size() > 0
    and @in_flight.size() - @in_flight.probe_count < @window.size <= @in_flight.size()
}

// Nothing overtakes a download's last packet, so without a probe only a timeout would find it lost.
fn Sender.probe_time(self) -> Duration? {
  if not @may_probe or not @round_trip.has_sample or @missing.is_empty() { return none }
  max(@last_sent_at, @progress_at) + max(@round_trip.smoothed * 2, min_quiet)
}

// Returns a packet that has to be sent now, if there is one, and counts it as sent. Resends go
// first, and a probe only when nothing else is left. Call `detect_losses` before this, so that a
// timeout wins over a probe.
pub fn Sender.next_packet(edit self, now: Duration, edit trace: Trace) -> Outgoing? {
  // Only a full window or the pace holds back a chunk that's waiting, and only a full window holds
  // back a probe that's due.
  claim (result is not none)
    == (old @in_flight.size() < old @window.size
      and if (old self).has_waiting_chunk() {
        now >= (old @pacer).next_turn((old @window).stride())
      } else {
        (old self).is_probe_due(now)
      })

  claim @window.size == old @window.size and @window.threshold == old @window.threshold
  claim if result is some(packet) {
    @in_flight.size() == old @in_flight.size() + 1
      and @in_flight.size() <= @window.size
      and @window_in_use == @in_flight.size()
      and @in_flight.get(packet.number)?.sent_at == now
      and packet.number == old @next_number
      and packet.receipt == @receipts.for_packet(packet.number)
      and @next_number == packet.number + 1
      and @last_sent_at == now
      and @crowded_at == old @crowded_at
  } else {
    @has_only_skipped(old self)
  }

  // A timeout is only brought forward if probes are keeping a resend out of the window.
  claim @crowded_at == old @crowded_at
    or (now <= @crowded_at < old @crowded_at
      and (old self).has_waiting_chunk()
      and @in_flight.size() - @in_flight.probe_count < @window.size <= @in_flight.size())

  // Whatever goes when no chunk is waiting is a probe, and nothing else is.
  claim if result is some(packet) {
    @in_flight.get(packet.number)?.is_probe == not (old self).has_waiting_chunk()
  }

  // A probe repeats the highest chunk that's missing, and the next one has to wait for news.
  claim if result is some(packet) and not (old self).has_waiting_chunk() {
    @missing.has(packet.chunk)
      and (every chunk in @missing { chunk <= packet.chunk })
      and not @may_probe
  }

  // It moves no deadline, and leaves the pace alone.
  claim if result is not none and not (old self).has_waiting_chunk() {
    @loss_time() == (old self).loss_time() and @pacer == old @pacer
  }

  claim if result is some(packet) { @history == old @history + [packet.chunk] }

  // The path is never spent on a chunk that the caller has said it has.
  claim if result is some(packet) { not (old self).knows_delivered(packet.chunk) }

  // A chunk never goes out again without a line in the trace, which says why.
  claim if result is some(packet) and (old @history).has(packet.chunk) {
    if (old self).has_waiting_chunk() {
      (old @to_resend).get(@resent_end - 1) is some(lost)
        and lost.chunk == packet.chunk
        and not lost.is_probe
        and lost.loss is some(loss)
        and trace.last() == :resend(packet.number, packet.chunk, lost.number, loss)
        and adds_only_skips(old trace, trace[..trace.size - 1])
    } else {
      (old @in_flight).latest_with_highest(@missing) is some(previous)
        and previous.chunk == packet.chunk
        and trace.last()
          == :probe(packet.number, packet.chunk, previous.number, now - previous.sent_at)
        and adds_only_skips(old trace, trace[..trace.size - 1])
    }
  } else {
    adds_only_skips(old trace, trace)
  }

  // Slowdowns only become final here if the memory of resent packets is full.
  claim @window.slowdowns == old @window.slowdowns or @replaced.size() >= 16_384

  @skip_delivered(edit trace)
  if @is_crowded() {
    @crowded_at = min(@crowded_at, max(now, @pacer.next_turn(@window.stride())))
  }

  if now < try @send_time() { return none }

  // A probe takes no turn, or it could delay a resend, and so that resend's timeout.
  if @has_chunk_to_send() { @pacer.use_turn(@window.stride(), now) }
  number = @next_number
  var packet = Packet { number, chunk: @next_chunk, sent_at: now }
  if @to_resend.take_oldest() is some(lost) {
    packet = Packet { ..packet, chunk: lost.chunk, is_resend: true }
    trace.push(:resend(number, lost.chunk, lost.number, lost.known_loss()))
    @replaced.add(lost)
    @resent_end = proof_only(lost.number + 1)
  } else if @next_chunk < @chunk_count {
    @missing.add(@next_chunk)
    @next_chunk += 1
  } else {
    previous = @in_flight.latest_with_highest(@missing) else panic("a missing chunk is in flight")
    packet = Packet { ..packet, chunk: previous.chunk, is_resend: true, is_probe: true }
    trace.push(:probe(number, previous.chunk, previous.number, now - previous.sent_at))
    @probed.add(previous.chunk)
    @probes = proof_only(@probes.with_key(number))
    @may_probe = false
  }

  @last_sent_at = now
  @next_number += 1
  @history = proof_only(@history + [packet.chunk])
  @in_flight.add(packet)
  @window_in_use = @in_flight.size()
  if @replaced.size() > max_replaced { @forget_oldest() }
  Outgoing { number, chunk: packet.chunk, receipt: @receipts.for_packet(number) }
}

// A probe is queued behind the packet that it repeats, so by its turn that one has been resent.
fn Sender.reason_to_skip(self, lost: Packet) -> SkipReason? {
  if not @missing.has(lost.chunk) { return :chunk_arrived }
  if lost.is_probe { :already_resent } else { none }
}

// Passes over the packets at the head of the queue that needn't be resent.
fn Sender.skip_delivered(edit self, edit trace: Trace) {
  claim @has_only_skipped(old self) and adds_only_skips(old trace, trace)
  claim @crowded_at == old @crowded_at
  claim if @to_resend.oldest() is some(lost) { @missing.has(lost.chunk) and not lost.is_probe }
  claim @has_chunk_to_send() == (old self).has_waiting_chunk()
  claim @window.slowdowns == old @window.slowdowns or @replaced.size() >= 16_384

  while @to_resend.oldest() is some(lost) and @reason_to_skip(lost) is some(reason) {
    invariant @has_only_skipped(old self) and adds_only_skips(old trace, trace)
    invariant @window.slowdowns == old @window.slowdowns or @replaced.size() >= 16_384

    _ = @to_resend.take_oldest()
    trace.push(:no_resend(lost.number, lost.chunk, reason, lost.known_loss()))
    @replaced.add(lost)
    @resent_end = proof_only(lost.number + 1)
    if @replaced.size() > max_replaced { @forget_oldest() }
  }
}

// A packet that's forgotten mustn't pass for one that has arrived.
fn Sender.forget_oldest(edit self) {
  claim identical(self, Sender {
    ..old self,
    replaced: @replaced,
    forgotten_end: @forgotten_end,
    window: @window,
  })

  claim @window.size == old @window.size
    and @window.threshold == old @window.threshold
    and @window.flight_end == old @window.flight_end
  claim @window.slowdowns.is_empty() or @window.slowdowns.last() == old @window.slowdowns.last()
  claim @replaced.size() == old @replaced.size() - 1

  forgotten = @replaced.take_oldest() else panic("a packet has been resent")
  @window.confirm_loss(forgotten.number)
  @forgotten_end = proof_only(forgotten.number + 1)
}

// One false range makes the whole acknowledgment count for nothing.
pub fn Sender.acknowledge(edit self, ranges: [AckRange], now: Duration, edit trace: Trace)
    fails FalseAck {
  claim fails == any range in ranges {
    range.last >= old @next_number or not (old @receipts).confirms(range)
  }

  claim if fails { identical(self, old self) and trace == old trace }
  claim if succeeds { @acks == old @acks + ranges }
  claim every packet: Packet {
    @in_flight.has(packet) == ((old @in_flight).has(packet) and not @is_acked(packet.number))
  }

  // Only news puts off a timeout.
  claim @progress_at
    == if any number: Size { (old self).remembers(number) and @is_acked(number) } {
      now
    } else {
      old @progress_at
    }

  // And only news allows a probe.
  claim if any number: Size { (old self).remembers(number) and @is_acked(number) } {
    @may_probe and @crowded_at == forever
  } else {
    @may_probe == old @may_probe and @crowded_at == old @crowded_at
  }

  // Only a slowdown for delay can narrow the window here, and it comes after any undo.
  claim if @has_slowed(old self) { @has_slowed_for_delay(old @window, trace) }

  // Slowdowns are undone latest first, and only if every one of their packets has arrived.
  claim @has_slowed(old self) or @has_only_undone_mistakes(old @window)
  claim @has_slowed(old self) or @window.size >= old @window.size

  // The window widens by no more than the packets that this took out of the flight, or else goes
  // back to the size from before a slowdown that it undid.
  claim @has_slowed(old self)
    or @window.size <= old @window.size + old @in_flight.size() - @in_flight.size()
    or @has_restored_size(old @window)

  // With no undo, it grows as the packets since the latest slowdown have earned.
  claim if not @has_slowed(old self) and @window.slowdowns.size == old @window.slowdowns.size {
    @window.has_grown(old @window, @earned_since(old self))
  }

  // While packets wait in a queue, nothing but an undo adds to it.
  claim if @has_measured_high(old self) and not @has_slowed(old self) {
    @window.size == old @window.size or @has_restored_size(old @window)
  }

  // A download that has no limit is never slowed for delay.
  claim if @delay.limit is none { not @has_slowed(old self) }

  // The estimates and the pace only move by the time of one acknowledged packet, whose chunk was
  // sent exactly once, except that the pace may double. Nothing else counts as a sign of a queue.
  claim (@round_trip == old @round_trip
      and (@pacer == old @pacer or @has_hastened(old self))
      and @timeouts == old @timeouts
      and identical(@delay, old @delay)
      and not @has_slowed(old self))
    or any packet: Packet {
      @is_measurable(packet, old self)
        and @has_measured(packet, old self, now)
        and @has_heeded_delay(packet, old self, now, trace)
    }

  // Such a packet does give a measurement, unless another has overtaken it.
  claim every packet: Packet {
    if @is_measurable(packet, old self) and not @is_overtaken(packet) {
      @has_measured(packet, old self, now) and @has_heeded_delay(packet, old self, now, trace)
    }
  }

  // The trace gives every change of speed, and names each slowdown that's undone.
  claim explains(old trace, trace, (old self).speed(), @speed())
  claim @has_slowed(old self)
    or @has_traced_undos(old @window, trace, trace.size)
    or (trace.last() is some(:rebase(_, _))
      and @has_traced_undos(old @window, trace, trace.size - 1))

  if ranges.any(range => range.last >= @next_number) { fail :never_sent }
  if not ranges.all(range => @receipts.confirms(range)) { fail :wrong_receipt }

  acked_end_before = @acked_end
  Arrivals { delivered, late, newest } = @take_arrivals(ranges)

  // The proof is much slower without this.
  prove every packet: Packet {
    if @is_measurable(packet, old self) and not @is_overtaken(packet) {
      newest == packet and packet.number >= acked_end_before and @is_only_copy(packet)
    }
  }

  prove if newest is some(packet) { (old @in_flight).has(packet) }
  prove if newest is some(packet) and @is_only_copy(packet) { @is_measurable(packet, old self) }

  if delivered.is_empty() and late.is_empty() { return }

  @progress_at = now
  @may_probe = true
  @crowded_at = forever
  for packet in late {
    invariant explains(old trace, trace, @speed(), @speed())

    trace.push(:late(packet.number, now - packet.sent_at))
  }

  @learn_reordering(late + delivered, acked_end_before, now, edit trace)

  prove explains(old trace, trace, (old self).speed(), @speed())

  // A packet that another has overtaken took longer than the path's round trip.
  var is_high = false
  if newest is some(packet) and packet.number >= acked_end_before and @is_only_copy(packet) {
    @round_trip.measure(now - packet.sent_at)
    @pacer.follow(@round_trip.smoothed, now, edit trace)
    @timeouts = 0
    is_high = @delay.measure(Measurement { packet: packet.number, took: now - packet.sent_at })
    prove is_high
      or not delay.shows_queue(@delay.measurements, @delay.base, @delay.limit, @window.flight_end)
  } else if newest is some(packet) and packet.is_resend and @is_pace_too_slow() {
    @pacer.hasten(packet.sent_at, now, edit trace)
  }

  prove explains(old trace, trace, (old self).speed(), @speed())
  spec trace_before = trace
  spec speed_before = @speed()

  // If most of the window is idle, a delivery doesn't show that the path has room for more. Nor
  // does one that has waited in a queue.
  if not @is_mostly_idle() and not is_high {
    @window.grow(delivered.count(packet => packet.number >= @window.flight_end), edit trace)
  }

  prove explains(trace_before, trace, speed_before, @speed())
  @undo_mistakes(edit trace)
  prove explains(trace_before, trace, speed_before, @speed())
  prove explains(old trace, trace, (old self).speed(), @speed())
  prove @has_only_undone_mistakes(old @window)
  prove @has_traced_undos(old @window, trace, trace.size)
  if is_high { @answer_queue(edit trace) }

  prove if newest is some(packet) and packet.number >= acked_end_before and @is_only_copy(packet) {
    @is_measurable(packet, old self) and @has_measured(packet, old self, now)
  }

  prove if newest is some(packet) and packet.number >= acked_end_before and @is_only_copy(packet) {
    @has_heeded_delay(packet, old self, now, trace)
  }
}

fn Sender.is_mostly_idle(self) -> Bool { @window_in_use * 2 < @window.size }

// The right pace fills the window within a round trip. But resends give no measurement, so while
// they last, the pace may still allow for a long queue that has since drained.
fn Sender.is_pace_too_slow(self) -> Bool { @to_resend.size() > 0 and @is_mostly_idle() }

// Whether a packet that was in flight is the only one that has carried its chunk.
fn Sender.is_only_copy(self, packet: Packet) -> Bool {
  not packet.is_resend and not @probed.has(packet.chunk)
}

fn Sender.undo_mistakes(edit self, edit trace: Trace) {
  claim identical(self, Sender { ..old self, window: @window })
  claim @window.flight_end == old @window.flight_end and @window.size >= old @window.size
  claim @has_only_undone_mistakes(old @window) and not @owes_undo()
  claim @has_traced_undos(old @window, trace, trace.size)
  claim explains(old trace, trace, (old self).speed(), @speed())
  claim @window.size == old @window.size or @has_restored_size(old @window)
  claim @window.slowdowns.size < old @window.slowdowns.size or identical(@window, old @window)

  while @window.slowdowns.last() is some(slowdown) and @was_mistaken(slowdown) {
    invariant @has_only_undone_mistakes(old @window)

    spec trace_before = trace
    spec speed_before = @speed()
    @window.undo(edit trace)
    prove explains(trace_before, trace, speed_before, @speed())
  }
}

// If even the smallest window meets a delay, that isn't this download's doing.
fn Sender.answer_queue(edit self, edit trace: Trace) {
  proved require @delay.measurements.last() is some(latest) and latest.packet < @next_number

  claim identical(self, Sender { ..old self, window: @window, delay: @delay })
  claim explains(old trace, trace, (old self).speed(), @speed())
  claim if (old @delay).queue(old @window.flight_end) is some(queue) {
    if old @window.size > 2 {
      @window.has_halved_for_good(old @window.size)
        and @window.flight_end == @next_number
        and @has_slowed(old self)
        and identical(@delay, old @delay)
        and trace
          == old trace + [
            :window(
              (old @window).stride(),
              @window.stride(),
              :delay(queue.latest.packet, queue.latest.took, queue.base),
            ),
          ]
    } else {
      identical(@window, old @window)
        and @delay.base == queue.least
        and @delay.measurements.is_empty()
        and trace == old trace + [:rebase(queue.base, queue.least)]
    }
  } else {
    identical(self, old self) and trace == old trace
  }

  queue = @delay.queue(@window.flight_end) else return
  if @window.size > window.min_size {
    @window.on_delay(queue, @next_number, edit trace)
  } else {
    @delay.rebase(queue, edit trace)
  }
}

// The packets that an acknowledgment is the first to cover.
data Arrivals {
  delivered: List<Packet>,  // These were still in flight.
  late: List<Packet>,       // These had been given up on.
  newest: Packet?,          // the highest numbered of `delivered`
}

fn Sender.take_arrivals(edit self, ranges: [AckRange]) -> Arrivals {
  proved require every range in ranges { range.last < @next_number }

  claim identical(self, Sender {
    ..old self,
    missing: @missing,
    in_flight: @in_flight,
    to_resend: @to_resend,
    replaced: @replaced,
    acked_end: @acked_end,
    acks: @acks,
  })

  claim @acks == old @acks + ranges
  claim every packet: Packet {
    @in_flight.has(packet) == ((old @in_flight).has(packet) and not @is_acked(packet.number))
  }

  claim is_split(old @in_flight, @in_flight, result.delivered)
  claim @in_flight.size() + result.delivered.size == old @in_flight.size()
  claim if result.newest is some(newest) {
    result.delivered.has(newest) and covers(ranges, newest.number)
  }

  claim every packet in result.delivered {
    result.newest is some(newest) and packet.number <= newest.number
  }

  claim (result.delivered.is_empty() and result.late.is_empty())
    == every number: Size { not ((old self).remembers(number) and @is_acked(number)) }

  delivered = @in_flight.take_covered(ranges)
  late = @replaced.take_covered(ranges) + @to_resend.take_covered(ranges)
  remove_chunks(edit @missing, delivered)
  remove_chunks(edit @missing, late)
  newest = delivered.max_by(packet => packet.number)
  if newest is some(packet) { @acked_end = max(@acked_end, packet.number + 1) }
  @acks = proof_only(@acks + ranges)
  proof covers_either(old @acks, ranges)
  prove every number: Size {
    if (old @in_flight).has_number(number) and covers(ranges, number) { number < @acked_end }
  }

  prove every number: Size {
    if (old @in_flight).get(number) is some(packet) and covers(ranges, number) {
      not @missing.has(packet.chunk)
    }
  }

  prove every number: Size {
    if (old @to_resend).get(number) is some(packet) and covers(ranges, number) {
      not @missing.has(packet.chunk)
    }
  }

  prove every number: Size {
    if (old @replaced).get(number) is some(packet) and covers(ranges, number) {
      not @missing.has(packet.chunk)
    }
  }

  prove every number: Size {
    if (old self).remembers(number) and covers(ranges, number) {
      not @missing.has(@history[number])
    }
  }

  prove if late.size > 0 {
    (old self).remembers(late[0].number) and @is_acked(late[0].number)
  }

  Arrivals { delivered, late, newest }
}

fn remove_chunks(edit chunks: Set<Size>, packets: [Packet]) {
  claim every chunk: Size {
    chunks.has(chunk)
      == ((old chunks).has(chunk) and every packet in packets { packet.chunk != chunk })
  }

  for packet in packets { chunks.swap_remove(packet.chunk) }
}

// This waits for the whole flight. If a slowdown were undone while a loss could still be found in
// it, that flight would have to cause a second one.
fn Sender.was_mistaken(self, slowdown: Slowdown) -> Bool {
  proved require @window.slowdowns.has(slowdown)

  claim result == @has_all_arrived(slowdown)

  Slowdown { first_lost, flight_end, .. } = slowdown
  not @in_flight.has_between(first_lost, flight_end)
    and not @to_resend.has_between(first_lost, flight_end)
    and not @replaced.has_between(first_lost, flight_end)
}

// `acked_end` is the one from before these packets were acknowledged.
fn Sender.learn_reordering(
  edit self,
  arrived: [Packet],
  acked_end: Size,
  now: Duration,
  edit trace: Trace,
) {
  claim identical(self, Sender { ..old self, reordering: @reordering })
  claim explains(old trace, trace, @speed(), @speed())

  for packet in arrived {
    if packet.number < acked_end and not packet.is_resend {
      lateness = now - packet.sent_at - @round_trip.expected()
      @reordering.observe(packet.number, lateness, @round_trip.smoothed, edit trace)
    }
  }
}

// When the oldest packet in flight will be taken for lost. Counting time, and not the packets that
// have overtaken it, works however large the window is (RACK, RFC 8985).
fn Sender.loss_time(self) -> Duration? {
  claim result == @in_flight.oldest().map(oldest => @deadline(@first_due(oldest)))

  oldest = try @in_flight.oldest()
  if oldest.number < @acked_end {
    oldest.sent_at + @round_trip.expected() + @reordering.allowance(@round_trip.smoothed)
  } else {
    // A timeout comes just when it would have without any probe.
    sent_at = @in_flight.oldest_except_probes()?.sent_at else @crowded_at
    max(min(sent_at, @crowded_at), @progress_at)
      + @round_trip.timeout(@timeouts)
      + @reordering.usable(@round_trip.smoothed)
  }
}

// Gives up on the packets that are overdue, which queues their chunks to be sent again.
pub fn Sender.detect_losses(edit self, now: Duration, edit trace: Trace) {
  // However many are lost, there's one slowdown at most, and it covers all that's been sent. It
  // takes the loss of a packet that was sent since the last slowdown.
  claim identical(@window, old @window) or @has_slowed_once(old @window, old trace, trace)

  // A packet only leaves the flight when it's overdue, and is then queued with the true reason.
  claim @has_only_lost_overdue(old self, now)

  // No loss is overlooked.
  claim if @in_flight.oldest() is some(oldest) { now < @deadline(@first_due(oldest)) }

  // Whatever the path has taught it, congestion isn't hidden for long.
  claim if @in_flight.oldest() is some(oldest) { now < @end_of_patience(@first_due(oldest)) }

  // After a timeout, a probe has to wait for news, and the next timeout is counted afresh.
  claim if @has_lost_to_timeout(old self) {
    not @may_probe and @crowded_at == forever
  } else {
    @may_probe == old @may_probe and @crowded_at == old @crowded_at
  }

  claim explains(old trace, trace, (old self).speed(), @speed())

  while @loss_time() is some(due) and due <= now {
    invariant @has_only_lost_overdue(old self, now)
    invariant (identical(@window, old @window) and trace == old trace)
      or @has_slowed_once(old @window, old trace, trace)
    invariant if @has_lost_to_timeout(old self) {
      not @may_probe and @crowded_at == forever
    } else {
      @may_probe == old @may_probe and @crowded_at == old @crowded_at
    }

    invariant @in_flight.size() == 0
      or (@timeouts == old @timeouts and @crowded_at == old @crowded_at)

    if @in_flight.oldest() is some(oldest) and oldest.number < @acked_end {
      @lose_oldest(:overtaken, now, edit trace)
    } else {
      prove (old self).has_timed_out(now)
      @timeouts += 1
      @may_probe = false
      @crowded_at = forever
      while @in_flight.size() > 0 {
        invariant @has_only_lost_overdue(old self, now)
        invariant (identical(@window, old @window) and trace == old trace)
          or @has_slowed_once(old @window, old trace, trace)
        invariant every number: Size {
          if @in_flight.has_number(number) { number >= @acked_end }
        }

        @lose_oldest(:timeout, now, edit trace)
      }
    }
  }
}

fn Sender.lose_oldest(edit self, cause: LossCause, now: Duration, edit trace: Trace) {
  claim (old @in_flight).oldest() is some(packet)
    and @to_resend.get(packet.number)?.loss == Loss { cause, waited: now - packet.sent_at }
    and not @in_flight.has_number(packet.number)
    and every number: Size {
      number == packet.number
        or (@in_flight.get(number) == (old @in_flight).get(number)
          and @to_resend.get(number) == (old @to_resend).get(number))
    }

  claim if (old @in_flight).oldest() is some(packet) and packet.number >= old @window.flight_end {
    @has_slowed_once(old @window, old trace, trace)
  } else {
    identical(@window, old @window) and trace == old trace
  }

  claim @reordering.learned <= old @reordering.learned
  claim explains(old trace, trace, (old self).speed(), @speed())

  packet = @in_flight.take_oldest() else panic("a packet is in flight")
  @to_resend.add(Packet { ..packet, loss: Loss { cause, waited: now - packet.sent_at } })
  @lost_end = proof_only(packet.number + 1)
  if @window.on_loss(packet.number, cause, @next_number, edit trace) {
    @reordering.fade(edit trace)
  }
}
