// Which packet goes next, and when.
part of sender

// This is enough to remember the whole of the largest flight.
const max_replaced = window.max_size

pub data Outgoing { number: Size, chunk: Size, receipt: u64 }

fn Sender.has_chunk_to_send(self) -> Bool { @next_chunk < @chunk_count or @to_resend.size() > 0 }

fn Sender.next_turn(self) -> Duration { @pacer.next_turn(@window.stride()) }

// Returns none if there's nothing to send, or no room for it.
fn Sender.send_time(self) -> Duration? {
  if @in_flight.size() >= @window.size { return none }
  if @has_chunk_to_send() { return @next_turn() }
  if @missing.is_empty() { none } else { @probes.due_time(@round_trip, @progress_at) }
}

// A resend is waiting, and there would be room for it without the probes.
fn Sender.is_crowded(self) -> Bool {
  @to_resend.size() > 0
    and @in_flight.size() - @in_flight.probe_count < @window.size <= @in_flight.size()
}

// Returns a packet that has to be sent now, if there is one, and counts it as sent. Call
// `detect_losses` before this, so that a timeout wins over a probe.
pub fn Sender.next_packet(edit self, now: Duration, edit trace: Trace) -> Outgoing? {
  // Only a full window or the pace holds back a chunk that's waiting, and only a full window holds
  // back a probe that's due.
  claim (result is not none)
    == (old @in_flight.size() < old @window.size
      and if (old self).has_waiting_chunk() {
        now >= (old @pacer).next_turn((old @window).stride())
      } else {
        (old self).is_probe_due(now)
      })

  claim @window.size == old @window.size and @window.threshold == old @window.threshold
  claim if result is some(packet) {
    @in_flight.size() == old @in_flight.size() + 1
      and @in_flight.size() <= @window.size
      and @window_in_use == @in_flight.size()
      and @in_flight.get(packet.number)?.sent_at == now
      and packet.number == old @next_number
      and packet.receipt == @receipts.for_packet(packet.number)
      and @next_number == packet.number + 1
      and @probes.last_sent_at == now
      and @probes.crowded_at == old @probes.crowded_at
  } else {
    @has_only_skipped(old self)
  }

  // A timeout is only brought forward if probes are keeping a resend out of the window.
  claim @probes.crowded_at == old @probes.crowded_at
    or (now <= @probes.crowded_at < old @probes.crowded_at
      and (old self).has_waiting_chunk()
      and @in_flight.size() - @in_flight.probe_count < @window.size <= @in_flight.size())

  // Whatever goes when no chunk is waiting is a probe, and nothing else is.
  claim if result is some(packet) {
    (@in_flight.get(packet.number)?.kind == :probe) == not (old self).has_waiting_chunk()
  }

  // A probe repeats the highest chunk that's missing, and the next one has to wait for news.
  claim if result is some(packet) and not (old self).has_waiting_chunk() {
    @missing.has(packet.chunk)
      and (every chunk in @missing { chunk <= packet.chunk })
      and not @probes.is_allowed
  }

  // It moves no deadline, and leaves the pace alone.
  claim if result is not none and not (old self).has_waiting_chunk() {
    @loss_time() == (old self).loss_time() and @pacer == old @pacer
  }

  claim if result is some(packet) { @history == old @history + [packet.chunk] }

  // The path is never spent on a chunk that the caller has said it has.
  claim if result is some(packet) { not (old self).knows_delivered(packet.chunk) }

  // A chunk never goes out again without a line in the trace, which says why.
  claim if result is some(packet) and (old @history).has(packet.chunk) {
    if (old self).has_waiting_chunk() {
      (old @to_resend).get(@resent_end - 1) is some(lost)
        and lost.chunk == packet.chunk
        and lost.kind is not :probe
        and lost.loss is some(loss)
        and trace.last() == :resend(packet.number, packet.chunk, lost.number, loss)
        and adds_only_skips(old trace, trace[..trace.size - 1])
    } else {
      (old @in_flight).latest_with_highest(@missing) is some(previous)
        and previous.chunk == packet.chunk
        and trace.last()
          == :probe(packet.number, packet.chunk, previous.number, now - previous.sent_at)
        and adds_only_skips(old trace, trace[..trace.size - 1])
    }
  } else {
    adds_only_skips(old trace, trace)
  }

  // Slowdowns only become final here if the memory of resent packets is full.
  claim @window.slowdowns == old @window.slowdowns or @replaced.size() >= 16_384

  @skip_needless_resends(edit trace)
  if @is_crowded() { @probes.on_crowding(max(now, @next_turn())) }
  if now < try @send_time() { return none }

  packet = @choose_packet(now, edit trace)
  @count_as_sent(packet)
  if packet.kind is :resend { @retire_oldest_lost() }
  Outgoing {
    number: packet.number,
    chunk: packet.chunk,
    receipt: @receipts.for_packet(packet.number),
  }
}

// Resends go first, and a probe only when nothing else is left. The trace says why either is sent.
fn Sender.choose_packet(self, now: Duration, edit trace: Trace) -> Packet {
  number = @next_number
  if @to_resend.oldest() is some(lost) {
    trace.push(:resend(number, lost.chunk, lost.number, lost.known_loss()))
    Packet { number, chunk: lost.chunk, sent_at: now, kind: :resend }
  } else if @next_chunk < @chunk_count {
    Packet { number, chunk: @next_chunk, sent_at: now, kind: :fresh }
  } else {
    previous = @in_flight.latest_with_highest(@missing) else panic("a missing chunk is in flight")
    trace.push(:probe(number, previous.chunk, previous.number, now - previous.sent_at))
    Packet { number, chunk: previous.chunk, sent_at: now, kind: :probe }
  }
}

fn Sender.count_as_sent(edit self, packet: Packet) {
  proved require @may_send(packet)

  if packet.kind is :fresh {
    @missing.add(packet.chunk)
    @next_chunk += 1
  }

  // A probe takes no turn, or it could delay a resend, and so that resend's timeout.
  if packet.kind is not :probe { @pacer.use_turn(@window.stride(), packet.sent_at) }
  @probes.on_send(packet)
  @next_number += 1
  @history = proof_only(@history + [packet.chunk])
  @in_flight.add(packet)
  @window_in_use = @in_flight.size()
}

// A probe is queued behind the packet that it repeats, so by its turn that one has been resent.
fn Sender.reason_to_skip(self, lost: Packet) -> SkipReason? {
  if not @missing.has(lost.chunk) { return :chunk_arrived }
  if lost.kind is :probe { :already_resent } else { none }
}

// Passes over the packets at the head of the queue that needn't be resent.
fn Sender.skip_needless_resends(edit self, edit trace: Trace) {
  claim @has_only_skipped(old self) and adds_only_skips(old trace, trace)
  claim identical(@probes, old @probes)
  claim if @to_resend.oldest() is some(lost) {
    @missing.has(lost.chunk) and lost.kind is not :probe
  }

  claim @has_chunk_to_send() == (old self).has_waiting_chunk()
  claim @window.slowdowns == old @window.slowdowns or @replaced.size() >= 16_384

  while @to_resend.oldest() is some(lost) and @reason_to_skip(lost) is some(reason) {
    invariant @has_only_skipped(old self) and adds_only_skips(old trace, trace)

    trace.push(:no_resend(lost.number, lost.chunk, reason, lost.known_loss()))
    @retire_oldest_lost()
  }
}

// Takes a packet off the head of the queue, once it has been resent or needn't be. It's remembered
// for a while, since it may only be late.
fn Sender.retire_oldest_lost(edit self) {
  proved require @to_resend.oldest() is some(lost) and @can_do_without(lost)

  lost = @to_resend.take_oldest() else panic("a packet is queued")
  @replaced.add(lost)
  @resent_end = proof_only(lost.number + 1)
  if @replaced.size() > max_replaced { @forget_oldest() }
}

// A packet that's forgotten mustn't pass for one that has arrived.
fn Sender.forget_oldest(edit self) {
  claim identical(self, Sender {
    ..old self,
    replaced: @replaced,
    forgotten_end: @forgotten_end,
    window: @window,
  })

  claim @window.size == old @window.size
    and @window.threshold == old @window.threshold
    and @window.flight_end == old @window.flight_end
  claim @window.slowdowns.is_empty() or @window.slowdowns.last() == old @window.slowdowns.last()
  claim @replaced.size() == old @replaced.size() - 1

  forgotten = @replaced.take_oldest() else panic("a packet has been resent")
  @window.confirm_loss(forgotten.number)
  @forgotten_end = proof_only(forgotten.number + 1)
}
