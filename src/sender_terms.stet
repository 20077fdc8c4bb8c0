// The terms that the sender's claims use. None of this runs. Where a term takes `before`, it says
// how the sender has changed since then.
part of sender

spec fn is_in(history: [Size], packet: Packet) -> Bool {
  packet.number < history.size and history[packet.number] == packet.chunk
}

// No other packet has carried this one's chunk, before it or since.
spec fn was_sent_once(history: [Size], packet: Packet) -> Bool {
  every number in 0..history.size { history[number] != packet.chunk or number == packet.number }
}

// An acknowledgment that was accepted has named this packet.
spec fn Sender.is_acked(self, number: Int) -> Bool { covers(@acks, number) }

spec fn is_unacked_between(packets: Packets, acks: [AckRange], first: Int, end: Int) -> Bool {
  every number: Size {
    packets.has_number(number) == (first <= number < end and not covers(acks, number))
  }
}

// The packet is still unacknowledged, and isn't too old to be remembered.
spec fn Sender.remembers(self, number: Int) -> Bool {
  @forgotten_end <= number < @next_number and not @is_acked(number)
}

// A packet that was remembered has been acknowledged for the first time.
spec fn Sender.has_news(self, before: Sender) -> Bool {
  any number: Size { before.remembers(number) and @is_acked(number) }
}

// A packet with this chunk has been acknowledged, and isn't too old to be remembered.
spec fn Sender.knows_delivered(self, chunk: Int) -> Bool {
  any number in @forgotten_end..@history.size { @history[number] == chunk and @is_acked(number) }
}

// A chunk has never been sent, or is still missing and its packet has been given up on. A probe
// doesn't count, or the chunk would be resent twice.
spec fn Sender.has_waiting_chunk(self) -> Bool {
  @next_chunk < @chunk_count or any lost: Packet {
    @to_resend.has(lost) and @missing.has(lost.chunk) and lost.kind is not :probe
  }
}

// There has been a measurement, news since the last probe or timeout, and then enough quiet.
spec fn Sender.is_probe_due(self, now: Duration) -> Bool {
  quiet = max(@round_trip.smoothed * 2, 10ms)
  @probes.is_allowed
    and @round_trip.has_sample
    and not @missing.is_empty()
    and now >= @probes.last_sent_at + quiet
    and now >= @progress_at + quiet
}

// The packet is the next, the window has room for it, and its chunk is one that its kind can carry.
spec fn Sender.may_send(self, packet: Packet) -> Bool {
  packet.number == @next_number and @in_flight.size() < @window.size and match packet.kind {
    :fresh => packet.chunk == @next_chunk and @next_chunk < @chunk_count
    :resend => any lost: Packet { @to_resend.has(lost) and lost.chunk == packet.chunk }
    :probe => any previous: Packet { @in_flight.has(previous) and previous.chunk == packet.chunk }
  }
}

// This lost packet is a probe, or its chunk has arrived or has been resent since.
spec fn Sender.can_do_without(self, lost: Packet) -> Bool {
  lost.kind is :probe
    or not @missing.has(lost.chunk)
    or any number in lost.number + 1..@history.size {
      @history[number] == lost.chunk and not @probes.numbers.has(number)
    }
}

// Nothing has changed but `probes.crowded_at`, and that probes, and packets whose chunks have
// arrived, have left the queue.
spec fn Sender.has_only_skipped(self, before: Sender) -> Bool {
  identical(self, Sender {
    ..before,
    to_resend: @to_resend,
    replaced: @replaced,
    resent_end: @resent_end,
    forgotten_end: @forgotten_end,
    window: @window,
    probes: @probes,
  })
    and @probes.is_same_but_for_crowding(before.probes)
    and @window.size == before.window.size
    and @window.threshold == before.window.threshold
    and @window.flight_end == before.window.flight_end
    and (@window.slowdowns.is_empty() or @window.slowdowns.last() == before.window.slowdowns.last())
    and every number: Size {
      @to_resend.get(number) == before.to_resend.get(number)
        or (not @to_resend.has_number(number)
          and (@probes.numbers.has(number) or not @missing.has(@history[number])))
    }
}

spec fn adds_only_skips(before: [Event], after: [Event]) -> Bool {
  before.is_prefix_of(after)
    and every at in before.size..after.size { after[at] is :no_resend(_, _, _, _) }
}

spec fn Sender.is_overtaken(self, packet: Packet) -> Bool {
  any later: Size { later > packet.number and @is_acked(later) }
}

// The packet whose deadline is waited for. A probe that hasn't been overtaken is passed over.
spec fn Sender.first_due(self, oldest: Packet) -> Packet {
  if @is_overtaken(oldest) { oldest } else { @in_flight.oldest_except_probes() else oldest }
}

// When the wait for a timeout begins. A probe begins none, but a resend that it keeps waiting does.
spec fn Sender.timed_from(self, packet: Packet) -> Duration {
  max(
    if packet.kind is :probe {
      @probes.crowded_at
    } else {
      min(packet.sent_at, @probes.crowded_at)
    },
    @progress_at,
  )
}

// When a packet in flight is overdue. NOTES.md has the same rule in words.
spec fn Sender.deadline(self, packet: Packet) -> Duration {
  smoothed = @round_trip.smoothed
  learned = min(@reordering.learned, max(smoothed * 4, 50ms))
  if @is_overtaken(packet) {
    packet.sent_at + max(smoothed, @round_trip.latest) + max(learned, max(smoothed / 4, 1ms))
  } else {
    @timed_from(packet) + @round_trip.timeout(@timeouts) + learned
  }
}

// The latest that a deadline may be. It goes by today's round trip, and by nothing that was
// learned.
spec fn Sender.end_of_patience(self, packet: Packet) -> Duration {
  round_trip = max(@round_trip.smoothed, @round_trip.latest)
  due = if @is_overtaken(packet) {
    packet.sent_at + round_trip
  } else {
    @timed_from(packet) + @round_trip.timeout(@timeouts)
  }

  due + max(round_trip * 4, 50ms)
}

spec fn Sender.has_only_lost_overdue(self, before: Sender, now: Duration) -> Bool {
  (every packet: Packet {
    if before.in_flight.has(packet) { @in_flight.has(packet) or @has_given_up(packet, before, now) }
  })
    and (every packet: Packet {
      if @in_flight.has(packet) { before.in_flight.has(packet) }
    })
    and every lost: Packet {
      if before.to_resend.has(lost) { @to_resend.has(lost) }
    }
}

// A timeout takes the whole flight, once one of its packets has waited long enough.
spec fn Sender.has_given_up(self, packet: Packet, before: Sender, now: Duration) -> Bool {
  @to_resend.get(packet.number)?.loss is some(Loss { cause, waited })
    and waited == now - packet.sent_at
    and match cause {
      :overtaken => @is_overtaken(packet) and now >= @deadline(packet)
      :timeout => not @is_overtaken(packet) and before.has_timed_out(now)
    }
}

spec fn Sender.has_lost_to_timeout(self, before: Sender) -> Bool {
  any packet: Packet {
    before.in_flight.has(packet) and not @in_flight.has(packet) and not @is_overtaken(packet)
  }
}

spec fn Sender.has_reset_probes_on_timeout(self, before: Sender) -> Bool {
  if @has_lost_to_timeout(before) {
    not @probes.is_allowed and @probes.crowded_at == forever
  } else {
    @probes.is_allowed == before.probes.is_allowed
      and @probes.crowded_at == before.probes.crowded_at
  }
}

spec fn Sender.has_timed_out(self, now: Duration) -> Bool {
  any packet: Packet {
    @in_flight.has(packet) and now >= @timed_from(packet) + @round_trip.timeout(@timeouts)
  }
}

// The slowdown answers for its flight from the first packet that hasn't been acknowledged, and the
// trace names that packet.
spec fn Sender.has_slowed_once(
  self,
  before: Window,
  trace_before: [Event],
  trace: [Event],
) -> Bool {
  @window.flight_end == @next_number
    and @window.slowdowns.last()?.first_lost is some(first_lost)
    and @window.has_recorded_slowdown(before, first_lost)
    and first_lost >= before.flight_end
    and @to_resend.get(first_lost)?.loss is some(loss)
    and @window.size == (if loss.cause is :timeout { 2 } else { max(before.size / 2, 2) })
    and trace.get(trace_before.size)
      == :window(before.stride(), @window.stride(), :loss(first_lost, loss.cause))
    and every number: Size {
      if before.flight_end <= number < first_lost { @is_acked(number) }
    }
}

spec fn Sender.has_all_arrived(self, slowdown: Slowdown) -> Bool {
  every number: Size {
    if slowdown.first_lost <= number < slowdown.flight_end { @is_acked(number) }
  }
}

spec fn Sender.owes_undo(self) -> Bool {
  @window.slowdowns.last() is some(latest) and @has_all_arrived(latest)
}

spec fn Sender.has_only_undone_mistakes(self, before: Window) -> Bool {
  @window.slowdowns.is_prefix_of(before.slowdowns)
    and every at in @window.slowdowns.size..before.slowdowns.size {
      undone = before.slowdowns[at]
      @has_all_arrived(undone)
        and @window.size >= undone.size
        and @window.threshold >= undone.threshold
    }
}

// The window has the size that it had before one of the slowdowns that were undone.
spec fn Sender.has_restored_size(self, before: Window) -> Bool {
  any at in @window.slowdowns.size..before.slowdowns.size {
    @window.size == before.slowdowns[at].size
  }
}

// How many deliveries count toward growth. None do if most of the window was idle, or if the
// measurement was high.
spec fn Sender.earned_since(self, before: Sender) -> Int {
  flight_end = before.window.flight_end
  if before.window_in_use * 2 < before.window.size or @has_measured_high(before) { return 0 }
  before.in_flight.count_from(flight_end) - @in_flight.count_from(flight_end)
}

// The packet has just been delivered, and its chunk was never resent.
spec fn Sender.is_measurable(self, packet: Packet, before: Sender) -> Bool {
  before.in_flight.has(packet) and @is_acked(packet.number) and was_sent_once(@history, packet)
}

spec fn Sender.has_measured(self, packet: Packet, before: Sender, now: Duration) -> Bool {
  @round_trip.has_measured(before.round_trip, now - packet.sent_at)
    and (@pacer == before.pacer or @pacer.period == @round_trip.smoothed)
    and @timeouts == 0
}

// The pace has doubled, with resends waiting and over half of the window idle. How long any packet
// took plays no part in the new pace.
spec fn Sender.has_hastened(self, before: Sender) -> Bool {
  @pacer.period == before.pacer.period / 2
    and @to_resend.size() > 0
    and before.window_in_use * 2 < before.window.size
}

// Each slowdown starts a new flight.
spec fn Sender.has_slowed(self, before: Sender) -> Bool {
  @window.flight_end != before.window.flight_end
}

spec fn Sender.has_measured_high(self, before: Sender) -> Bool {
  @delay.measurements.size != before.delay.measurements.size
    and delay.is_over(@round_trip.latest, before.delay.base, before.delay.limit)
}

// If this packet's measurement shows a queue, there has been a slowdown, or a rebase at the
// smallest window, and the trace ends with it. If not, there has been neither.
spec fn Sender.has_heeded_delay(
  self,
  packet: Packet,
  before: Sender,
  now: Duration,
  trace: [Event],
) -> Bool {
  took = now - packet.sent_at
  measurements = before.delay.measurements + [Measurement { packet: packet.number, took }]
  base = min(before.delay.base else took, took)
  is_recorded = @delay.measurements == measurements and @delay.base == base
  if not delay.shows_queue(measurements, base, before.delay.limit, before.window.flight_end) {
    is_recorded and not @has_slowed(before)
  } else if @has_slowed(before) {
    is_recorded
      and trace.last() is some(:window(_, _, why))
      and why == :delay(packet.number, took, base)
  } else {
    @window.size == 2
      and @delay.measurements.is_empty()
      and @delay.base is some(least)
      and delay.least_of_last_four(measurements) == least
      and trace.last() == :rebase(base, least)
  }
}

// The slowdown covers all that's been sent. It halves the window as it was, or as an undo left it.
spec fn Sender.has_slowed_for_delay(self, before: Window, trace: [Event]) -> Bool {
  trace.last() is some(:window(from, _, :delay(_, _, _)))
    and from.size > 2
    and @window.has_halved_for_good(from.size)
    and @window.flight_end == @next_number
    and from.size >= before.size
    and (from.size == before.size
      or any undone in before.slowdowns { @has_all_arrived(undone) and from.size == undone.size })
    and if before.slowdowns.last() is some(latest) and @has_all_arrived(latest) {
      from.size >= latest.size
    }
}

spec fn Sender.speed(self) -> Speed { Speed { window: @window.stride(), period: @pacer.period } }

// Just before `end`, the trace has a line for each, in the order that they were undone.
spec fn Sender.has_traced_undos(self, before: Window, trace: [Event], end: Int) -> Bool {
  every at in @window.slowdowns.size..before.slowdowns.size {
    trace.get(end - 1 - (at - @window.slowdowns.size)) is some(:window(_, _, :undo(packet)))
      and packet == before.slowdowns[at].first_lost
  }
}
