// What an acknowledgment says of the packets and the path, and how the speed follows.
part of sender

// Why an acknowledgment was ignored.
pub type FalseAck = never_sent | wrong_receipt

// One false range makes the whole acknowledgment count for nothing.
pub fn Sender.acknowledge(edit self, ranges: [AckRange], now: Duration, edit trace: Trace)
    fails FalseAck {
  claim fails == any range in ranges {
    range.last >= old @next_number or not (old @receipts).confirms(range)
  }

  claim if fails { identical(self, old self) and trace == old trace }
  claim if succeeds { @acks == old @acks + ranges }
  claim every packet: Packet {
    @in_flight.has(packet) == ((old @in_flight).has(packet) and not @is_acked(packet.number))
  }

  // Only news puts off a timeout.
  claim @progress_at == if @has_news(old self) { now } else { old @progress_at }

  // And only news allows a probe.
  claim if @has_news(old self) {
    @probes.is_allowed and @probes.crowded_at == forever
  } else {
    identical(@probes, old @probes)
  }

  // Only a slowdown for delay can narrow the window here, and it comes after any undo.
  claim if @has_slowed(old self) { @has_slowed_for_delay(old @window, trace) }

  // Slowdowns are undone latest first, and only if every one of their packets has arrived.
  claim @has_slowed(old self) or @has_only_undone_mistakes(old @window)
  claim @has_slowed(old self) or @window.size >= old @window.size

  // The window widens by no more than the packets that this took out of the flight, or else goes
  // back to the size from before a slowdown that it undid.
  claim @has_slowed(old self)
    or @window.size <= old @window.size + old @in_flight.size() - @in_flight.size()
    or @has_restored_size(old @window)

  // With no undo, it grows as the packets since the latest slowdown have earned.
  claim if not @has_slowed(old self) and @window.slowdowns.size == old @window.slowdowns.size {
    @window.has_grown(old @window, @earned_since(old self))
  }

  // While packets wait in a queue, nothing but an undo adds to it.
  claim if @has_measured_high(old self) and not @has_slowed(old self) {
    @window.size == old @window.size or @has_restored_size(old @window)
  }

  // A download that has no limit is never slowed for delay.
  claim if @delay.limit is none { not @has_slowed(old self) }

  // The estimates and the pace only move by the time of one acknowledged packet, whose chunk was
  // sent exactly once, except that the pace may double. Nothing else counts as a sign of a queue.
  claim (@round_trip == old @round_trip
      and (@pacer == old @pacer or @has_hastened(old self))
      and @timeouts == old @timeouts
      and identical(@delay, old @delay)
      and not @has_slowed(old self))
    or any packet: Packet {
      @is_measurable(packet, old self)
        and @has_measured(packet, old self, now)
        and @has_heeded_delay(packet, old self, now, trace)
    }

  // Such a packet does give a measurement, unless another has overtaken it.
  claim every packet: Packet {
    if @is_measurable(packet, old self) and not @is_overtaken(packet) {
      @has_measured(packet, old self, now) and @has_heeded_delay(packet, old self, now, trace)
    }
  }

  // The trace gives every change of speed, and names each slowdown that's undone.
  claim explains(old trace, trace, (old self).speed(), @speed())
  claim @has_slowed(old self)
    or @has_traced_undos(old @window, trace, trace.size)
    or (trace.last() is some(:rebase(_, _))
      and @has_traced_undos(old @window, trace, trace.size - 1))

  if ranges.any(range => range.last >= @next_number) { fail :never_sent }
  if not ranges.all(range => @receipts.confirms(range)) { fail :wrong_receipt }

  arrivals = @take_arrivals(ranges)
  if arrivals.delivered.is_empty() and arrivals.late.is_empty() { return }

  @progress_at = now
  @probes.on_news()
  @learn_reordering(arrivals, now, edit trace)
  is_high = @update_pace(arrivals, now, edit trace)

  // A delivery that has waited in a queue earns no growth.
  if not is_high { @grow_window(arrivals.delivered, edit trace) }
  prove explains(old trace, trace, (old self).speed(), @speed())
  @undo_mistakes(edit trace)
  prove explains(old trace, trace, (old self).speed(), @speed())
  if is_high { @answer_queue(edit trace) }
}

// The packets that an acknowledgment is the first to cover.
data Arrivals {
  delivered: List<Packet>,  // These were still in flight.
  late: List<Packet>,       // These had been given up on.
  newest: Packet?,          // the highest numbered of `delivered`
  measured: Packet?,        // `newest`, if it gives a measurement
  overtaken_end: Size,      // Packets with lower numbers had already been overtaken.
}

fn Sender.take_arrivals(edit self, ranges: [AckRange]) -> Arrivals {
  proved require every range in ranges { range.last < @next_number }

  claim identical(self, Sender {
    ..old self,
    missing: @missing,
    in_flight: @in_flight,
    to_resend: @to_resend,
    replaced: @replaced,
    acked_end: @acked_end,
    acks: @acks,
  })

  claim @acks == old @acks + ranges
  claim every packet: Packet {
    @in_flight.has(packet) == ((old @in_flight).has(packet) and not @is_acked(packet.number))
  }

  claim is_split(old @in_flight, @in_flight, result.delivered)
  claim @in_flight.size() + result.delivered.size == old @in_flight.size()
  claim (result.delivered.is_empty() and result.late.is_empty()) == not @has_news(old self)
  claim if result.measured is some(packet) {
    result.delivered.has(packet) and @is_measurable(packet, old self)
  }

  claim every packet: Packet {
    if @is_measurable(packet, old self) and not @is_overtaken(packet) { result.measured == packet }
  }

  overtaken_end = @acked_end
  delivered = @in_flight.take_covered(ranges)
  late = @replaced.take_covered(ranges) + @to_resend.take_covered(ranges)
  remove_chunks(edit @missing, delivered)
  remove_chunks(edit @missing, late)
  newest = delivered.max_by(packet => packet.number)
  if newest is some(packet) { @acked_end = max(@acked_end, packet.number + 1) }
  @acks = proof_only(@acks + ranges)
  proof covers_either(old @acks, ranges)
  prove every number: Size {
    if (old @in_flight).has_number(number) and covers(ranges, number) { number < @acked_end }
  }

  prove every number: Size {
    if (old @in_flight).get(number) is some(packet) and covers(ranges, number) {
      not @missing.has(packet.chunk)
    }
  }

  prove every number: Size {
    if (old @to_resend).get(number) is some(packet) and covers(ranges, number) {
      not @missing.has(packet.chunk)
    }
  }

  prove every number: Size {
    if (old @replaced).get(number) is some(packet) and covers(ranges, number) {
      not @missing.has(packet.chunk)
    }
  }

  prove every number: Size {
    if (old self).remembers(number) and covers(ranges, number) {
      not @missing.has(@history[number])
    }
  }

  prove if late.size > 0 {
    (old self).remembers(late[0].number) and @is_acked(late[0].number)
  }

  measured = if newest is some(packet) and @gives_measurement(packet, overtaken_end) {
    newest
  } else {
    none
  }

  Arrivals { delivered, late, newest, measured, overtaken_end }
}

// A packet that another has overtaken took longer than the path's round trip. And only a chunk that
// has been sent just once is ever timed.
fn Sender.gives_measurement(self, packet: Packet, overtaken_end: Size) -> Bool {
  packet.number >= overtaken_end and packet.kind is :fresh and not @probes.chunks.has(packet.chunk)
}

fn remove_chunks(edit chunks: Set<Size>, packets: [Packet]) {
  claim every chunk: Size {
    chunks.has(chunk)
      == ((old chunks).has(chunk) and every packet in packets { packet.chunk != chunk })
  }

  for packet in packets { chunks.swap_remove(packet.chunk) }
}

// Traces the packets that were given up on too soon, and learns from all that were overtaken.
fn Sender.learn_reordering(edit self, arrivals: Arrivals, now: Duration, edit trace: Trace) {
  claim identical(self, Sender { ..old self, reordering: @reordering })
  claim explains(old trace, trace, @speed(), @speed())

  for packet in arrivals.late { trace.push(:late(packet.number, now - packet.sent_at)) }
  for packet in arrivals.late + arrivals.delivered {
    if packet.number < arrivals.overtaken_end and packet.kind is :fresh {
      lateness = now - packet.sent_at - @round_trip.expected()
      @reordering.observe(packet.number, lateness, @round_trip.smoothed, edit trace)
    }
  }
}

// Takes any measurement that the arrivals give, and returns whether there's one that's high.
fn Sender.update_pace(edit self, arrivals: Arrivals, now: Duration, edit trace: Trace) -> Bool {
  claim explains(old trace, trace, (old self).speed(), @speed())

  if arrivals.measured is some(packet) {
    took = now - packet.sent_at
    @round_trip.measure(took)
    @pacer.follow(@round_trip.smoothed, now, edit trace)
    @timeouts = 0
    return @delay.measure(Measurement { packet: packet.number, took })
  }

  if arrivals.newest is some(packet) and packet.kind is not :fresh and @is_pace_too_slow() {
    @pacer.hasten(packet.sent_at, now, edit trace)
  }

  false
}

fn Sender.is_mostly_idle(self) -> Bool { @window_in_use * 2 < @window.size }

// The right pace fills the window within a round trip. But resends give no measurement, so while
// they last, the pace may still allow for a long queue that has since drained.
fn Sender.is_pace_too_slow(self) -> Bool { @to_resend.size() > 0 and @is_mostly_idle() }

// If most of the window is idle, a delivery doesn't show that the path has room for more.
fn Sender.grow_window(edit self, delivered: [Packet], edit trace: Trace) {
  claim explains(old trace, trace, (old self).speed(), @speed())

  if @is_mostly_idle() { return }
  @window.grow(delivered.count(packet => packet.number >= @window.flight_end), edit trace)
}

fn Sender.undo_mistakes(edit self, edit trace: Trace) {
  claim identical(self, Sender { ..old self, window: @window })
  claim @window.flight_end == old @window.flight_end and @window.size >= old @window.size
  claim @has_only_undone_mistakes(old @window) and not @owes_undo()
  claim @has_traced_undos(old @window, trace, trace.size)
  claim explains(old trace, trace, (old self).speed(), @speed())
  claim @window.size == old @window.size or @has_restored_size(old @window)
  claim @window.slowdowns.size < old @window.slowdowns.size or identical(@window, old @window)

  while @window.slowdowns.last() is some(slowdown) and @was_mistaken(slowdown) {
    invariant @has_only_undone_mistakes(old @window)

    spec trace_before = trace
    spec speed_before = @speed()
    @window.undo(edit trace)
    prove explains(trace_before, trace, speed_before, @speed())
  }
}

// This waits for the whole flight. If a slowdown were undone while a loss could still be found in
// it, that flight would have to cause a second one.
fn Sender.was_mistaken(self, slowdown: Slowdown) -> Bool {
  proved require @window.slowdowns.has(slowdown)

  claim result == @has_all_arrived(slowdown)

  Slowdown { first_lost, flight_end, .. } = slowdown
  not @in_flight.has_between(first_lost, flight_end)
    and not @to_resend.has_between(first_lost, flight_end)
    and not @replaced.has_between(first_lost, flight_end)
}

// If even the smallest window meets a delay, that isn't this download's doing.
fn Sender.answer_queue(edit self, edit trace: Trace) {
  proved require @delay.measurements.last() is some(latest) and latest.packet < @next_number

  claim identical(self, Sender { ..old self, window: @window, delay: @delay })
  claim explains(old trace, trace, (old self).speed(), @speed())
  claim if (old @delay).queue(old @window.flight_end) is some(queue) {
    if old @window.size > 2 {
      @window.has_halved_for_good(old @window.size)
        and @window.flight_end == @next_number
        and @has_slowed(old self)
        and identical(@delay, old @delay)
        and trace
          == old trace + [
            :window(
              (old @window).stride(),
              @window.stride(),
              :delay(queue.latest.packet, queue.latest.took, queue.base),
            ),
          ]
    } else {
      identical(@window, old @window)
        and @delay.base == queue.least
        and @delay.measurements.is_empty()
        and trace == old trace + [:rebase(queue.base, queue.least)]
    }
  } else {
    identical(self, old self) and trace == old trace
  }

  queue = @delay.queue(@window.flight_end) else return
  if @window.size > window.min_size {
    @window.on_delay(queue, @next_number, edit trace)
  } else {
    @delay.rebase(queue, edit trace)
  }
}
