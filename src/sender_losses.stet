// When a packet is given up on.
part of sender

// When the oldest packet in flight will be taken for lost. Counting time, and not the packets that
// have overtaken it, works however large the window is (RACK, RFC 8985).
fn Sender.loss_time(self) -> Duration? {
  claim result == @in_flight.oldest().map(oldest => @deadline(@first_due(oldest)))

  oldest = try @in_flight.oldest()
  if oldest.number < @acked_end {
    oldest.sent_at + @round_trip.expected() + @reordering.allowance(@round_trip.smoothed)
  } else {
    max(@probes.timeout_start(@in_flight), @progress_at)
      + @round_trip.timeout(@timeouts)
      + @reordering.usable(@round_trip.smoothed)
  }
}

// Gives up on the packets that are overdue, which queues their chunks to be sent again.
pub fn Sender.detect_losses(edit self, now: Duration, edit trace: Trace) {
  // However many are lost, there's one slowdown at most, and it covers all that's been sent. It
  // takes the loss of a packet that was sent since the last slowdown.
  claim identical(@window, old @window) or @has_slowed_once(old @window, old trace, trace)

  // A packet only leaves the flight when it's overdue, and is then queued with the true reason.
  claim @has_only_lost_overdue(old self, now)

  // No loss is overlooked.
  claim if @in_flight.oldest() is some(oldest) { now < @deadline(@first_due(oldest)) }

  // Whatever the path has taught it, congestion isn't hidden for long.
  claim if @in_flight.oldest() is some(oldest) { now < @end_of_patience(@first_due(oldest)) }

  // After a timeout, a probe has to wait for news, and the next timeout is counted afresh.
  claim @has_reset_probes_on_timeout(old self)

  claim explains(old trace, trace, (old self).speed(), @speed())

  while @loss_time() is some(due) and due <= now {
    invariant @has_only_lost_overdue(old self, now)
    invariant (identical(@window, old @window) and trace == old trace)
      or @has_slowed_once(old @window, old trace, trace)
    invariant @has_reset_probes_on_timeout(old self)
    invariant @in_flight.size() == 0
      or (@timeouts == old @timeouts and @probes.crowded_at == old @probes.crowded_at)

    if @in_flight.oldest() is some(oldest) and oldest.number < @acked_end {
      @lose_oldest(:overtaken, now, edit trace)
    } else {
      prove (old self).has_timed_out(now)
      @timeouts += 1
      @probes.on_timeout()
      while @in_flight.size() > 0 {
        invariant @has_only_lost_overdue(old self, now)
        invariant (identical(@window, old @window) and trace == old trace)
          or @has_slowed_once(old @window, old trace, trace)
        invariant not @probes.is_allowed and @probes.crowded_at == forever
        invariant every number: Size {
          if @in_flight.has_number(number) { number >= @acked_end }
        }

        @lose_oldest(:timeout, now, edit trace)
      }
    }
  }
}

fn Sender.lose_oldest(edit self, cause: LossCause, now: Duration, edit trace: Trace) {
  claim (old @in_flight).oldest() is some(packet)
    and @to_resend.get(packet.number)?.loss == Loss { cause, waited: now - packet.sent_at }
    and not @in_flight.has_number(packet.number)
    and every number: Size {
      number == packet.number
        or (@in_flight.get(number) == (old @in_flight).get(number)
          and @to_resend.get(number) == (old @to_resend).get(number))
    }

  claim if (old @in_flight).oldest() is some(packet) and packet.number >= old @window.flight_end {
    @has_slowed_once(old @window, old trace, trace)
  } else {
    identical(@window, old @window) and trace == old trace
  }

  claim @reordering.learned <= old @reordering.learned and identical(@probes, old @probes)
  claim explains(old trace, trace, (old self).speed(), @speed())

  packet = @in_flight.take_oldest() else panic("a packet is in flight")
  @to_resend.add(Packet { ..packet, loss: Loss { cause, waited: now - packet.sent_at } })
  @lost_end = proof_only(packet.number + 1)
  if @window.on_loss(packet.number, cause, @next_number, edit trace) {
    @reordering.fade(edit trace)
  }
}
