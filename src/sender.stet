// Decides what one download sends, and when. It does no input or output: the caller passes in each
// acknowledgment, and the time since the download began.
import /share/wire { AckRange }
import ./pacer { Pacer }
import ./packets { Packet, Packets, covers, covers_either }
import ./receipts { Receipts }
import ./reordering { Reordering }
import ./round_trip { RoundTrip }
import ./trace { Loss, LossCause, Trace }
import ./window { Slowdown, Window }

// A download ends if no new packet is acknowledged for this long.
const max_silence = 1m

// This is enough to remember the whole of the largest flight.
const max_replaced = window.max_size

pub type Sender {
  chunk_count: Size,
  receipts: Receipts,
  pub readonly window: Window = Window.new(),
  pub readonly round_trip: RoundTrip = RoundTrip.new(),
  pub readonly reordering: Reordering = Reordering.new(),
  pacer: Pacer = Pacer.new(round_trip.initial_guess),
  // Packets are numbered from 0, and no number is used twice.
  pub readonly next_number: Size = 0,
  // The first chunk that has never been sent.
  next_chunk: Size = 0,
  // The packets that count against the window.
  pub readonly in_flight: Packets = Packets.new(),
  // Packets that were taken for lost, and whose chunks haven't been sent again yet.
  to_resend: Packets = Packets.new(),
  // Packets that were taken for lost and resent. They may yet turn out to be late.
  replaced: Packets = Packets.new(),
  // How many were in flight just after the latest send.
  window_in_use: Size = 0,
  // One more than the highest number that has been acknowledged.
  acked_end: Size = 0,
  // When a packet was last acknowledged for the first time.
  progress_at: Duration = 0s,
  // Timeouts since the last measurement. Resends give none, so if the path has become slower, it
  // takes a longer wait for new data to get one (Karn's algorithm).
  timeouts: Size = 0,
  // The chunk in every packet that has been sent, by its number.
  history: ProofOnly<List<Size>> = proof_only([]),
  // Every range of every acknowledgment that has been accepted.
  acks: ProofOnly<List<AckRange>> = proof_only([]),
}
  claim @history.size == @next_number and @window.flight_end <= @next_number
  claim every chunk in @history { chunk < @next_chunk }
  claim every packet: Packet {
    if @in_flight.has(packet) {
      is_in(@history, packet) and (packet.is_resend or was_sent_once(@history, packet))
    }
  }
  claim every lost: Packet {
    if @to_resend.has(lost) {
      is_in(@history, lost) and every packet: Packet {
        if @in_flight.has(packet) { lost.number < packet.number }
      }
    }
  }
  // No loss goes unanswered: each belongs to a flight that has caused a slowdown.
  claim every lost: Packet {
    if @to_resend.has(lost) { lost.number < @window.flight_end }
  }
  claim @in_flight.size() <= window.max_size
  claim every number: Size {
    if @is_acked(number) { number < @next_number }
  }
  // An acknowledged packet is forgotten, so acknowledging it again gains nothing.
  claim every number: Size { not (@is_acked(number) and @remembers(number)) }
  // Packets are given up on oldest first, and resent in the same order.
  claim every number: Size {
    if @replaced.has_number(number) {
      number < @window.flight_end and every other: Size {
        if @in_flight.has_number(other) or @to_resend.has_number(other) { number < other }
      }
    }
  }
  // Every packet since the latest slowdown counts against the window until it's acknowledged.
  claim every number: Size {
    if @window.flight_end <= number < @next_number {
      @in_flight.has_number(number) or @is_acked(number)
    }
  }
  // A packet only stops counting by being acknowledged, or given up on by `detect_losses`.
  claim every pub method except [detect_losses] {
    every packet: Packet {
      if (old @in_flight).has(packet) { @in_flight.has(packet) or @is_acked(packet.number) }
    }
  }
  claim every pub method except [acknowledge] { @acks == old @acks }
  // A flight that has caused a slowdown can never be charged again.
  claim every method { @window.flight_end >= old @window.flight_end }

spec fn Sender.is_acked(self, number: Int) -> Bool { covers(@acks, number) }

spec fn Sender.remembers(self, number: Size) -> Bool {
  @in_flight.has_number(number) or @to_resend.has_number(number) or @replaced.has_number(number)
}

spec fn is_in(history: [Size], packet: Packet) -> Bool {
  packet.number < history.size and history[packet.number] == packet.chunk
}

// No other packet has carried this one's chunk, before it or since.
spec fn was_sent_once(history: [Size], packet: Packet) -> Bool {
  every number in 0..history.size { history[number] != packet.chunk or number == packet.number }
}

pub data Outgoing { number: Size, chunk: Size, receipt: u64 }

// Why an acknowledgment was ignored.
pub type FalseAck = never_sent | wrong_receipt

pub fn Sender.new(chunk_count: Size, receipts: Receipts) -> Sender {
  Sender { chunk_count, receipts }
}

pub fn Sender.is_finished(self) -> Bool { not @has_chunk_to_send() and @in_flight.size() == 0 }

fn Sender.has_chunk_to_send(self) -> Bool { @next_chunk < @chunk_count or @to_resend.size() > 0 }

pub fn Sender.is_abandoned(self, now: Duration) -> Bool { now >= @progress_at + max_silence }

// When there will next be something to do, unless an acknowledgment comes first.
pub fn Sender.wake_time(self) -> Duration {
  min(@progress_at + max_silence, min(@loss_time() else forever, @send_time() else forever))
}

// Returns none if there's nothing to send, or no room for it.
fn Sender.send_time(self) -> Duration? {
  if @in_flight.size() >= @window.size or not @has_chunk_to_send() { return none }
  @pacer.next_turn(@window)
}

// Returns a packet that has to be sent now, if there is one, and counts it as sent. Resends go
// first.
pub fn Sender.next_packet(edit self, now: Duration, edit trace: Trace) -> Outgoing? {
  claim @window.size == old @window.size
  claim if result is some(packet) {
    @in_flight.size() == old @in_flight.size() + 1
      and @in_flight.size() <= @window.size
      and @in_flight.get(packet.number)?.sent_at == now
      and packet.number == old @next_number
      and @next_number == packet.number + 1
  } else {
    identical(self, old self)
  }

  claim if result is some(packet) { @history == old @history + [packet.chunk] }

  // A chunk never goes out again without a line in the trace.
  claim if result is some(packet) and (old @history).has(packet.chunk) {
    trace.last() is some(:resend(traced_number, traced_chunk, replaces, _))
      and traced_number == packet.number
      and traced_chunk == packet.chunk
      and @history.get(replaces) == packet.chunk
  }

  claim @round_trip == old @round_trip

  if now < try @send_time() { return none }
  @pacer.use_turn(@window, now)
  number = @next_number
  var packet = Packet { number, chunk: @next_chunk, sent_at: now }
  if @to_resend.take_oldest() is some(lost) {
    packet = Packet { ..packet, chunk: lost.chunk, is_resend: true }
    loss = lost.loss else panic("a packet that's resent was taken for lost")
    trace.push(:resend(number, lost.chunk, lost.number, loss))
    @replaced.add(lost)

    // A packet that's forgotten mustn't pass for one that has arrived.
    if @replaced.size() > max_replaced and @replaced.take_oldest() is some(forgotten) {
      @window.confirm_loss(forgotten.number)
    }
  } else {
    @next_chunk += 1
  }

  @next_number += 1
  @history = proof_only(@history + [packet.chunk])
  @in_flight.add(packet)
  @window_in_use = @in_flight.size()
  Outgoing { number, chunk: packet.chunk, receipt: @receipts.for_packet(number) }
}

// One false range makes the whole acknowledgment count for nothing.
pub fn Sender.acknowledge(edit self, ranges: [AckRange], now: Duration, edit trace: Trace)
    fails FalseAck {
  claim fails == any range in ranges {
    range.last >= old @next_number or not (old @receipts).confirms(range)
  }

  claim if fails { identical(self, old self) and trace == old trace }
  claim if succeeds { @acks == old @acks + ranges }
  claim @next_number == old @next_number and @history == old @history
  claim every packet: Packet {
    @in_flight.has(packet) == ((old @in_flight).has(packet) and not @is_acked(packet.number))
  }

  claim @window.size >= old @window.size

  // A measurement comes only from an acknowledged packet whose chunk was sent exactly once.
  claim @round_trip == old @round_trip or any packet: Packet {
    (old @in_flight).has(packet)
      and covers(ranges, packet.number)
      and was_sent_once(@history, packet)
      and @round_trip.latest == now - packet.sent_at
  }

  if ranges.any(range => range.last >= @next_number) { fail :never_sent }
  if not ranges.all(range => @receipts.confirms(range)) { fail :wrong_receipt }

  delivered = @in_flight.take_covered(ranges)
  late = @replaced.take_covered(ranges) + @to_resend.take_covered(ranges)
  @acks = proof_only(@acks + ranges)
  proof covers_either(old @acks, ranges)
  if delivered.is_empty() and late.is_empty() { return }

  @progress_at = now
  for packet in late { trace.push(:late(packet.number, now - packet.sent_at)) }
  @learn_reordering(late + delivered, now, edit trace)
  @count_delivered(delivered, now, edit trace)
  while @window.slowdowns.last() is some(slowdown) and @was_mistaken(slowdown) {
    @window.undo(edit trace)
  }
}

// This waits for the whole flight. If a slowdown were undone while a loss could still be found in
// it, that flight would have to cause a second one.
fn Sender.was_mistaken(self, slowdown: Slowdown) -> Bool {
  Slowdown { first_lost, flight_end, .. } = slowdown
  not @in_flight.has_between(first_lost, flight_end)
    and not @to_resend.has_between(first_lost, flight_end)
    and not @replaced.has_between(first_lost, flight_end)
}

fn Sender.learn_reordering(edit self, arrived: [Packet], now: Duration, edit trace: Trace) {
  for packet in arrived {
    if packet.number < @acked_end and not packet.is_resend {
      lateness = now - packet.sent_at - @round_trip.expected()
      @reordering.observe(packet.number, lateness, @round_trip.smoothed, edit trace)
    }
  }
}

// `delivered` has the packets that were acknowledged while they were still in flight.
fn Sender.count_delivered(edit self, delivered: [Packet], now: Duration, edit trace: Trace) {
  newest = delivered.max_by(packet => packet.number) else return

  // A packet that another has overtaken took longer than the path's round trip.
  if newest.number >= @acked_end {
    @acked_end = newest.number + 1
    if not newest.is_resend {
      @round_trip.measure(now - newest.sent_at)
      @pacer.follow(@round_trip.smoothed, now, edit trace)
      @timeouts = 0
    }
  }

  // If most of the window is idle, a delivery doesn't show that the path has room for more.
  if @window_in_use * 2 >= @window.size {
    @window.grow(delivered.count(packet => packet.number >= @window.flight_end), edit trace)
  }
}

// When the oldest packet in flight will be taken for lost. Counting time, and not the packets that
// have overtaken it, works however large the window is (RACK, RFC 8985).
fn Sender.loss_time(self) -> Duration? {
  oldest = try @in_flight.oldest()
  if oldest.number < @acked_end {
    oldest.sent_at + @round_trip.expected() + @reordering.allowance(@round_trip.smoothed)
  } else {
    max(oldest.sent_at, @progress_at) + @round_trip.timeout(@timeouts) + @reordering.learned
  }
}

// Gives up on the packets that are overdue, which queues their chunks to be sent again.
pub fn Sender.detect_losses(edit self, now: Duration, edit trace: Trace) {
  // However many are lost, there's one slowdown at most, and it covers all that's been sent.
  claim identical(@window, old @window) or is_one_slowdown(old @window, @window, @next_number)

  // It takes the loss of a packet that was sent since the last slowdown.
  claim identical(@window, old @window) or @has_lost_since(old @window.flight_end)

  // A packet that leaves the flight is queued to be resent.
  claim every packet: Packet {
    if (old @in_flight).has(packet) {
      @in_flight.has(packet) or @to_resend.has_number(packet.number)
    }
  }

  claim every packet: Packet {
    if @in_flight.has(packet) { (old @in_flight).has(packet) }
  }

  claim @round_trip == old @round_trip

  while @loss_time() is some(due) and due <= now {
    invariant identical(@window, old @window) or @has_lost_since(old @window.flight_end)

    if @in_flight.oldest() is some(oldest) and oldest.number < @acked_end {
      @lose_oldest(:overtaken, now, edit trace)
    } else {
      @timeouts += 1
      while @in_flight.size() > 0 { @lose_oldest(:timeout, now, edit trace) }
    }
  }
}

spec fn Sender.has_lost_since(self, number: Int) -> Bool {
  any lost: Packet { @to_resend.has(lost) and lost.number >= number }
}

spec fn is_one_slowdown(before: Window, after: Window, next_number: Int) -> Bool {
  after.flight_end == next_number and (after.size == max(before.size / 2, 2) or after.size == 2)
}

fn Sender.lose_oldest(edit self, cause: LossCause, now: Duration, edit trace: Trace) {
  packet = @in_flight.take_oldest() else panic("a packet is in flight")
  @to_resend.add(Packet { ..packet, loss: Loss { cause, waited: now - packet.sent_at } })
  if @window.on_loss(packet.number, cause, @next_number, edit trace) {
    @reordering.fade(edit trace)
  }
}
