// A simulated network for tests: real Senders and Receivers on either side of one bottleneck. It
// knows what it really dropped, and checks the rules in NOTES.md against that at every step.
import random
import /share/receiver { Receiver }
import /share/wire { AckRanges, Data }
import ./receipts { Receipts }
import ./sender { Outgoing, Sender }
import ./trace { Event, Loss, Trace }
import ./window { Stride }

pub data Path {
  per_packet: Duration = 1ms,  // how long the bottleneck takes to send one
  one_way: Duration = 20ms,
  queue: Int = 40,     // how many may wait at the bottleneck
  loss: F64 = 0.0,     // the chance of losing a packet or an acknowledgment
  repeats: F64 = 0.0,  // the chance of delivering one twice
  detours: F64 = 0.0,  // the chance of delaying one by `detour`
  detour: Duration = 0s,
  stall_at: Duration = 0s,  // The bottleneck then holds everything for `stall`.
  stall: Duration = 0s,
  doomed: Int? = none,    // the number of a packet that's lost in any case
  is_down: Bool = false,  // Every packet is lost, though those that are queued still arrive.
}

pub data Flow {
  sender: Sender,
  chunk_count: Size,
  receiver: Receiver? = none,
  chunks_taken: Int = 0,
  finished_at: Duration? = none,
  events: Trace = [],
  chunks: List<Int> = [],  // the chunk in each packet
  sent_chunks: Set<Int> = Set(),
  resent_chunks: Set<Int> = Set(),
  probes: Set<Int> = Set(),  // the packets that are probes
  has_news: Bool = false,  // A packet has been newly acknowledged since the last probe or timeout.
  dropped: Set<Int> = Set(),
  traced_stride: Stride = Stride { size: 10, percent: 200 },
  flight_ends: Map<Int, Int> = Map(),  // by its packet, for each slowdown that may be undone
  last_flight_end: Int = 0,
  ledger: Ledger = Ledger {},
  delay_rules: DelayRules,
}

// The rules for a limit on delay, in their plainest form.
data DelayRules {
  limit: Duration?,
  base: Duration = forever,
  // The high measurements in a row, of packets that were sent since the latest slowdown.
  run: List<Duration> = [],
}

// What's in flight, worked out from the packets, the acknowledgments and the trace. It never asks
// the sender.
data Ledger {
  unacked: Map<Int, Duration> = Map(),  // when each was sent
  unreplaced: Set<Int> = Set(),         // the unacknowledged packets that haven't been resent
  acked_end: Int = 0,
  last_sent_at: Duration = 0s,
  progress: List<Duration> = [],  // each time that a packet was first acknowledged
}

// Returns how many packets are acknowledged for the first time.
fn Ledger.acknowledge(edit self, ranges: AckRanges, now: Duration) -> Int {
  covered =
    @unacked.keys().filter(number => { ranges.any(range => range.first <= number <= range.last) })

  for number in covered {
    @unacked.swap_remove(number)
    @unreplaced.swap_remove(number)
    @acked_end = max(@acked_end, number + 1)
  }

  if not covered.is_empty() { @progress.push(now) }
  covered.size
}

// Takes a packet off the books, if the reason that the trace gives is true.
fn Ledger.replace(edit self, number: Int, loss: Loss, now: Duration) {
  expect @unreplaced.swap_remove(number)
  lost_at = (@unacked.get(number) else panic("it's unacknowledged")) + loss.waited
  expect lost_at <= now
  match loss.cause {
    :overtaken => expect number < @acked_end and loss.waited >= 1ms
    :timeout => expect not @progress.any(time => lost_at - 200ms < time < lost_at)
  }
}

type Payload = packet(Data) | ack(AckRanges)
type Arrival { at: Duration, order: Int, flow: Size, payload: Payload }

pub type Network {
  pub path: Path,
  pub flows: List<Flow> = [],
  pub now: Duration = 0s,
  pub delays: List<Duration> = [],  // each packet's time in the bottleneck's queue
  rng: random.Rng,
  arrivals: Heap<Arrival> = Heap(),
  posted: Int = 0,
  busy_until: Duration = 0s,
  queued: Deque<Duration> = Deque(),  // when each packet at the bottleneck will leave it
}

pub fn Network.new(path: Path, seed: Int = 0) -> Network { Network { path, rng: random.new(seed) } }

pub fn Network.add_flow(edit self, chunk_count: Size, max_delay: Duration? = none) {
  sender = Sender.new(chunk_count, Receipts.new(), max_delay)
  @flows.push(Flow { sender, chunk_count, delay_rules: DelayRules { limit: max_delay } })
}

fn is_earlier(a: Arrival, b: Arrival) -> Bool { (a.at, a.order) < (b.at, b.order) }

// Runs until this time, or until every flow has finished.
pub fn Network.run(edit self, until: Duration = forever) {
  while @now < until and @flows.any(flow => flow.finished_at is none) {
    if @arrivals.peek() is some(first) and first.at <= @now {
      @deliver(@arrivals.pop(is_earlier) else panic("there's an arrival"))
    }

    var next = min(@arrivals.peek()?.at else forever, until)
    for index in 0..@flows.size {
      if @flows[index].finished_at is not none { continue }
      for packet in @flows[index].step(@now) { @forward(index, packet) }
      next = min(next, @flows[index].sender.wake_time())
    }

    @now = min(next, @arrivals.peek()?.at else forever)
  }
}

// Runs until the end of an outage between these times.
pub fn Network.run_outage(edit self, from: Duration, to: Duration) {
  @run(until: from)
  @path.is_down = true
  @run(until: to)
  @path.is_down = false
}

fn Network.forward(edit self, flow: Size, packet: Outgoing) {
  while @queued.first() is some(leaves) and leaves <= @now { @queued.pop_front() }
  is_doomed = @path.is_down or @path.doomed == packet.number
  if @queued.size > @path.queue or @rng.chance(@path.loss) or is_doomed {
    @flows[flow].dropped.add(packet.number)
    return
  }

  @busy_until = max(@busy_until, @now) + @path.per_packet
  stall_end = @path.stall_at + @path.stall
  if @path.stall_at <= @busy_until < stall_end { @busy_until = stall_end }
  @queued.push_back(@busy_until)
  @delays.push(@busy_until - @now)

  Outgoing { number, chunk, receipt } = packet
  file_size = @flows[flow].chunk_count * wire.chunk_size
  @post(@busy_until, flow, :packet(Data {
    run: 1,
    file_size,
    number,
    receipt,
    chunk,
    bytes: contents(chunk),
  }))
}

fn contents(chunk: Int) -> List<u8> { List.filled(wire.chunk_size, u8.wrap(chunk)) }

fn Network.post(edit self, leaves: Duration, flow: Size, payload: Payload) {
  for _ in 0..(if @rng.chance(@path.repeats) { 2 } else { 1 }) {
    at = leaves + @path.one_way + (if @rng.chance(@path.detours) { @path.detour } else { 0s })
    @posted += 1
    @arrivals.push(Arrival { at, order: @posted, flow, payload }, is_earlier)
  }
}

fn Network.deliver(edit self, take arrival: Arrival) {
  match arrival.payload {
    :packet(packet) => {
      ranges = @flows[arrival.flow].receive(packet)
      if not @rng.chance(@path.loss) { @post(@now, arrival.flow, :ack(ranges)) }
    }
    :ack(ranges) => @flows[arrival.flow].acknowledge(ranges, @now)
  }
}

fn Flow.receive(edit self, packet: Data) -> AckRanges {
  var receiver = @receiver.take() else Receiver.new(packet)
  receiver.accept(packet)
  while receiver.take_next() is some(bytes) {
    expect bytes == contents(@chunks_taken)
    @chunks_taken += 1
  }

  ranges = receiver.ack() else panic("a packet has arrived")
  @receiver = receiver
  ranges
}

fn Flow.acknowledge(edit self, ranges: AckRanges, now: Duration) {
  var events = Trace()
  window_before = @traced_stride.size
  measurement = @measurement(ranges, now)
  newly_acked = @ledger.acknowledge(ranges, now)
  if newly_acked > 0 { @has_news = true }
  expect @sender.acknowledge(ranges, now, edit events) succeeds
  @audit_delay(measurement, events)
  @audit(events)
  if not events.any(event => event is :window(_, _, :undo(_))) {
    expect @traced_stride.size <= window_before + newly_acked
  }

  // The latest slowdown only stands while one of its packets is missing.
  if @flight_ends.keys().max() is some(first) and @flight_ends.get(first) is some(end) {
    expect @ledger.unacked.any((number, _) => first <= number < end)
  }
}

// Returns the packet that an acknowledgment measures, and how long it took. Only the sender knows
// which packets it has given up on, until it resends them.
fn Flow.measurement(self, ranges: AckRanges, now: Duration) -> (Int, Duration)? {
  newest = try ranges.map(range => range.last).max()
  oldest_in_flight = try @sender.in_flight.oldest()
  if newest < max(@ledger.acked_end, oldest_in_flight.number)
      or @resent_chunks.has(@chunks[newest]) {
    return none
  }

  (newest, now - try @ledger.unacked.get(newest))
}

// `events` are those of one acknowledgment.
fn Flow.audit_delay(edit self, measurement: (Int, Duration)?, events: [Event]) {
  edit rules = @delay_rules
  answers = events.filter(event => event is :window(_, _, :delay(_, _, _)) | :rebase(_, _))
  if measurement is some((packet, took)) and rules.limit is some(limit) {
    rules.base = min(rules.base, took)
    is_high = took - rules.base > limit
    if is_high {
      expect not events.any(event => event is :window(_, _, :slow_start(_) | :window_delivered))
    }

    if is_high and packet >= @last_flight_end { rules.run.push(took) } else { rules.run.clear() }
  }

  if rules.run.size < 4 {
    expect answers.is_empty()
    return
  }

  // The answer comes after any undo, and `audit` checks that it starts from that window.
  expect answers.size == 1 and events.last() == answers[0]
  if answers[0] is :window(from, to, :delay(packet, took, base)) {
    expect from.size > 2 and to == Stride { size: max(from.size / 2, 2), percent: 125 }
    expect measurement == (packet, took) and base == rules.base
  } else {
    least = rules.run.sorted()[0]
    expect @sender.window.size == 2 and answers[0] == :rebase(rules.base, least)
    rules.base = least
  }

  rules.run.clear()
}

fn Flow.step(edit self, now: Duration) -> List<Outgoing> {
  expect not @sender.is_abandoned(now)
  var events = Trace(), packets = List<Outgoing>()
  @sender.detect_losses(now, edit events)
  @audit(replace(edit events, []))
  while @sender.next_packet(now, edit events) is some(packet) {
    @audit_skips(edit events, now)
    expect packet.number == @chunks.size and @sender.in_flight.size() <= @traced_stride.size
    @ledger.unacked[packet.number] = now
    @ledger.unreplaced.add(packet.number)
    if @sent_chunks.add(packet.chunk) {
      // Resends go first, so by now the trace has named every packet that was given up on.
      expect events.is_empty() and @ledger.unreplaced.size <= @traced_stride.size
    } else if events is [:probe(number, chunk, replaces, waited)] {
      expect number == packet.number and chunk == packet.chunk
      @audit_probe(chunk, replaces, waited, now)
    } else {
      [:resend(number, chunk, replaces, loss)] = events else panic("a resend wasn't traced")
      expect number == packet.number and chunk == packet.chunk and @chunks[replaces] == chunk
      @ledger.replace(replaces, loss, now)
      @resent_chunks.add(chunk)
      expect not @has_acked(chunk)

      // Probes aside, this is now the only copy on the books.
      expect @ledger.unreplaced.all(
        sent => sent == number or @chunks[sent] != chunk or @probes.has(sent)
      )

      // Others may be waiting to be resent, but none that was sent since the latest slowdown.
      expect @ledger.unreplaced.count(sent => sent >= @last_flight_end) <= @traced_stride.size
    }

    @chunks.push(packet.chunk)
    @ledger.last_sent_at = now
    @audit(replace(edit events, []))
    packets.push(packet)
  }

  @audit_skips(edit events, now)
  expect events.is_empty()
  if @sender.is_finished() {
    expect @chunks_taken == @chunk_count
    @finished_at = now
  }

  packets
}

// The probe is in the ledger, but not yet in `chunks`.
fn Flow.audit_probe(edit self, chunk: Int, replaces: Int, waited: Duration, now: Duration) {
  expect @has_news and @sender.round_trip.has_sample and @sent_chunks.size == @chunk_count
  expect @ledger.unreplaced.size <= @traced_stride.size

  quiet = max(@sender.round_trip.smoothed * 2, 10ms)
  expect now - @ledger.last_sent_at >= quiet and @ledger.progress.all(time => now - time >= quiet)

  expect not @has_acked(chunk)
  for higher in chunk + 1..@chunk_count { expect @has_acked(higher) }
  expect @chunks.find_last_where(carried => carried == chunk) == replaces
  expect @ledger.unacked.get(replaces) == now - waited

  @has_news = false
  @probes.add(@chunks.size)
  @resent_chunks.add(chunk)
}

// Takes the leading events about packets that were given up on and not resent.
fn Flow.audit_skips(edit self, edit events: Trace, now: Duration) {
  while events.first() is some(:no_resend(number, chunk, reason, loss)) {
    expect @chunks[number] == chunk and @has_acked(chunk) == (reason is :chunk_arrived)
    if reason is :already_resent {
      expect @probes.has(number) and @chunks[number + 1..].has(chunk)
    }

    @ledger.replace(number, loss, now)
    @events.push(events.remove(0))
  }
}

fn Flow.has_acked(self, chunk: Int) -> Bool {
  for number, carried in @chunks {
    if carried == chunk and not @ledger.unacked.has(number) { return true }
  }

  false
}

fn Flow.audit(edit self, events: [Event]) {
  for event in events {
    @events.push(event)
    :window(from, to, reason) = event else continue
    expect from == @traced_stride
    @traced_stride = to
    match reason {
      :slow_start(_) | :window_delivered => expect to.size > from.size
      :loss(packet, cause) => {
        if cause is :timeout { @has_news = false }
        expect packet >= @last_flight_end
        @last_flight_end = @chunks.size
        @flight_ends[packet] = @chunks.size
        @delay_rules.run.clear()
      }
      :delay(packet, _, _) => {
        expect packet >= @last_flight_end
        @last_flight_end = @chunks.size
        @flight_ends.clear()
      }
      :undo(packet) => {
        end = @flight_ends.swap_remove(packet) else panic("there's no such slowdown to undo")
        for number in packet..end { expect not @dropped.has(number) }
      }
    }
  }

  expect @traced_stride == @sender.window.stride()
}

pub fn Flow.resends(self) -> Int { @chunks.size - @sent_chunks.size }

pub fn Flow.slowdowns(self) -> Int { @events.count(event => event is :window(_, _, :loss(_, _))) }

pub fn Flow.delay_slowdowns(self) -> Int {
  @events.count(event => event is :window(_, _, :delay(_, _, _)))
}

pub fn Flow.undos(self) -> Int { @events.count(event => event is :window(_, _, :undo(_))) }
