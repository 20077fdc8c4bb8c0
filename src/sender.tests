// A sender with a clock and a trace.
type Bench { sender: Sender, now: Duration = 0s, events: Trace = [] }

fn Bench.new(chunk_count: Size = 1000, max_delay: Duration? = none) -> Bench {
  Bench { sender: Sender.new(chunk_count, Receipts.new(), max_delay) }
}

// Sends all that may be sent, and returns the chunks.
fn Bench.send(edit self) -> List<Int> {
  var chunks = List<Int>()
  while @sender.next_packet(@now, edit @events) is some(packet) { chunks.push(packet.chunk) }
  chunks
}

// Sends until the window is full, waiting for the pace as needed.
fn Bench.fill_window(edit self) {
  while @sender.send_time() is some(turn) {
    @now = max(@now, turn)
    _ = @send()
  }
}

// Returns a range with the right receipt, even for packets that haven't been sent.
fn Bench.range(self, first: Size, last: Size) -> AckRange {
  var receipt = u64(0)
  for number in first..=last { receipt ^= @sender.receipts.for_packet(number) }
  AckRange { first, last, receipt }
}

fn Bench.try_ack(edit self, ranges: [AckRange]) { @sender.acknowledge(ranges, @now, edit @events) }

fn Bench.ack(edit self, at: Duration, first: Size, last: Size) {
  @now = at
  @try_ack([@range(first, last)])
  @wait_until(at)
}

fn Bench.wait_until(edit self, time: Duration) {
  @now = time
  @sender.detect_losses(time, edit @events)
}

// Returns the lines of the trace that begin with this word.
fn Bench.lines(self, word: Str) -> List<Text> {
  @events.map(event => "{trace.describe(event)}").filter(line => line.starts_with(word))
}

// Returns the time that the pace leaves between packets, once any burst is used up.
fn Bench.gap(self) -> Duration {
  stride = @sender.window.stride()
  var pacer = copy @sender.pacer
  pacer.use_turn(stride, @now + 1m)
  turn = pacer.next_turn(stride)
  pacer.use_turn(stride, turn)
  pacer.next_turn(stride) - turn
}

// Returns a bench whose first ten packets went out at time 0.
fn started(chunk_count: Size = 1000) -> Bench {
  var bench = Bench.new(chunk_count)
  _ = bench.send()
  bench
}

test "a full window waits for an acknowledgment, which measures the round trip" {
  var bench = Bench.new()
  expect bench.send() == [0, 1, 2, 3, 4, 5, 6, 7, 8, 9]
  expect bench.send().is_empty()

  bench.ack(40ms, 0, 1)
  expect bench.send() == [10, 11, 12, 13]
  expect bench.sender.round_trip.smoothed == 40ms
}

test "a window that opens all at once is spread over the round trip" {
  var bench = started()
  bench.ack(40ms, 0, 9)
  expect bench.send().size == 10 and bench.sender.wake_time() == 41ms
  bench.fill_window()
  expect bench.sender.in_flight.size() == 20 and bench.now == 50ms
  expect bench.lines("pace") == ["pace round_trip=333ms->40ms why=measured"]
}

test "the trace says so when the end of slow start lowers the pace" {
  var bench = started()
  bench.ack(40ms, 1, 9)
  bench.wait_until(50ms)
  bench.fill_window()
  bench.wait_until(1s)

  // A loss took the window to 9, where slow start will end, and a timeout then took it to 2.
  for size in [4, 8] {
    bench.fill_window()
    bench.ack(bench.now + 40ms, 19, bench.sender.next_number - 1)
    expect bench.sender.window.size == size
  }

  gap_before = bench.gap()
  bench.fill_window()
  bench.ack(bench.now + 40ms, 19, bench.sender.next_number - 1)
  expect gap_before == 2500us and bench.gap() == 32ms / 9
  expect bench.lines("speedup").last()
    == "speedup window=8->9 why=slow_start delivered=8 pace=200%->125%"
}

test "a download is finished when every chunk is acknowledged" {
  var bench = started(chunk_count: 3)
  bench.ack(40ms, 1, 2)
  expect not bench.sender.is_finished()
  bench.ack(41ms, 0, 0)
  expect bench.sender.is_finished()
}

test "an acknowledgment that's repeated or split gains nothing" {
  var bench = started()
  for last in 0..10 {
    for _ in 0..3 { bench.ack(40ms, 0, last) }
  }

  expect bench.sender.window.size == 20
}

test "a window that's mostly idle doesn't grow" {
  var bench = started(chunk_count: 4)
  bench.ack(40ms, 0, 3)
  expect bench.sender.window.size == 10
}

test "an acknowledgment with a false range is ignored, true ranges and all" {
  var bench = started()
  honest = bench.range(0, 3)
  expect bench.try_ack([honest, bench.range(9, 10)]) fails :never_sent
  expect bench.try_ack([honest, AckRange { ..bench.range(5, 9), first: 4 }]) fails :wrong_receipt
  expect bench.send().is_empty() and bench.events.is_empty()
  expect not bench.sender.round_trip.has_sample
}

test "a packet that's overtaken gets a quarter of a round trip more, and is then resent" {
  var bench = started(chunk_count: 10)
  bench.ack(40ms, 1, 9)
  expect bench.sender.wake_time() == 50ms
  bench.wait_until(49ms)
  expect bench.send().is_empty()

  bench.wait_until(50ms)
  expect bench.send() == [0]
  expect bench.lines("resend") == ["resend chunk=0 packet=10 replaces=0 why=overtaken waited=50ms"]
}

test "losses from one flight cause one slowdown, even if they're found at different times" {
  var bench = started(chunk_count: 10)
  bench.ack(40ms, 2, 3)
  bench.wait_until(50ms)
  bench.ack(60ms, 6, 7)
  bench.wait_until(10s)
  expect bench.lines("slowdown") == ["slowdown window=12->6 why=overtaken packet=0 pace=200%->125%"]
  expect bench.send() == [0, 1, 4, 5, 8, 9]
}

test "after a slowdown, nothing is sent until the flight has shrunk below the window" {
  var bench = started()
  bench.ack(40ms, 1, 2)
  _ = bench.send()
  bench.wait_until(50ms)
  expect bench.sender.window.size == 6 and bench.sender.in_flight.size() == 11
  bench.ack(51ms, 1, 7)
  expect bench.send().is_empty()

  bench.ack(52ms, 1, 9)
  expect bench.send() == [0, 14]
}

test "silence shrinks the window to two, and each wait is twice the last" {
  var bench = started()
  for time in [999ms, 2997ms, 6993ms] {
    expect bench.sender.wake_time() == time
    bench.wait_until(time)
    expect bench.send().size == 2
  }

  expect bench.lines("slowdown")[0] == "slowdown window=10->2 why=timeout packet=0"
  expect not bench.sender.is_abandoned(59s) and bench.sender.is_abandoned(1m)
}

test "neither copy of a resent chunk measures the round trip, but new data does" {
  var bench = started(chunk_count: 3)
  bench.ack(40ms, 0, 1)
  bench.wait_until(1s)
  expect bench.send() == [2]
  before = bench.sender.round_trip
  expect before.latest == 40ms

  copy_number = each(2, 3)
  bench.ack(1100ms, copy_number, copy_number)
  expect bench.sender.round_trip == before
}

test "resends that leave most of the window idle double the pace, and measure nothing" {
  var bench = started()
  for _ in 0..5 { bench.round(800ms) }
  bench.fill_window()
  bench.wait_until(bench.now + 10s)
  before = bench.sender.round_trip
  first_resend = bench.sender.next_number
  bench.events.clear()

  // The round trip is now 20 ms, and all that's lost is resent within a second.
  for _ in 0..50 {
    _ = bench.send()
    bench.ack(bench.now + 20ms, first_resend, bench.sender.next_number - 1)
    if bench.sender.to_resend.size() == 0 { break }
    expect bench.sender.round_trip == before
  }

  expect bench.lines("resend").size == 320
  expect bench.lines("pace").first_items(2) == [
    "pace round_trip=800ms->400ms why=window_idle",
    "pace round_trip=400ms->200ms why=window_idle",
  ]
}

test "a late packet teaches the sender to wait for the next one" {
  var bench = started()
  bench.ack(40ms, 1, 9)
  bench.wait_until(50ms)
  bench.ack(64ms, 0, 9)
  expect bench.lines("late") == ["late packet=0 took=64ms"]
  expect bench.lines("reordering")
    == ["reordering learned=0s->30ms why=arrived_late packet=0 by=24ms"]

  // It arrived before its turn to be resent, so it isn't.
  expect bench.send()[0] == 10
  bench.ack(104ms, 11, 12)
  expect bench.sender.loss_time() == 134ms
}

test "what was learned on a long round trip doesn't hide a loss once the trip is short" {
  var bench = started(chunk_count: 100_000)
  bench.ack(900ms, 1, 9)
  bench.ack(3900ms, 0, 9)
  expect bench.sender.reordering.learned == 3600ms

  for _ in 0..100 {
    _ = bench.send()
    bench.ack(bench.now + 40ms, 0, bench.sender.next_number - 1)
  }

  // Either the next packet is overtaken, or nothing more is acknowledged.
  sent_at = bench.now
  lost = bench.sender.next_number
  _ = bench.send()
  is_overtaken = each(true, false)
  if is_overtaken {
    bench.ack(sent_at + 40ms, lost + 1, bench.sender.next_number - 1)
  }

  // It gets four round trips more than one round trip, or than a timeout.
  due = sent_at + (if is_overtaken { 200ms } else { 400ms })
  bench.wait_until(due - 1ms)
  expect bench.lines("slowdown").is_empty()
  bench.wait_until(due + 1ms)
  expect bench.lines("slowdown").size == 1
}

test "a resend's lateness isn't measured either" {
  var bench = started(chunk_count: 2)
  bench.wait_until(1s)
  expect bench.send() == [0, 1]
  bench.ack(1040ms, 3, 3)
  bench.ack(1400ms, 2, 2)
  expect bench.sender.is_finished() and bench.sender.reordering.learned == 0s
}

// Packets 0 and 1 are taken for lost and resent, and the window falls from 18 to 9.
fn after_two_losses() -> Bench {
  var bench = started(chunk_count: 10)
  bench.ack(40ms, 2, 9)
  bench.wait_until(50ms)
  expect bench.send() == [0, 1] and bench.sender.window.size == 9
  bench
}

test "a slowdown is undone once all of its packets turn out to be late" {
  var bench = after_two_losses()
  bench.ack(55ms, 0, 0)
  expect bench.sender.window.size == 9
  bench.ack(56ms, 1, 1)
  expect bench.lines("undo") == ["undo window=9->18 why=all_arrived packet=0 pace=125%->200%"]
  expect bench.sender.window.is_in_slow_start()
}

test "a chunk isn't sent again once any copy of it has been acknowledged" {
  var bench = after_two_losses()

  // The resends are lost, and chunk 0's first copy turns up before or after they time out.
  if each(true, false) { bench.wait_until(1s) }
  bench.ack(bench.now + 5ms, 0, 0)
  bench.wait_until(2s)
  expect bench.send() == [1]
  expect bench.lines("no_resend") is [line]
    and line.starts_with("no_resend chunk=0 packet=10 why=chunk_arrived loss=timeout waited=")
}

test "a download is finished when the late copies arrive, without waiting for the resends" {
  var bench = after_two_losses()
  bench.ack(55ms, 0, 1)
  expect bench.sender.is_finished()
}

test "a slowdown stands if one of its packets was really lost, though its resend arrives" {
  var bench = after_two_losses()
  arrived = each(0, 1)
  bench.ack(55ms, arrived, arrived)
  bench.ack(90ms, 2, 11)
  expect bench.sender.is_finished() and bench.sender.window.size == 9
}

test "a slowdown isn't undone while part of its flight is still out" {
  var bench = started(chunk_count: 10)
  bench.ack(40ms, 1, 8)
  bench.wait_until(50ms)
  bench.ack(55ms, 0, 8)
  expect bench.sender.window.size == 9
  bench.ack(56ms, 0, 9)
  expect bench.sender.window.size == 18
}

test "timeouts in a row are all undone if the path had only stalled" {
  var bench = started()
  for time in [1s, 3s] {
    bench.wait_until(time)
    _ = bench.send()
  }

  bench.ack(3500ms, 0, 13)
  expect bench.lines("undo").size == 2 and bench.sender.window.size == 10
  expect bench.sender.window.is_in_slow_start()
}

test "a loss that's too old to remember doesn't pass for a late packet" {
  var bench = Bench.new(chunk_count: 100_000)
  while bench.sender.window.size < window.max_size {
    bench.fill_window()
    bench.ack(bench.now + 40ms, 0, bench.sender.next_number - 1)
  }

  // The largest flight times out, and so do two resends, which push its first two out of memory.
  bench.fill_window()
  bench.wait_until(bench.now + 1s)
  first = bench.sender.next_number - window.max_size
  resends = bench.sender.next_number
  bench.fill_window()
  bench.wait_until(bench.now + 1s)
  while bench.sender.to_resend.size() > 0 {
    bench.fill_window()
    bench.ack(bench.now + 40ms, resends + 2, bench.sender.next_number - 1)
  }

  expect bench.sender.replaced.oldest()?.number == first + 2
  bench.ack(bench.now, first + 2, bench.sender.next_number - 1)

  // Only the second timeout is undone.
  expect bench.lines("undo") is [line] and line.ends_with(" packet={resends}")
}

// The limit is 50 ms and the base is 100 ms. Packets 1 to 9 went out at time 0, and 10 and 11 at
// 100 ms.
fn limited(chunk_count: Size = 40) -> Bench {
  var bench = Bench.new(chunk_count, max_delay: 50ms)
  _ = bench.send()
  bench.ack(100ms, 0, 0)
  expect bench.sender.window.size == 11 and bench.send() == [10, 11]
  bench.events.clear()
  bench
}

test "a measurement earns no growth if it's more than the base plus the limit" {
  var bench = limited()
  bench.ack(150ms, 1, 1)
  expect bench.sender.window.size == 12
  bench.ack(150ms + 1us, 2, 9)
  expect bench.sender.window.size == 12
}

test "the base falls to any lower measurement" {
  var bench = limited()
  bench.ack(110ms, 1, 10)
  expect bench.sender.delay.base == 10ms and bench.sender.window.size == 21
  bench.ack(161ms, 11, 11)
  expect bench.sender.delay.base == 10ms and bench.sender.window.size == 21
}

test "a high measurement earns nothing toward later growth either" {
  var bench = limited()
  bench.ack(200ms, 2, 11)
  expect bench.sender.window.size == 10 and not bench.sender.window.is_in_slow_start()

  // It takes ten deliveries to grow, and the first nine are high.
  expect bench.send().size == 10
  bench.ack(400ms, 12, 20)
  expect bench.send().size == 9
  bench.ack(500ms, 21, 29)
  expect bench.sender.window.size == 10
  bench.ack(500ms, 30, 30)
  expect bench.sender.window.size == 11
}

fn Bench.ack_singly(edit self, at: Duration, first: Size, last: Size) {
  for number in first..=last { @ack(at, number, number) }
}

// Acknowledges each packet from `first` on as soon as it's sent, until the file has arrived.
fn Bench.finish(edit self, first: Size) {
  while not @sender.is_finished() {
    if @send().is_empty() and @sender.acked_end == @sender.next_number {
      @wait_until(@sender.wake_time())
    }

    @ack(@now, first, @sender.next_number - 1)
  }
}

test "four high measurements in a row cause a slowdown, which stands though everything arrives" {
  var bench = limited()
  bench.ack_singly(200ms, 1, 3)
  expect bench.lines("slowdown").is_empty()
  bench.ack(200ms, 4, 4)
  expect bench.lines("speedup").is_empty()
  expect bench.lines("slowdown")
    == ["slowdown window=11->5 why=delay packet=4 took=200ms base=100ms pace=200%->125%"]

  bench.finish(5)
  expect bench.lines("slowdown").size == 1
  expect bench.lines("resend").is_empty() and bench.lines("undo").is_empty()
}

test "a packet that's lost from a flight that slowed for delay is resent, with no second slowdown" {
  var bench = limited()
  bench.ack_singly(200ms, 1, 4)
  bench.finish(6)
  expect bench.lines("resend") is [resend] and resend.starts_with("resend chunk=5 ")
  expect bench.lines("slowdown") is [slowdown] and slowdown.contains("why=delay")
}

test "nor do more high measurements or a timeout slow that flight again" {
  var bench = limited()
  bench.ack_singly(200ms, 1, 9)
  bench.wait_until(5s)
  expect bench.lines("slowdown").size == 1 and bench.send() == [10, 11, 12, 13, 14]
}

test "a flight that slowed for loss doesn't slow for delay" {
  var bench = limited()
  bench.ack_singly(200ms, 2, 4)
  bench.wait_until(300ms)
  bench.ack_singly(300ms, 5, 11)
  expect bench.lines("slowdown") == ["slowdown window=11->5 why=overtaken packet=1 pace=200%->125%"]
}

test "only a true, new acknowledgment is measured, and only by its newest packet" {
  var bench = limited()
  bench.ack_singly(200ms, 1, 3)
  bench.ack(200ms, 3, 3)
  expect bench.try_ack([AckRange { ..bench.range(3, 4), first: 4 }]) fails :wrong_receipt
  bench.ack(200ms, 4, 11)
  expect bench.lines("slowdown").is_empty()
  expect bench.lines("speedup") == ["speedup window=11->19 why=slow_start delivered=8"]
}

test "a measurement that isn't high starts the count again" {
  var bench = limited()
  bench.ack_singly(200ms, 1, 3)
  bench.ack(200ms, 4, 10)
  _ = bench.send()
  bench.ack_singly(400ms, 11, 13)
  expect bench.lines("slowdown").is_empty()
  bench.ack(400ms, 14, 14)
  expect bench.lines("slowdown").size == 1
}

// Packet 1 is taken for lost, and the window falls from 21 to 10. Packet 12 is its resend, and 13
// to 15 then give three high measurements.
fn limited_after_loss() -> Bench {
  var bench = limited()
  bench.ack(200ms, 2, 11)
  expect bench.send().size == 10
  bench.ack_singly(400ms, 12, 15)
  expect bench.sender.window.size == 10
  bench.events.clear()
  bench
}

test "a slowdown for delay makes those before it stand, but a later one can be undone" {
  var bench = limited_after_loss()
  bench.ack(400ms, 16, 16)
  bench.ack(400ms, 0, 21)
  expect bench.sender.window.size == 5 and bench.lines("undo").is_empty()

  bench.fill_window()
  bench.wait_until(5s)
  bench.ack(5s, 0, 26)
  expect bench.lines("undo") == ["undo window=2->5 why=all_arrived packet=22 pace=200%->125%"]
}

test "if the fourth high acknowledgment also calls for an undo, the undo comes first" {
  var bench = limited_after_loss()
  bench.try_ack([bench.range(16, 16), bench.range(1, 1)])
  expect bench.lines("").last_items(2) == [
    "undo window=10->21 why=all_arrived packet=1 pace=125%->200%",
    "slowdown window=21->10 why=delay packet=16 took=200ms base=100ms pace=200%->125%",
  ]
}

// Fills the window, and acknowledges all of it after this long.
fn Bench.round(edit self, took: Duration) {
  @fill_window()
  @ack(@now + took, 0, @sender.next_number - 1)
}

test "at the smallest window, the least of the four becomes the base, and the count starts again" {
  var bench = limited(chunk_count: 1000)
  for _ in 0..8 { bench.round(200ms) }
  expect bench.sender.window.size == 2 and bench.lines("slowdown").size == 2

  for took in [300ms, 200ms, 400ms, 500ms, 600ms, 600ms, 600ms] { bench.round(took) }
  expect bench.lines("rebase") == ["rebase base=100ms->200ms why=smallest_window"]
  bench.round(550ms)
  expect bench.lines("rebase").last() == "rebase base=200ms->550ms why=smallest_window"
  expect bench.lines("slowdown").size == 2 and bench.lines("speedup").is_empty()

  bench.round(600ms)
  expect bench.sender.window.size == 3
}

// Wakes whenever the sender asks to, as a download does. Returns each packet's time and chunk.
fn Bench.run_until(edit self, end: Duration) -> List<(Duration, Int)> {
  var sent = List<(Duration, Int)>()
  loop {
    for chunk in @send() { sent.push((@now, chunk)) }
    if @now >= end { return sent }
    expect @sender.wake_time() > @now
    @wait_until(min(@sender.wake_time(), end))
  }
}

// Five chunks went out at time 0, and those up to `last` were acknowledged at 50 ms.
fn five_acked_to(last: Size) -> Bench {
  var bench = started(chunk_count: 5)
  bench.ack(50ms, 0, last)
  bench
}

test "after two round trips of quiet, a probe repeats the last chunk and leaves the window alone" {
  var bench = five_acked_to(3)
  expect bench.sender.window.size == 14
  expect bench.run_until(200ms) == [(150ms, 4)] and bench.sender.window.size == 14
  expect bench.lines("resend") == ["resend chunk=4 packet=5 replaces=4 why=probe waited=150ms"]

  bench.ack(200ms, 5, 5)
  expect bench.sender.is_finished() and bench.run_until(1s).is_empty()
  expect not bench.lines("").any(line => line.contains("timeout"))
}

test "a probe that's acknowledged overtakes the packets before it" {
  var bench = five_acked_to(1)
  expect bench.run_until(200ms) == [(150ms, 4)]
  bench.ack(200ms, 5, 5)
  expect bench.run_until(250ms) == [(200ms, 2), (200ms, 3)]
  bench.ack(250ms, 6, 7)
  expect bench.sender.is_finished() and bench.sender.next_number == 8
  expect bench.lines("slowdown") == ["slowdown window=12->6 why=overtaken packet=2 pace=200%->125%"]
  expect bench.lines("resend")[1..] == [
    "resend chunk=2 packet=6 replaces=2 why=overtaken waited=200ms",
    "resend chunk=3 packet=7 replaces=3 why=overtaken waited=200ms",
  ]
}

test "only news breaks the quiet" {
  var bench = five_acked_to(2)
  expect bench.run_until(130ms).is_empty()
  bench.ack(130ms, 3, 3)
  expect bench.sender.round_trip.smoothed == 60ms and bench.run_until(200ms).is_empty()
  bench.ack(200ms, 3, 3)
  expect bench.try_ack([bench.range(4, 5)]) fails :never_sent
  expect bench.run_until(300ms) == [(250ms, 4)]
}

test "a probe waits for at least 10 ms of quiet" {
  var bench = started(chunk_count: 5)
  bench.ack(1ms, 0, 3)
  expect bench.run_until(100ms) == [(11ms, 4)]
}

test "there's no probe before the first measurement, even once a resend is acknowledged" {
  var bench = started(chunk_count: 5)
  expect bench.run_until(1s) == [(999ms, 0), (999ms, 1)]
  bench.ack(1s, 0, 3)
  bench.ack(1s, 5, 6)
  expect bench.run_until(2900ms) == [(1s, 4)]
  expect bench.lines("resend").all(line => line.contains("why=timeout"))
}

test "a resend breaks the quiet, and the probe is of the highest chunk and not the latest" {
  var bench = started(chunk_count: 5)
  bench.ack(40ms, 1, 3)
  expect bench.run_until(200ms) == [(50ms, 0), (130ms, 4)]
}

test "news allows another probe, which replaces the first" {
  var bench = five_acked_to(2)
  expect bench.run_until(160ms) == [(150ms, 4)]
  bench.ack(160ms, 0, 2)
  expect bench.run_until(290ms).is_empty()
  bench.ack(290ms, 3, 3)
  expect bench.run_until(500ms) == [(450ms, 4)]
  expect bench.lines("resend").last() == "resend chunk=4 packet=6 replaces=5 why=probe waited=300ms"
}

test "a probe passes over a packet in flight whose chunk has arrived in another" {
  var bench = after_two_losses()
  bench.ack(55ms, 1, 1)
  expect bench.run_until(200ms) == [(135ms, 0)]
  expect bench.lines("resend").last()
    == "resend chunk=0 packet=12 replaces=10 why=probe waited=85ms"
}

test "a timeout wins if a probe is due too, and none follows it" {
  var bench = five_acked_to(3)
  bench.wait_until(300ms)
  expect bench.run_until(799ms) == [(300ms, 4)]
  expect bench.lines("resend") == ["resend chunk=4 packet=5 replaces=4 why=timeout waited=300ms"]
}

test "a probe doesn't go beyond the window" {
  var bench = started(chunk_count: 12)
  bench.ack(50ms, 0, 0)
  expect bench.send() == [10, 11] and bench.sender.in_flight.size() == bench.sender.window.size
  expect bench.run_until(299ms).is_empty()
}

test "neither a probe nor the packet that it repeats measures the round trip" {
  var bench = five_acked_to(3)
  before = bench.sender.round_trip
  expect bench.run_until(200ms) == [(150ms, 4)]
  copy_number = each(4, 5)
  bench.ack(200ms, copy_number, copy_number)
  expect bench.sender.is_finished() and bench.sender.round_trip == before
}

test "a silent caller gets one probe, and a timeout that takes both copies resends the chunk once" {
  var bench = five_acked_to(3)
  expect bench.run_until(799ms) == [(150ms, 4), (300ms, 4)]
  expect bench.lines("").last_items(3) == [
    "slowdown window=14->2 why=timeout packet=4",
    "resend chunk=4 packet=6 replaces=4 why=timeout waited=300ms",
    "no_resend chunk=4 packet=5 why=already_resent loss=timeout waited=150ms",
  ]

  expect bench.run_until(1m).first() == (800ms, 4)
  expect bench.lines("resend").count(line => line.contains("why=probe")) == 1
}

test "a chunk is also resent once if both copies are overtaken" {
  var bench = five_acked_to(1)
  expect bench.run_until(160ms) == [(150ms, 4)]
  bench.ack(160ms, 3, 3)
  expect bench.run_until(210ms) is [(_, 2)]
  bench.ack(210ms, 6, 6)
  expect bench.run_until(330ms) == [(210ms, 4)]
  expect bench.lines("no_resend") is [line]
    and line.starts_with("no_resend chunk=4 packet=5 why=already_resent loss=overtaken ")
}

test "a probe that's the oldest packet in flight doesn't bring the timeout forward" {
  var bench = started(chunk_count: 12)
  bench.ack(40ms, 1, 9)
  bench.ack(168ms, 0, 9)
  expect bench.sender.reordering.learned == 160ms and bench.send() == [10, 11]

  // Packet 10 is given up on after its probe. Its resend gets 240 ms, plus the faded reordering.
  bench.ack(208ms, 11, 11)
  expect bench.run_until(800ms) == [(288ms, 10), (368ms, 10), (748ms, 10)]
}

test "if probes keep a resend out of the window, the timeout counts from when it would have gone" {
  var bench = started(chunk_count: 12)
  bench.ack(40ms, 1, 1)
  bench.wait_until(50ms)
  bench.ack(50ms, 1, 7)
  expect bench.run_until(60ms) == [(50ms, 0), (50ms, 10), (50ms, 11)]
  for number in [8, 9] {
    bench.ack(bench.now, number, number)
    expect bench.run_until(bench.sender.wake_time()) is [(_, 11)]
  }

  // Packet 10 is overtaken, which leaves a window of 2, with two probes in it.
  bench.ack(300ms, 11, 12)
  expect bench.send().is_empty() and bench.sender.window.size == 2
  due = 300ms + bench.sender.round_trip.timeout(0)
  expect bench.run_until(due) == [(due, 0)] and bench.sender.timeouts == 1
}

data Lull {
  resend_times: List<Duration> = [],
  // A resend had to wait, because a probe that was sent in the lull had the window's last place.
  was_crowded: Bool = false,
}

fn Bench.run_to_timeout(edit self) -> Lull {
  timeouts = @sender.timeouts
  var lull = Lull {}, has_probed = false
  while @sender.timeouts == timeouts {
    before = (@sender.loss_time(), @sender.window.size)
    while @sender.next_packet(@now, edit @events) is not none {
      if @events.last() is some(:probe(_, _, _, _)) {
        expect (@sender.loss_time(), @sender.window.size) == before
        has_probed = true
      } else {
        lull.resend_times.push(@now)
      }
    }

    if has_probed
        and @sender.has_chunk_to_send()
        and @sender.in_flight.size() == @sender.window.size {
      lull.was_crowded = true
    }

    @wait_until(@sender.wake_time())
  }

  lull
}

type LoneAck { pause_ms: Int, pick: u8 } where 0 <= pause_ms <= 300

// After each acknowledgment, this compares a silence that may have a probe with one that may not.
fn try_silences(acks: [LoneAck]) {
  var bench = started(chunk_count: 10)
  for LoneAck { pause_ms, pick } in acks {
    _ = bench.run_until(bench.now + pause_ms * 1ms)
    number = Int(pick) % bench.sender.next_number
    bench.ack(bench.now, number, number)
    bench.events.clear()

    var probing = copy bench, plain = copy bench
    probes.forbid(edit plain.sender.probes)
    lull = probing.run_to_timeout()
    plain_lull = plain.run_to_timeout()
    expect probing.now == plain.now
    expect lull.was_crowded or lull.resend_times == plain_lull.resend_times

    _ = probing.run_until(bench.now + 30s)
    expect probing.events.count(event => event is :probe(_, _, _, _)) <= 1
  }
}

test "whenever a caller goes silent, it gets one probe at most, which doesn't move the timeout" (
  acks: [LoneAck; 8],
) {
  try_silences(acks)
}

// The generated test found these.
test "a probe that takes the window's last place from a resend doesn't move the timeout" {
  acks: [(Int, u8); 8] = each(
    [(0, 92), (1, 1), (5, 0), (0, 249), (0, 0), (0, 0), (1, 3), (7, 238)],
    [(0, 11), (8, 235), (3, 72), (0, 10), (0, 33), (0, 0), (1, 175), (0, 0)],
  )
  try_silences(acks.map(((pause_ms, pick)) => LoneAck { pause_ms, pick }))
}
