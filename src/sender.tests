// The bench that the tests of the sender's parts share, and the tests of when a download is
// finished.

// A sender with a clock and a trace.
type Bench { sender: Sender, now: Duration = 0s, events: Trace = [] }

fn Bench.new(chunk_count: Size = 1000, max_delay: Duration? = none) -> Bench {
  Bench { sender: Sender.new(chunk_count, Receipts.new(), max_delay) }
}

// Sends all that may be sent, and returns the chunks.
fn Bench.send(edit self) -> List<Int> {
  var chunks = List<Int>()
  while @sender.next_packet(@now, edit @events) is some(packet) { chunks.push(packet.chunk) }
  chunks
}

// Sends until the window is full, waiting for the pace as needed.
fn Bench.fill_window(edit self) {
  while @sender.send_time() is some(turn) {
    @now = max(@now, turn)
    _ = @send()
  }
}

fn Bench.wait_until(edit self, time: Duration) {
  @now = time
  @sender.detect_losses(time, edit @events)
}

// Wakes whenever the sender asks to, as a download does. Returns each packet's time and chunk.
fn Bench.run_until(edit self, end: Duration) -> List<(Duration, Int)> {
  var sent = List<(Duration, Int)>()
  loop {
    for chunk in @send() { sent.push((@now, chunk)) }
    if @now >= end { return sent }
    expect @sender.wake_time() > @now
    @wait_until(min(@sender.wake_time(), end))
  }
}

// Returns a range with the right receipt, even for packets that haven't been sent.
fn Bench.range(self, first: Size, last: Size) -> AckRange {
  var receipt = u64(0)
  for number in first..=last { receipt ^= @sender.receipts.for_packet(number) }
  AckRange { first, last, receipt }
}

fn Bench.try_ack(edit self, ranges: [AckRange]) { @sender.acknowledge(ranges, @now, edit @events) }

fn Bench.ack(edit self, at: Duration, first: Size, last: Size) {
  @now = at
  @try_ack([@range(first, last)])
  @wait_until(at)
}

fn Bench.ack_singly(edit self, at: Duration, first: Size, last: Size) {
  for number in first..=last { @ack(at, number, number) }
}

// Fills the window, and acknowledges all of it after this long.
fn Bench.round(edit self, took: Duration) {
  @fill_window()
  @ack(@now + took, 0, @sender.next_number - 1)
}

// Acknowledges each packet from `first` on as soon as it's sent, until the file has arrived.
fn Bench.finish(edit self, first: Size) {
  while not @sender.is_finished() {
    if @send().is_empty() and @sender.acked_end == @sender.next_number {
      @wait_until(@sender.wake_time())
    }

    @ack(@now, first, @sender.next_number - 1)
  }
}

// Returns the lines of the trace that begin with this word.
fn Bench.lines(self, word: Str) -> List<Text> {
  @events.map(event => "{trace.describe(event)}").filter(line => line.starts_with(word))
}

// Returns the time that the pace leaves between packets, once any burst is used up.
fn Bench.gap(self) -> Duration {
  stride = @sender.window.stride()
  var pacer = copy @sender.pacer
  pacer.use_turn(stride, @now + 1m)
  turn = pacer.next_turn(stride)
  pacer.use_turn(stride, turn)
  pacer.next_turn(stride) - turn
}

// Returns a bench whose first ten packets went out at time 0.
fn started(chunk_count: Size = 1000) -> Bench {
  var bench = Bench.new(chunk_count)
  _ = bench.send()
  bench
}

// Packets 0 and 1 are taken for lost and resent, and the window falls from 18 to 9.
fn after_two_losses() -> Bench {
  var bench = started(chunk_count: 10)
  bench.ack(40ms, 2, 9)
  bench.wait_until(50ms)
  expect bench.send() == [0, 1] and bench.sender.window.size == 9
  bench
}

test "a download is finished when every chunk is acknowledged" {
  var bench = started(chunk_count: 3)
  bench.ack(40ms, 1, 2)
  expect not bench.sender.is_finished()
  bench.ack(41ms, 0, 0)
  expect bench.sender.is_finished()
}

test "a download is finished when the late copies arrive, without waiting for the resends" {
  var bench = after_two_losses()
  bench.ack(55ms, 0, 1)
  expect bench.sender.is_finished()
}
