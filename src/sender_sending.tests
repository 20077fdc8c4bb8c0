// The window and the pace

test "a full window waits for an acknowledgment, which measures the round trip" {
  var bench = Bench.new()
  expect bench.send() == [0, 1, 2, 3, 4, 5, 6, 7, 8, 9]
  expect bench.send().is_empty()

  bench.ack(40ms, 0, 1)
  expect bench.send() == [10, 11, 12, 13]
  expect bench.sender.round_trip.smoothed == 40ms
}

test "a window that opens all at once is spread over the round trip" {
  var bench = started()
  bench.ack(40ms, 0, 9)
  expect bench.send().size == 10 and bench.sender.wake_time() == 41ms
  bench.fill_window()
  expect bench.sender.in_flight.size() == 20 and bench.now == 50ms
  expect bench.lines("pace") == ["pace round_trip=333ms->40ms why=measured"]
}

test "after a slowdown, nothing is sent until the flight has shrunk below the window" {
  var bench = started()
  bench.ack(40ms, 1, 2)
  _ = bench.send()
  bench.wait_until(50ms)
  expect bench.sender.window.size == 6 and bench.sender.in_flight.size() == 11
  bench.ack(51ms, 1, 7)
  expect bench.send().is_empty()

  bench.ack(52ms, 1, 9)
  expect bench.send() == [0, 14]
}

test "a chunk isn't sent again once any copy of it has been acknowledged" {
  var bench = after_two_losses()

  // The resends are lost, and chunk 0's first copy turns up before or after they time out.
  if each(true, false) { bench.wait_until(1s) }
  bench.ack(bench.now + 5ms, 0, 0)
  bench.wait_until(2s)
  expect bench.send() == [1]
  expect bench.lines("no_resend") is [line]
    and line.starts_with("no_resend chunk=0 packet=10 why=chunk_arrived loss=timeout waited=")
}

// Probes

// Five chunks went out at time 0, and those up to `last` were acknowledged at 50 ms.
fn five_acked_to(last: Size) -> Bench {
  var bench = started(chunk_count: 5)
  bench.ack(50ms, 0, last)
  bench
}

test "after two round trips of quiet, a probe repeats the last chunk and leaves the window alone" {
  var bench = five_acked_to(3)
  expect bench.sender.window.size == 14
  expect bench.run_until(200ms) == [(150ms, 4)] and bench.sender.window.size == 14
  expect bench.lines("resend") == ["resend chunk=4 packet=5 replaces=4 why=probe waited=150ms"]

  bench.ack(200ms, 5, 5)
  expect bench.sender.is_finished() and bench.run_until(1s).is_empty()
  expect not bench.lines("").any(line => line.contains("timeout"))
}

test "a probe that's acknowledged overtakes the packets before it" {
  var bench = five_acked_to(1)
  expect bench.run_until(200ms) == [(150ms, 4)]
  bench.ack(200ms, 5, 5)
  expect bench.run_until(250ms) == [(200ms, 2), (200ms, 3)]
  bench.ack(250ms, 6, 7)
  expect bench.sender.is_finished() and bench.sender.next_number == 8
  expect bench.lines("slowdown") == ["slowdown window=12->6 why=overtaken packet=2 pace=200%->125%"]
  expect bench.lines("resend")[1..] == [
    "resend chunk=2 packet=6 replaces=2 why=overtaken waited=200ms",
    "resend chunk=3 packet=7 replaces=3 why=overtaken waited=200ms",
  ]
}

test "only news breaks the quiet" {
  var bench = five_acked_to(2)
  expect bench.run_until(130ms).is_empty()
  bench.ack(130ms, 3, 3)
  expect bench.sender.round_trip.smoothed == 60ms and bench.run_until(200ms).is_empty()
  bench.ack(200ms, 3, 3)
  expect bench.try_ack([bench.range(4, 5)]) fails :never_sent
  expect bench.run_until(300ms) == [(250ms, 4)]
}

test "a probe waits for at least 10 ms of quiet" {
  var bench = started(chunk_count: 5)
  bench.ack(1ms, 0, 3)
  expect bench.run_until(100ms) == [(11ms, 4)]
}

test "there's no probe before the first measurement, even once a resend is acknowledged" {
  var bench = started(chunk_count: 5)
  expect bench.run_until(1s) == [(999ms, 0), (999ms, 1)]
  bench.ack(1s, 0, 3)
  bench.ack(1s, 5, 6)
  expect bench.run_until(2900ms) == [(1s, 4)]
  expect bench.lines("resend").all(line => line.contains("why=timeout"))
}

test "a resend breaks the quiet, and the probe is of the highest chunk and not the latest" {
  var bench = started(chunk_count: 5)
  bench.ack(40ms, 1, 3)
  expect bench.run_until(200ms) == [(50ms, 0), (130ms, 4)]
}

test "news allows another probe, which replaces the first" {
  var bench = five_acked_to(2)
  expect bench.run_until(160ms) == [(150ms, 4)]
  bench.ack(160ms, 0, 2)
  expect bench.run_until(290ms).is_empty()
  bench.ack(290ms, 3, 3)
  expect bench.run_until(500ms) == [(450ms, 4)]
  expect bench.lines("resend").last() == "resend chunk=4 packet=6 replaces=5 why=probe waited=300ms"
}

test "a probe passes over a packet in flight whose chunk has arrived in another" {
  var bench = after_two_losses()
  bench.ack(55ms, 1, 1)
  expect bench.run_until(200ms) == [(135ms, 0)]
  expect bench.lines("resend").last()
    == "resend chunk=0 packet=12 replaces=10 why=probe waited=85ms"
}

test "a timeout wins if a probe is due too, and none follows it" {
  var bench = five_acked_to(3)
  bench.wait_until(300ms)
  expect bench.run_until(799ms) == [(300ms, 4)]
  expect bench.lines("resend") == ["resend chunk=4 packet=5 replaces=4 why=timeout waited=300ms"]
}

test "a probe doesn't go beyond the window" {
  var bench = started(chunk_count: 12)
  bench.ack(50ms, 0, 0)
  expect bench.send() == [10, 11] and bench.sender.in_flight.size() == bench.sender.window.size
  expect bench.run_until(299ms).is_empty()
}

test "neither a probe nor the packet that it repeats measures the round trip" {
  var bench = five_acked_to(3)
  before = bench.sender.round_trip
  expect bench.run_until(200ms) == [(150ms, 4)]
  copy_number = each(4, 5)
  bench.ack(200ms, copy_number, copy_number)
  expect bench.sender.is_finished() and bench.sender.round_trip == before
}

test "a silent caller gets one probe, and a timeout that takes both copies resends the chunk once" {
  var bench = five_acked_to(3)
  expect bench.run_until(799ms) == [(150ms, 4), (300ms, 4)]
  expect bench.lines("").last_items(3) == [
    "slowdown window=14->2 why=timeout packet=4",
    "resend chunk=4 packet=6 replaces=4 why=timeout waited=300ms",
    "no_resend chunk=4 packet=5 why=already_resent loss=timeout waited=150ms",
  ]

  expect bench.run_until(1m).first() == (800ms, 4)
  expect bench.lines("resend").count(line => line.contains("why=probe")) == 1
}

test "a chunk is also resent once if both copies are overtaken" {
  var bench = five_acked_to(1)
  expect bench.run_until(160ms) == [(150ms, 4)]
  bench.ack(160ms, 3, 3)
  expect bench.run_until(210ms) is [(_, 2)]
  bench.ack(210ms, 6, 6)
  expect bench.run_until(330ms) == [(210ms, 4)]
  expect bench.lines("no_resend") is [line]
    and line.starts_with("no_resend chunk=4 packet=5 why=already_resent loss=overtaken ")
}

test "a probe that's the oldest packet in flight doesn't bring the timeout forward" {
  var bench = started(chunk_count: 12)
  bench.ack(40ms, 1, 9)
  bench.ack(168ms, 0, 9)
  expect bench.sender.reordering.learned == 160ms and bench.send() == [10, 11]

  // Packet 10 is given up on after its probe. Its resend gets 240 ms, plus the faded reordering.
  bench.ack(208ms, 11, 11)
  expect bench.run_until(800ms) == [(288ms, 10), (368ms, 10), (748ms, 10)]
}

test "if probes keep a resend out of the window, the timeout counts from when it would have gone" {
  var bench = started(chunk_count: 12)
  bench.ack(40ms, 1, 1)
  bench.wait_until(50ms)
  bench.ack(50ms, 1, 7)
  expect bench.run_until(60ms) == [(50ms, 0), (50ms, 10), (50ms, 11)]
  for number in [8, 9] {
    bench.ack(bench.now, number, number)
    expect bench.run_until(bench.sender.wake_time()) is [(_, 11)]
  }

  // Packet 10 is overtaken, which leaves a window of 2, with two probes in it.
  bench.ack(300ms, 11, 12)
  expect bench.send().is_empty() and bench.sender.window.size == 2
  due = 300ms + bench.sender.round_trip.timeout(0)
  expect bench.run_until(due) == [(due, 0)] and bench.sender.timeouts == 1
}

// Silences, with and without a probe

data Lull {
  resend_times: List<Duration> = [],
  // A resend had to wait, because a probe that was sent in the lull had the window's last place.
  was_crowded: Bool = false,
}

fn Bench.run_to_timeout(edit self) -> Lull {
  timeouts = @sender.timeouts
  var lull = Lull {}, has_probed = false
  while @sender.timeouts == timeouts {
    before = (@sender.loss_time(), @sender.window.size)
    while @sender.next_packet(@now, edit @events) is not none {
      if @events.last() is some(:probe(_, _, _, _)) {
        expect (@sender.loss_time(), @sender.window.size) == before
        has_probed = true
      } else {
        lull.resend_times.push(@now)
      }
    }

    if has_probed
        and @sender.has_chunk_to_send()
        and @sender.in_flight.size() == @sender.window.size {
      lull.was_crowded = true
    }

    @wait_until(@sender.wake_time())
  }

  lull
}

type LoneAck { pause_ms: Int, pick: u8 } where 0 <= pause_ms <= 300

// After each acknowledgment, this compares a silence that may have a probe with one that may not.
fn try_silences(acks: [LoneAck]) {
  var bench = started(chunk_count: 10)
  for LoneAck { pause_ms, pick } in acks {
    _ = bench.run_until(bench.now + pause_ms * 1ms)
    number = Int(pick) % bench.sender.next_number
    bench.ack(bench.now, number, number)
    bench.events.clear()

    var probing = copy bench, plain = copy bench
    probes.forbid(edit plain.sender.probes)
    lull = probing.run_to_timeout()
    plain_lull = plain.run_to_timeout()
    expect probing.now == plain.now
    expect lull.was_crowded or lull.resend_times == plain_lull.resend_times

    _ = probing.run_until(bench.now + 30s)
    expect probing.events.count(event => event is :probe(_, _, _, _)) <= 1
  }
}

test "whenever a caller goes silent, it gets one probe at most, which doesn't move the timeout" (
  acks: [LoneAck; 8],
) {
  try_silences(acks)
}

// The generated test found these.
test "a probe that takes the window's last place from a resend doesn't move the timeout" {
  acks: [(Int, u8); 8] = each(
    [(0, 92), (1, 1), (5, 0), (0, 249), (0, 0), (0, 0), (1, 3), (7, 238)],
    [(0, 11), (8, 235), (3, 72), (0, 10), (0, 33), (0, 0), (1, 175), (0, 0)],
  )
  try_silences(acks.map(((pause_ms, pick)) => LoneAck { pause_ms, pick }))
}
