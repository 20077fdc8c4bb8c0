// Growth

test "an acknowledgment that's repeated or split gains nothing" {
  var bench = started()
  for last in 0..10 {
    for _ in 0..3 { bench.ack(40ms, 0, last) }
  }

  expect bench.sender.window.size == 20
}

test "a window that's mostly idle doesn't grow" {
  var bench = started(chunk_count: 4)
  bench.ack(40ms, 0, 3)
  expect bench.sender.window.size == 10
}

test "an acknowledgment with a false range is ignored, true ranges and all" {
  var bench = started()
  honest = bench.range(0, 3)
  expect bench.try_ack([honest, bench.range(9, 10)]) fails :never_sent
  expect bench.try_ack([honest, AckRange { ..bench.range(5, 9), first: 4 }]) fails :wrong_receipt
  expect bench.send().is_empty() and bench.events.is_empty()
  expect not bench.sender.round_trip.has_sample
}

test "the trace says so when the end of slow start lowers the pace" {
  var bench = started()
  bench.ack(40ms, 1, 9)
  bench.wait_until(50ms)
  bench.fill_window()
  bench.wait_until(1s)

  // A loss took the window to 9, where slow start will end, and a timeout then took it to 2.
  for size in [4, 8] {
    bench.fill_window()
    bench.ack(bench.now + 40ms, 19, bench.sender.next_number - 1)
    expect bench.sender.window.size == size
  }

  gap_before = bench.gap()
  bench.fill_window()
  bench.ack(bench.now + 40ms, 19, bench.sender.next_number - 1)
  expect gap_before == 2500us and bench.gap() == 32ms / 9
  expect bench.lines("speedup").last()
    == "speedup window=8->9 why=slow_start delivered=8 pace=200%->125%"
}

// Measurements and the pace

test "neither copy of a resent chunk measures the round trip, but new data does" {
  var bench = started(chunk_count: 3)
  bench.ack(40ms, 0, 1)
  bench.wait_until(1s)
  expect bench.send() == [2]
  before = bench.sender.round_trip
  expect before.latest == 40ms

  copy_number = each(2, 3)
  bench.ack(1100ms, copy_number, copy_number)
  expect bench.sender.round_trip == before
}

test "resends that leave most of the window idle double the pace, and measure nothing" {
  var bench = started()
  for _ in 0..5 { bench.round(800ms) }
  bench.fill_window()
  bench.wait_until(bench.now + 10s)
  before = bench.sender.round_trip
  first_resend = bench.sender.next_number
  bench.events.clear()

  // The round trip is now 20 ms, and all that's lost is resent within a second.
  for _ in 0..50 {
    _ = bench.send()
    bench.ack(bench.now + 20ms, first_resend, bench.sender.next_number - 1)
    if bench.sender.to_resend.size() == 0 { break }
    expect bench.sender.round_trip == before
  }

  expect bench.lines("resend").size == 320
  expect bench.lines("pace").first_items(2) == [
    "pace round_trip=800ms->400ms why=window_idle",
    "pace round_trip=400ms->200ms why=window_idle",
  ]
}

// Reordering

test "a late packet teaches the sender to wait for the next one" {
  var bench = started()
  bench.ack(40ms, 1, 9)
  bench.wait_until(50ms)
  bench.ack(64ms, 0, 9)
  expect bench.lines("late") == ["late packet=0 took=64ms"]
  expect bench.lines("reordering")
    == ["reordering learned=0s->30ms why=arrived_late packet=0 by=24ms"]

  // It arrived before its turn to be resent, so it isn't.
  expect bench.send()[0] == 10
  bench.ack(104ms, 11, 12)
  expect bench.sender.loss_time() == 134ms
}

test "a resend's lateness isn't measured either" {
  var bench = started(chunk_count: 2)
  bench.wait_until(1s)
  expect bench.send() == [0, 1]
  bench.ack(1040ms, 3, 3)
  bench.ack(1400ms, 2, 2)
  expect bench.sender.is_finished() and bench.sender.reordering.learned == 0s
}

// Undoing slowdowns

test "a slowdown is undone once all of its packets turn out to be late" {
  var bench = after_two_losses()
  bench.ack(55ms, 0, 0)
  expect bench.sender.window.size == 9
  bench.ack(56ms, 1, 1)
  expect bench.lines("undo") == ["undo window=9->18 why=all_arrived packet=0 pace=125%->200%"]
  expect bench.sender.window.is_in_slow_start()
}

test "a slowdown stands if one of its packets was really lost, though its resend arrives" {
  var bench = after_two_losses()
  arrived = each(0, 1)
  bench.ack(55ms, arrived, arrived)
  bench.ack(90ms, 2, 11)
  expect bench.sender.is_finished() and bench.sender.window.size == 9
}

test "a slowdown isn't undone while part of its flight is still out" {
  var bench = started(chunk_count: 10)
  bench.ack(40ms, 1, 8)
  bench.wait_until(50ms)
  bench.ack(55ms, 0, 8)
  expect bench.sender.window.size == 9
  bench.ack(56ms, 0, 9)
  expect bench.sender.window.size == 18
}

test "timeouts in a row are all undone if the path had only stalled" {
  var bench = started()
  for time in [1s, 3s] {
    bench.wait_until(time)
    _ = bench.send()
  }

  bench.ack(3500ms, 0, 13)
  expect bench.lines("undo").size == 2 and bench.sender.window.size == 10
  expect bench.sender.window.is_in_slow_start()
}

test "a loss that's too old to remember doesn't pass for a late packet" {
  var bench = Bench.new(chunk_count: 100_000)
  while bench.sender.window.size < window.max_size {
    bench.fill_window()
    bench.ack(bench.now + 40ms, 0, bench.sender.next_number - 1)
  }

  // The largest flight times out, and so do two resends, which push its first two out of memory.
  bench.fill_window()
  bench.wait_until(bench.now + 1s)
  first = bench.sender.next_number - window.max_size
  resends = bench.sender.next_number
  bench.fill_window()
  bench.wait_until(bench.now + 1s)
  while bench.sender.to_resend.size() > 0 {
    bench.fill_window()
    bench.ack(bench.now + 40ms, resends + 2, bench.sender.next_number - 1)
  }

  expect bench.sender.replaced.oldest()?.number == first + 2
  bench.ack(bench.now, first + 2, bench.sender.next_number - 1)

  // Only the second timeout is undone.
  expect bench.lines("undo") is [line] and line.ends_with(" packet={resends}")
}

// Limits on delay

// The limit is 50 ms and the base is 100 ms. Packets 1 to 9 went out at time 0, and 10 and 11 at
// 100 ms.
fn limited(chunk_count: Size = 40) -> Bench {
  var bench = Bench.new(chunk_count, max_delay: 50ms)
  _ = bench.send()
  bench.ack(100ms, 0, 0)
  expect bench.sender.window.size == 11 and bench.send() == [10, 11]
  bench.events.clear()
  bench
}

test "a measurement earns no growth if it's more than the base plus the limit" {
  var bench = limited()
  bench.ack(150ms, 1, 1)
  expect bench.sender.window.size == 12
  bench.ack(150ms + 1us, 2, 9)
  expect bench.sender.window.size == 12
}

test "the base falls to any lower measurement" {
  var bench = limited()
  bench.ack(110ms, 1, 10)
  expect bench.sender.delay.base == 10ms and bench.sender.window.size == 21
  bench.ack(161ms, 11, 11)
  expect bench.sender.delay.base == 10ms and bench.sender.window.size == 21
}

test "a high measurement earns nothing toward later growth either" {
  var bench = limited()
  bench.ack(200ms, 2, 11)
  expect bench.sender.window.size == 10 and not bench.sender.window.is_in_slow_start()

  // It takes ten deliveries to grow, and the first nine are high.
  expect bench.send().size == 10
  bench.ack(400ms, 12, 20)
  expect bench.send().size == 9
  bench.ack(500ms, 21, 29)
  expect bench.sender.window.size == 10
  bench.ack(500ms, 30, 30)
  expect bench.sender.window.size == 11
}

test "four high measurements in a row cause a slowdown, which stands though everything arrives" {
  var bench = limited()
  bench.ack_singly(200ms, 1, 3)
  expect bench.lines("slowdown").is_empty()
  bench.ack(200ms, 4, 4)
  expect bench.lines("speedup").is_empty()
  expect bench.lines("slowdown")
    == ["slowdown window=11->5 why=delay packet=4 took=200ms base=100ms pace=200%->125%"]

  bench.finish(5)
  expect bench.lines("slowdown").size == 1
  expect bench.lines("resend").is_empty() and bench.lines("undo").is_empty()
}

test "a packet that's lost from a flight that slowed for delay is resent, with no second slowdown" {
  var bench = limited()
  bench.ack_singly(200ms, 1, 4)
  bench.finish(6)
  expect bench.lines("resend") is [resend] and resend.starts_with("resend chunk=5 ")
  expect bench.lines("slowdown") is [slowdown] and slowdown.contains("why=delay")
}

test "nor do more high measurements or a timeout slow that flight again" {
  var bench = limited()
  bench.ack_singly(200ms, 1, 9)
  bench.wait_until(5s)
  expect bench.lines("slowdown").size == 1 and bench.send() == [10, 11, 12, 13, 14]
}

test "a flight that slowed for loss doesn't slow for delay" {
  var bench = limited()
  bench.ack_singly(200ms, 2, 4)
  bench.wait_until(300ms)
  bench.ack_singly(300ms, 5, 11)
  expect bench.lines("slowdown") == ["slowdown window=11->5 why=overtaken packet=1 pace=200%->125%"]
}

test "only a true, new acknowledgment is measured, and only by its newest packet" {
  var bench = limited()
  bench.ack_singly(200ms, 1, 3)
  bench.ack(200ms, 3, 3)
  expect bench.try_ack([AckRange { ..bench.range(3, 4), first: 4 }]) fails :wrong_receipt
  bench.ack(200ms, 4, 11)
  expect bench.lines("slowdown").is_empty()
  expect bench.lines("speedup") == ["speedup window=11->19 why=slow_start delivered=8"]
}

test "a measurement that isn't high starts the count again" {
  var bench = limited()
  bench.ack_singly(200ms, 1, 3)
  bench.ack(200ms, 4, 10)
  _ = bench.send()
  bench.ack_singly(400ms, 11, 13)
  expect bench.lines("slowdown").is_empty()
  bench.ack(400ms, 14, 14)
  expect bench.lines("slowdown").size == 1
}

// Packet 1 is taken for lost, and the window falls from 21 to 10. Packet 12 is its resend, and 13
// to 15 then give three high measurements.
fn limited_after_loss() -> Bench {
  var bench = limited()
  bench.ack(200ms, 2, 11)
  expect bench.send().size == 10
  bench.ack_singly(400ms, 12, 15)
  expect bench.sender.window.size == 10
  bench.events.clear()
  bench
}

test "a slowdown for delay makes those before it stand, but a later one can be undone" {
  var bench = limited_after_loss()
  bench.ack(400ms, 16, 16)
  bench.ack(400ms, 0, 21)
  expect bench.sender.window.size == 5 and bench.lines("undo").is_empty()

  bench.fill_window()
  bench.wait_until(5s)
  bench.ack(5s, 0, 26)
  expect bench.lines("undo") == ["undo window=2->5 why=all_arrived packet=22 pace=200%->125%"]
}

test "if the fourth high acknowledgment also calls for an undo, the undo comes first" {
  var bench = limited_after_loss()
  bench.try_ack([bench.range(16, 16), bench.range(1, 1)])
  expect bench.lines("").last_items(2) == [
    "undo window=10->21 why=all_arrived packet=1 pace=125%->200%",
    "slowdown window=21->10 why=delay packet=16 took=200ms base=100ms pace=200%->125%",
  ]
}

test "at the smallest window, the least of the four becomes the base, and the count starts again" {
  var bench = limited(chunk_count: 1000)
  for _ in 0..8 { bench.round(200ms) }
  expect bench.sender.window.size == 2 and bench.lines("slowdown").size == 2

  for took in [300ms, 200ms, 400ms, 500ms, 600ms, 600ms, 600ms] { bench.round(took) }
  expect bench.lines("rebase") == ["rebase base=100ms->200ms why=smallest_window"]
  bench.round(550ms)
  expect bench.lines("rebase").last() == "rebase base=200ms->550ms why=smallest_window"
  expect bench.lines("slowdown").size == 2 and bench.lines("speedup").is_empty()

  bench.round(600ms)
  expect bench.sender.window.size == 3
}
