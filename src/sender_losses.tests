test "a packet that's overtaken gets a quarter of a round trip more, and is then resent" {
  var bench = started(chunk_count: 10)
  bench.ack(40ms, 1, 9)
  expect bench.sender.wake_time() == 50ms
  bench.wait_until(49ms)
  expect bench.send().is_empty()

  bench.wait_until(50ms)
  expect bench.send() == [0]
  expect bench.lines("resend") == ["resend chunk=0 packet=10 replaces=0 why=overtaken waited=50ms"]
}

test "losses from one flight cause one slowdown, even if they're found at different times" {
  var bench = started(chunk_count: 10)
  bench.ack(40ms, 2, 3)
  bench.wait_until(50ms)
  bench.ack(60ms, 6, 7)
  bench.wait_until(10s)
  expect bench.lines("slowdown") == ["slowdown window=12->6 why=overtaken packet=0 pace=200%->125%"]
  expect bench.send() == [0, 1, 4, 5, 8, 9]
}

test "silence shrinks the window to two, and each wait is twice the last" {
  var bench = started()
  for time in [999ms, 2997ms, 6993ms] {
    expect bench.sender.wake_time() == time
    bench.wait_until(time)
    expect bench.send().size == 2
  }

  expect bench.lines("slowdown")[0] == "slowdown window=10->2 why=timeout packet=0"
  expect not bench.sender.is_abandoned(59s) and bench.sender.is_abandoned(1m)
}

test "what was learned on a long round trip doesn't hide a loss once the trip is short" {
  var bench = started(chunk_count: 100_000)
  bench.ack(900ms, 1, 9)
  bench.ack(3900ms, 0, 9)
  expect bench.sender.reordering.learned == 3600ms

  for _ in 0..100 {
    _ = bench.send()
    bench.ack(bench.now + 40ms, 0, bench.sender.next_number - 1)
  }

  // Either the next packet is overtaken, or nothing more is acknowledged.
  sent_at = bench.now
  lost = bench.sender.next_number
  _ = bench.send()
  is_overtaken = each(true, false)
  if is_overtaken {
    bench.ack(sent_at + 40ms, lost + 1, bench.sender.next_number - 1)
  }

  // It gets four round trips more than one round trip, or than a timeout.
  due = sent_at + (if is_overtaken { 200ms } else { 400ms })
  bench.wait_until(due - 1ms)
  expect bench.lines("slowdown").is_empty()
  bench.wait_until(due + 1ms)
  expect bench.lines("slowdown").size == 1
}
