import ./window { Window }

fn Pacer.burst_at(edit self, window: Window, now: Duration) -> Int {
  var count = 0
  while @next_turn(window.stride()) <= now {
    @use_turn(window.stride(), now)
    count += 1
  }

  count
}

test "a pause earns ten packets, and the rest are spread out" {
  var pacer = Pacer.new(100ms), window = Window.new(), events = Trace()
  expect pacer.burst_at(window, 0s) == 10 and pacer.next_turn(window.stride()) == 5ms
  expect pacer.burst_at(window, 12ms) == 2

  window.on_loss(0, :overtaken, 10, edit events)
  expect pacer.burst_at(window, 1m) == 10 and pacer.next_turn(window.stride()) == 1m + 16ms
}

test "a fast download can catch up two milliseconds" {
  var pacer = Pacer.new(1ms)
  expect pacer.burst_at(Window.new(), 0s) == 41
}

test "a small change in the round trip leaves the pace alone" {
  var pacer = Pacer.new(80ms), events = Trace()
  for smoothed in [90ms, 70ms, 91ms] { pacer.follow(smoothed, 0s, edit events) }
  expect events == [:pace(80ms, 91ms, :measured)]
}

test "the pace changes at most every 20 ms" {
  var pacer = Pacer.new(80ms), events = Trace()
  for (smoothed, now) in [(1ms, 0ms), (2ms, 19ms), (3ms, 20ms)] {
    pacer.follow(smoothed, now, edit events)
  }

  expect events == [:pace(80ms, 1ms, :measured), :pace(1ms, 3ms, :measured)]
}

test "the pace only doubles for a packet that went at that pace, and at most every 20 ms" {
  var pacer = Pacer.new(80ms), events = Trace()
  for (sent_at, now) in [(0ms, 10ms), (10ms, 29ms), (9ms, 30ms), (10ms, 30ms)] {
    pacer.hasten(sent_at, now, edit events)
    expect pacer.period == if (sent_at, now) == (10ms, 30ms) { 20ms } else { 40ms }
  }

  expect events == [:pace(80ms, 40ms, :window_idle), :pace(40ms, 20ms, :window_idle)]
}
