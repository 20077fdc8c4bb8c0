test "the window doubles each round trip until a loss, and then grows by one" {
  var window = Window.new(), events = Trace()
  window.grow(10, edit events)
  window.grow(20, edit events)
  window.on_loss(35, :overtaken, 70, edit events)
  window.grow(19, edit events)
  expect window.size == 20

  window.grow(1, edit events)
  expect events.map(event => "{trace.describe(event)}") == [
    "speedup window=10->20 why=slow_start delivered=10",
    "speedup window=20->40 why=slow_start delivered=20",
    "slowdown window=40->20 why=overtaken packet=35 pace=200%->125%",
    "speedup window=20->21 why=window_delivered",
  ]
}

test "only a loss from a later flight slows the window again" {
  var window = Window { size: 40 }, events = Trace()
  window.on_loss(3, :overtaken, 40, edit events)
  window.on_loss(39, each(LossCause.all), 45, edit events)
  expect window.size == 20

  window.on_loss(40, :overtaken, 60, edit events)
  expect window.size == 10
}

test "after timeouts, slow start climbs back to the old window" {
  var window = Window { size: 40, threshold: 30 }, events = Trace()
  window.on_loss(0, :timeout, 40, edit events)
  window.on_loss(40, :timeout, 42, edit events)
  expect window.size == 2

  window.grow(100, edit events)
  expect window.size == 40 and not window.is_in_slow_start()
}

test "a timeout doesn't end a slow start that had met no loss" {
  var window = Window.new(), events = Trace()
  window.on_loss(0, :timeout, 10, edit events)
  window.grow(100, edit events)
  expect window.size == 102 and window.is_in_slow_start()
}

test "the window stops at its largest size" {
  var window = Window.new(), events = Trace()
  for _ in 0..3 { window.grow(100_000, edit events) }
  expect window.size == 16_384 and events.size == 1
}

test "the last 1,024 slowdowns can be undone" {
  var window = Window { size: 40 }, events = Trace()
  count = each(1024, 1025)
  for number in 0..count { window.on_loss(number, :overtaken, number + 1, edit events) }
  while not window.slowdowns.is_empty() { window.undo(edit events) }
  expect window.size == if count == 1024 { 40 } else { 20 }
}
