test "the allowance rises to cover the latest packet so far, with a quarter to spare" {
  var reordering = Reordering.new(), events = Trace()
  expect reordering.allowance(40ms) == 10ms and reordering.allowance(1ms) == 1ms

  for lateness in [-5ms, 32ms, 8ms] { reordering.observe(7, lateness, 40ms, edit events) }
  expect reordering.allowance(40ms) == 40ms and events.size == 1

  reordering.fade(edit events)
  expect reordering.allowance(40ms) == 35ms
}

test "a straggler can't raise the allowance past four round trips, or 50 ms on a short path" {
  var reordering = Reordering.new(), events = Trace()
  reordering.observe(7, 10s, 1ms, edit events)
  expect reordering.allowance(1ms) == 50ms
  reordering.observe(8, 10s, 40ms, edit events)
  expect reordering.allowance(40ms) == 160ms
}
