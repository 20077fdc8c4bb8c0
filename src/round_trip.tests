fn measured(samples: [Duration]) -> RoundTrip {
  var round_trip = RoundTrip.new()
  for sample in samples { round_trip.measure(sample) }
  round_trip
}

test "the first measurement replaces the guess, and later ones move it by an eighth" {
  expect measured([]).timeout(0) == 999ms
  expect measured([400ms]).smoothed == 400ms and measured([400ms]).timeout(0) == 1200ms
  expect measured([400ms, 480ms]).smoothed == 410ms
  expect measured([400ms, 480ms]).timeout(0) == 410ms + 170ms * 4
  expect measured([400ms, 480ms]).expected() == 480ms
  expect measured([400ms, 320ms]).expected() == 390ms
}

test "a steady path still gets a margin" {
  expect measured(List.filled(100, 50ms)).timeout(0) == 250ms
}

test "each timeout doubles the wait, up to 8 seconds" {
  expect [1, 2, 5, 6, 1000].map(n => measured([10ms]).timeout(n)) == [420ms, 840ms, 6720ms, 8s, 8s]
  expect measured([5s]).timeout(3) == 15s
}
