// Lets a test see what a sender would have done with no probe.
pub fn forbid(edit probes: Probes) { probes.is_allowed = false }

fn measured(took: Duration) -> RoundTrip {
  var estimate = RoundTrip.new()
  estimate.measure(took)
  estimate
}

test "a probe is due two round trips after the latest packet or news, whichever is later" {
  var probes = Probes.new()
  probes.on_news()
  probes.on_send(Packet { number: 0, chunk: 0, sent_at: 100ms, kind: :fresh })
  expect probes.due_time(measured(40ms), progress_at: 90ms) == 180ms
  expect probes.due_time(measured(40ms), progress_at: 110ms) == 190ms
  expect probes.due_time(RoundTrip.new(), progress_at: 110ms) is none
}

test "after a probe or a timeout, only news allows another" {
  var probes = Probes.new()
  probes.on_news()
  if each(true, false) {
    probes.on_send(Packet { number: 1, chunk: 0, sent_at: 0s, kind: :probe })
  } else {
    probes.on_timeout()
  }

  expect probes.due_time(measured(40ms), progress_at: 0s) is none
  probes.on_news()
  expect probes.due_time(measured(40ms), progress_at: 0s) == 80ms
}
