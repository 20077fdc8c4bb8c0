// Whole downloads over simulated paths. The usual one carries 1,000 packets a second, with a round
// trip of 40 ms and a queue of as much again.
import random
import ./network { Flow, Network, Path }

fn download(path: Path, chunk_count: Size, seed: Int = 0, max_delay: Duration? = none) -> Flow {
  var network = Network.new(path, seed)
  network.add_flow(chunk_count, max_delay)
  network.run()
  network.flows[0]
}

fn time_taken(flow: Flow) -> Duration { flow.finished_at else panic("it has finished") }

// The share of the bottleneck's capacity that the download used, in percent.
fn utilization(flow: Flow, path: Path) -> Int {
  path.per_packet * flow.chunk_count * 100 / time_taken(flow)
}

test "a download fills a slow or a fast path, and resends only what was dropped" {
  (path, chunk_count) = each(
    (Path { per_packet: 10ms, queue: 8 }, 1000),
    (Path {}, 4000),
    (Path { per_packet: 200us, queue: 200 }, 12_000),
  )
  flow = download(path, chunk_count)
  expect utilization(flow, path) >= 90
  expect flow.resends() == flow.dropped.size and flow.dropped.size * 20 < chunk_count
}

test "pacing keeps a short queue from overflowing early" {
  path = Path { queue: 4 }
  flow = download(path, 4000)
  expect utilization(flow, path) >= 65 and flow.dropped.size < 40
}

test "a download follows the path's capacity down, and up again" {
  var network = Network.new(Path { queue: 20 })
  network.add_flow(100_000)
  for per_packet in [1ms, 10ms, 1ms] {
    network.path.per_packet = per_packet
    network.run(until: network.now + 2s)
    taken = network.flows[0].chunks_taken
    dropped = network.flows[0].dropped.size
    network.run(until: network.now + 3s)
    expect per_packet * (network.flows[0].chunks_taken - taken) >= 3s * 85 / 100
    expect network.flows[0].dropped.size - dropped <= 5
  }
}

test "two downloads share a bottleneck" {
  var network = Network.new(Path {})
  for _ in 0..2 { network.add_flow(100_000) }
  network.run(until: 10s)
  for flow in network.flows { expect flow.chunks_taken > 4000 }
}

test "a path that only reorders is learned, and every slowdown on it is undone" {
  path = Path { detours: 0.05, detour: each(30ms, 100ms), queue: 3000 }
  flow = download(path, 3000)
  expect flow.sender.reordering.learned >= path.detour
  expect 1 <= flow.slowdowns() <= 3 and flow.undos() == flow.slowdowns()
  expect flow.resends() <= 10 and utilization(flow, path) >= 85
}

test "a long run of mistaken slowdowns is undone, all the way back" {
  // Each straggler is still out when the next one slows the window, and nothing is dropped.
  var network = Network.new(Path { one_way: 9ms, detours: 0.15, detour: 300ms, queue: 3000 }, 16)
  network.add_flow(3000)
  while network.flows[0].flight_ends.size < 25 {
    expect network.flows[0].finished_at is none
    network.run(until: network.now + 100ms)
  }

  network.path.detours = 0.0
  network.run()
  flow = network.flows[0]
  expect flow.dropped.is_empty() and flow.undos() == flow.slowdowns()

  // A generated test found this one.
  path = Path { one_way: 9ms, repeats: 0.12, detours: 0.14, detour: 298ms, queue: 9 }
  expect download(path, 373, seed: 16).chunks_taken == 373
}

test "reordering doesn't hide real congestion" {
  path = Path { detours: 0.05, detour: 30ms }
  flow = download(path, 4000)
  expect utilization(flow, path) >= 90 and flow.dropped.size < 200
  expect flow.slowdowns() > flow.undos()
}

test "a stall that loses nothing costs a few resends, and no speed" {
  flow = download(Path { stall_at: 500ms, stall: 2s, queue: 3000 }, 3000)
  expect flow.slowdowns() >= 2 and flow.undos() == flow.slowdowns() and flow.resends() <= 8
  expect flow.finished_at is some(time) and time < 5200ms
}

test "a round trip that's longer than the first timeout still gets measured" {
  flow = download(Path { one_way: 1500ms }, 300)
  expect 3s <= flow.sender.round_trip.smoothed <= 3100ms and flow.resends() <= 4
}

test "a download ends even if every packet times out before its acknowledgment comes" {
  var network = Network.new(Path { one_way: each(8s, 12s) })
  network.add_flow(30)
  network.run(until: 10m)
  expect network.flows[0].finished_at is not none
}

test "a short download gets a probe if its last packet is lost, and none if it isn't" {
  path = Path { per_packet: 10us, one_way: 10ms }
  expect download(path, 20).chunks.size == 20

  flow = download(Path { ..path, doomed: 19 }, 20)
  expect flow.chunks.size == 21 and flow.probes.has(20) and flow.chunks_taken == 20
  expect flow.finished_at is some(time) and time <= 150ms
}

const deep_queue = Path { queue: 2000 }

// No test runs for long enough to send this many chunks.
const endless = 1_000_000

fn median(delays: [Duration]) -> Duration { delays.sorted()[delays.size / 2] }

// `shares` has the percentage of the link that each download used.
data Period { shares: List<Int>, median_delay: Duration }

fn watch(edit network: Network, from: Duration, to: Duration) -> Period {
  network.run(until: from)
  taken = network.flows.map(flow => flow.chunks_taken)
  network.delays.clear()
  network.run(until: to)
  shares = List.filled_by(taken.size, index => {
    network.path.per_packet * (network.flows[index].chunks_taken - taken[index]) * 100 / (to - from)
  })

  Period { shares, median_delay: median(network.delays) }
}

test "a limit keeps a deep queue short" {
  var network = Network.new(deep_queue)
  network.add_flow(8000, max_delay: 25ms)
  network.run(until: 10s)
  flow = network.flows[0]
  expect flow.finished_at is not none and flow.dropped.is_empty()
  expect median(network.delays) <= 25ms and network.delays.all(delay => delay <= 150ms)
  expect flow.delay_slowdowns() > 1 and flow.undos() == 0
}

test "with no limit, a download fills a deep queue and ignores the delay" {
  flow = download(deep_queue, 8000)
  expect flow.dropped.size > 0 and flow.delay_slowdowns() == 0
  expect not flow.events.any(event => event is :rebase(_, _))
}

test "a limit still holds after ten minutes on a short round trip" {
  set_time_limit(120s)
  var network = Network.new(Path { ..deep_queue, one_way: 1ms })
  network.add_flow(endless, max_delay: 25ms)
  period = watch(edit network, 9m, 10m)
  expect period.shares[0] >= 90 and period.median_delay <= 30ms
}

test "a download with a limit gets its speed back when the route becomes longer" {
  var network = Network.new(deep_queue)
  network.add_flow(endless, max_delay: 25ms)
  network.run(until: 10s)
  network.path.one_way = 60ms
  expect watch(edit network, 30s, 60s).shares[0] >= 75
  expect network.flows[0].events.any(event => event is :rebase(_, base) and 120ms <= base <= 125ms)
}

// Watches a download with a limit of 25 ms, and another that begins 3 s later.
fn joined_by(max_delay: Duration?) -> Period {
  var network = Network.new(deep_queue)
  network.add_flow(endless, max_delay: 25ms)
  network.run(until: 3s)
  network.add_flow(endless, max_delay)
  watch(edit network, 10s, 40s)
}

test "two downloads with limits share a link, and keep its queue short" {
  period = joined_by(max_delay: 25ms)
  expect period.shares.all(share => share >= 35) and period.median_delay <= 25ms
}

test "a download with a limit gives way to one that has none" {
  set_time_limit(120s)
  expect joined_by(max_delay: none).shares[1] >= 85
}

const short_and_deep = Path { one_way: 10ms, queue: 2000 }

test "a download on a deep queue gets its speed back after an outage" {
  set_time_limit(120s)
  (chunk_count, from, to, loss_after, allowed) = each(
    (8000, 0s, 0s, 0.0, 8200ms),
    (8000, 1s, 3s, 0.0, 20s),
    (3500, 1s, 3s, 0.0, 15s),  // Only resends are left.
    (8000, 2s, 6s, 0.0, 30s),
    (20_000, 10s, 13s, 0.0, 45s),
    (8000, 1s, 3s, 0.01, 45s),
  )
  var network = Network.new(short_and_deep)
  network.add_flow(chunk_count)
  network.run_outage(from, to)
  network.path.loss = loss_after
  network.run(until: allowed)
  expect network.flows[0].chunks_taken == chunk_count
}

test "an outage doesn't leave a download on a long, fast path to grow by one each round trip" {
  set_time_limit(120s)
  path = Path { per_packet: 1ms, one_way: 100ms, queue: 200 }
  outage = Outage { path, chunk_count: 8000, from: each(0s, 300ms, 3s), to: 5s, loss_after: 0.0 }
  (took, afresh) = recovery(outage, each(none, 25ms))
  expect took <= afresh + 2s
}

data Outage { path: Path, chunk_count: Size, from: Duration, to: Duration, loss_after: F64 }

// Generated numbers lean toward small ones, and it takes a large flight for much to be lost.
fn Outage.draw(seed: Int) -> Outage {
  var rng = random.new(seed)
  from = rng.below(5000) * 1ms
  Outage {
    path: Path {
      per_packet: 2ms + rng.below(3) * 1ms,
      one_way: 1ms + rng.below(100) * 1ms,
      queue: 10 + rng.below(if rng.chance(0.25) { 100 } else { 1000 }),
    },
    chunk_count: 500 + rng.below(3000),
    from,
    to: from + rng.below(6000) * 1ms,
    loss_after: if rng.chance(0.25) { 0.01 } else { 0.0 },
  }
}

// Returns how long the rest of the download takes once its packets are getting through again, and
// how long a new download of that many chunks would.
fn recovery(outage: Outage, max_delay: Duration?) -> (Duration, Duration) {
  var network = Network.new(outage.path)
  network.add_flow(outage.chunk_count, max_delay)
  network.run_outage(outage.from, outage.to)
  network.path.loss = outage.loss_after
  carried = network.delays.size
  while network.delays.size == carried and network.flows[0].finished_at is none {
    network.run(until: network.now + 10ms)
  }

  back_at = network.now
  chunks_left = max(outage.chunk_count - network.flows[0].chunks_taken, 1)
  network.run()
  afresh = download(network.path, chunks_left, max_delay: max_delay)
  (time_taken(network.flows[0]) - back_at, time_taken(afresh))
}

test "after any outage, a download is within seconds of one that starts afresh" (seed: Int) {
  set_time_limit(120s)
  outage = Outage.draw(seed)
  for max_delay in [none, some(25ms)] {
    (took, afresh) = recovery(outage, max_delay)

    // Where losses are random, either download may be the unlucky one.
    expect took <= afresh * (if outage.loss_after > 0.0 { 2 } else { 1 }) + 5s
  }
}

type Percent = Int where 0 <= it <= 15
type Millis = Int where 0 <= it <= 300
type Count = Int where 1 <= it <= 400

data Weather {
  loss: Percent,
  repeats: Percent,
  detours: Percent,
  detour: Millis,
  one_way: Millis,
  queue: Count,
  stall_at: Millis,
  stall: Millis,
}

fn path_in(weather: Weather) -> Path {
  Path {
    one_way: weather.one_way * 1ms,
    queue: weather.queue,
    loss: F64(weather.loss) / 100.0,
    repeats: F64(weather.repeats) / 100.0,
    detours: F64(weather.detours) / 100.0,
    detour: weather.detour * 1ms,
    stall_at: weather.stall_at * 10ms,
    stall: weather.stall * 10ms,
  }
}

test "on any path, the file arrives whole and the rules hold" (
  weather: Weather,
  chunk_count: Count,
  seed: Int,
) {
  expect download(path_in(weather), chunk_count, seed).chunks_taken == chunk_count
}

// A short download only builds a queue on the slower link.
test "on any path, a download with a limit arrives whole and keeps the rules for delay" (
  weather: Weather,
  chunk_count: Count,
  seed: Int,
) {
  for (per_packet, max_delay) in [(1ms, 5ms), (10ms, 5ms), (10ms, 50ms)] {
    path = Path { ..path_in(weather), per_packet }
    expect download(path, chunk_count, seed, max_delay).chunks_taken == chunk_count
  }
}
