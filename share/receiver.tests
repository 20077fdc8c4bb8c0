type Chunk = Int where 0 <= it < 40

// Packet n has chunk n, and bit n for its receipt.
fn packet(chunk: Size, file_size: Size = 40 * wire.chunk_size) -> Data {
  bytes = List.filled(wire.chunk_size, u8.wrap(chunk))
  Data { run: 1, file_size, number: chunk, receipt: u64(1) << (chunk % 64), chunk, bytes }
}

test "in any order and with repeats, chunks come out in order and only true ranges are given" (
  arrivals: List<Chunk>,
) {
  var receiver = Receiver.new(packet(0)), seen = Set<Int>(), taken = 0
  for chunk in arrivals + List.filled_by(40, index => index * 7 % 40) {
    expect receiver.accept(packet(chunk)) == seen.add(chunk)
    while receiver.take_next() is some(bytes) {
      expect bytes == packet(taken).bytes
      taken += 1
    }

    ranges = receiver.ack() else panic("a packet has arrived")
    expect ranges[0].first <= chunk <= ranges[0].last
    for range in ranges {
      for number in range.first..=range.last { expect seen.has(number) }
      expect range.receipt == (u64(2) << range.last) - (u64(1) << range.first)
    }

    expect not seen.has(taken) and receiver.is_complete() == (seen.size == 40)
  }
}

test "a packet that fills a gap joins its neighbors" {
  var receiver = Receiver.new(packet(0))
  for chunk in [0, 2, 5, 1] { receiver.accept(packet(chunk)) }
  expect receiver.ack()?.map(range => (range.first, range.last)) == [(0, 2), (5, 5)]
}

test "a packet from another run, or with an impossible chunk, is ignored" {
  var receiver = Receiver.new(packet(0))
  receiver.accept(Data { ..packet(0), run: 2 })
  receiver.accept(packet(0, file_size: 9999))
  receiver.accept(packet(40))
  receiver.accept(Data { ..packet(0), bytes: [1] })
  expect receiver.ack() is none and receiver.take_next() is none
}

test "a chunk that's too far ahead is neither kept nor acknowledged" {
  var receiver = Receiver.new(packet(0, Size.largest()))
  receiver.accept(packet(max_ahead + 1, Size.largest()))
  expect receiver.ack() is none
}
