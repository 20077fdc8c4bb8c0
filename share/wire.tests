const id = DownloadId { number: 0x0102_0304_0506_0708, version: :plain }
const checked_id = DownloadId { ..id, version: :checked }

test "every message reads back the same" (message: Message) {
  expect decode(encode(message.id, message.body)) == message
}

test "a request has the documented bytes" {
  expect encode(id, :request(9, none, ['a']))
    == ['F', 'S', 1, 1, 1, 2, 3, 4, 5, 6, 7, 8, 0, 0, 0, 0, 0, 0, 0, 9, 'a']
}

test "a checked message has version 2, and ends with the CRC-64 of the rest" (body: Body) {
  var bytes = encode(id, body)
  bytes[2] = 2
  bytes.put_be64(crc.crc64(0, bytes))
  expect encode(checked_id, body) == bytes
}

test "a checked message with any one bit flipped, or cut short, isn't a message" (body: Body) {
  bytes = encode(checked_id, body)
  for at in 0..bytes.size {
    expect decode(bytes[..at]) is none
    for bit in 0..8 {
      var damaged = copy bytes
      damaged[at] ^= 1 << bit
      expect decode(damaged) is none
    }
  }
}

test "the longest name just fills a datagram" {
  limit: MaxDelay? = each(none, 25)
  name = List.filled(max_name_size(limit), u8('n'))
  expect encode(checked_id, :request(9, limit, name)).size == max_datagram_size
}

test max_name_size {
  none => 1204
  25   => 1196
}

fn limited_request_bytes(limit: u64) -> List<u8> {
  var bytes: List<u8> = ['F', 'S', 1, 7, 1, 2, 3, 4, 5, 6, 7, 8, 0, 0, 0, 0, 0, 0, 0, 9]
  bytes.put_be64(limit)
  bytes
}

test "a request with a limit has the documented bytes" {
  limit: MaxDelay = each(5, 1000)
  bytes = limited_request_bytes(u64(limit)) + ['a']
  expect encode(id, :request(9, limit, ['a'])) == bytes
  expect decode(bytes)?.body == :request(9, limit, ['a'])
}

test "a request whose limit is cut short or out of range isn't a message" {
  bytes = limited_request_bytes(25)
  for size in 0..bytes.size { expect decode(bytes[..size]) is none }
  limit: u64 = each(0, 4, 1001, (1 << 32) + 25, u64.max_value())
  expect decode(limited_request_bytes(limit) + ['a']) is none
}

test "a datagram that's cut short, too long or of another protocol isn't a message" {
  bytes = encode(id, :challenge(9))
  for size in 0..bytes.size { expect decode(bytes[..size]) is none }
  expect decode(bytes + [0]) is none
  expect decode("GET / HTTP/1.1\r\nHost: example\r\n\r\n") is none
}

test "an unknown kind or refusal isn't a message" {
  code: u8 = each(0, 7, 8, 255)
  var close = encode(id, :close), refusal = encode(id, :refusal(:busy))
  close[3] = code
  refusal[12] = code
  expect decode(close) is none and decode(refusal) is none
}

fn ack_bytes(fields: [u64]) -> List<u8> {
  var bytes = List<u8>()
  write_header(edit bytes, :ack, id)
  for field in fields { bytes.put_be64(field) }
  bytes
}

test "an acknowledgment needs 1 to 16 whole ranges, none of them backward or absurdly high" {
  expect decode(ack_bytes([1, 2, 3]))?.body == :ack([AckRange { first: 1, last: 2, receipt: 3 }])
  expect decode(ack_bytes(List.filled(3 * 16, u64(0)))) is not none
  expect decode(ack_bytes(List.filled(3 * 17, u64(0)))) is none
  expect decode(ack_bytes([])) is none
  expect decode(ack_bytes([1, 2])) is none
  expect decode(ack_bytes([2, 1, 3])) is none
  expect decode(ack_bytes([0, u64.max_value(), 3])) is none
}

test "a full chunk fits in a datagram" {
  bytes = List.filled(chunk_size, u8(0))
  full = Data { run: 0, file_size: 0, number: 0, receipt: 0, chunk: 0, bytes }
  expect encode(checked_id, :data(full)).size <= max_datagram_size
}

test chunk_count {
  0    => 1
  1152 => 1
  1153 => 2
}

test size_of_chunk {
  0, 0    => 0
  1153, 0 => 1152
  1153, 1 => 1
  2304, 1 => 1152
}
