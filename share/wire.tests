const id = DownloadId(0x0102_0304_0506_0708)

test "every message reads back the same" (message: Message) {
  expect decode(encode(message.id, message.body)) == message
}

test "a request has the documented bytes" {
  expect encode(id, :request(9, ['a']))
    == ['F', 'S', 1, 1, 1, 2, 3, 4, 5, 6, 7, 8, 0, 0, 0, 0, 0, 0, 0, 9, 'a']
}

test "a datagram that's cut short, too long or of another protocol isn't a message" {
  bytes = encode(id, :challenge(9))
  for size in 0..bytes.size { expect decode(bytes[..size]) is none }
  expect decode(bytes + [0]) is none
  expect decode("GET / HTTP/1.1\r\nHost: example\r\n\r\n") is none
}
