// What the scenes share. Each runs the real main on a simulated network and clock, with two
// callers.
import sim
import server/scenarios { udp_connect_to, write_bytes }
import /share/wire { AckRange, Body, Data, DownloadId, MaxDelay }
import /src/main as server_program

// These are an older caller's. The tests of `get` use checked messages.
pub const id = DownloadId { number: 7, version: :plain }
pub const other_id = DownloadId { ..id, number: 8 }

pub fn with_server(options: [Str] = [], scenario: fn()) {
  sim.set_max_delay(0ms)  // The tests take 20 ms of quiet to mean that nothing more is coming.
  scenarios.run(
    server_program.main,
    settings: ["--listen", "127.0.0.1:8090", "--root", "files"] + options,
    files: [
      ("files/song", "{"a".repeat(1152)}z"),
      ("files/more/empty", ""),
      ("files/film", "f".repeat(30 * 1152)),
      ("files/note", "ten bytes."),
      ("secret", "x"),
    ],
    () => {
      for caller in ["ann", "bo"] { udp_connect_to(caller, 8090) }
      scenario()
    },
  )
}

// Sends a datagram, unless it's empty, and returns the next message that arrives within the limit.
pub fn send_bytes(caller: Str, datagram: [u8], limit: Duration = 20ms) -> Body? {
  reply = write_bytes(caller, datagram, limit).bytes()
  if reply.is_empty() { return none }
  wire.decode(reply)?.body else panic("the server sent something that isn't a message")
}

pub fn send(caller: Str, body: Body, download_id: DownloadId = id) -> Body? {
  send_bytes(caller, wire.encode(download_id, body))
}

pub fn request(cookie: u64, name: Str, max_delay: MaxDelay? = none) -> Body {
  :request(cookie, max_delay, copy name.bytes)
}

pub fn cookie_for(caller: Str, download_id: DownloadId = id) -> u64 {
  some(:challenge(cookie)) =
    send(caller, request(0, "song"), download_id) else panic("no challenge came")
  cookie
}

// Returns the data packets in `first` and whatever follows it without a pause.
pub fn packets_from(caller: Str, first: Body?) -> List<Data> {
  var packets = List<Data>(), next = first
  while next is some(:data(packet)) {
    packets.push(packet)
    next = send_bytes(caller, [])
  }

  expect next is none
  packets
}

pub fn ask(caller: Str, name: Str) -> Body? { send(caller, request(cookie_for(caller), name)) }

pub fn start_download(caller: Str, name: Str) -> List<Data> {
  packets_from(caller, ask(caller, name))
}

pub fn ack_of(packets: [Data]) -> Body {
  ranges = packets.map(packet => {
    AckRange { first: packet.number, last: packet.number, receipt: packet.receipt }
  })

  :ack(ranges)
}
