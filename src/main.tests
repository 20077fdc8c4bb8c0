// These tests run the real main on a simulated network and clock.
import server/scenarios { checkpoint, send_sigterm, udp_connect_to, write_bytes }
import /share/wire { Body, DownloadId }

with scenarios

const id = DownloadId(7)

fn with_server(scenario: fn()) {
  scenarios.run(main, settings: ["--listen", "127.0.0.1:8090"], () => {
    for caller in ["ann", "bo"] { udp_connect_to(caller, 8090) }
    scenario()
  })
}

// Sends a datagram, unless it's empty, and returns the next message that arrives within the limit.
fn send_bytes(caller: Str, datagram: [u8], limit: Duration = 20ms) -> Body? {
  reply = write_bytes(caller, datagram, limit).bytes()
  if reply.is_empty() { return none }
  wire.decode(reply)?.body else panic("the server sent something that isn't a message")
}

fn send(caller: Str, body: Body) -> Body? { send_bytes(caller, wire.encode(id, body)) }

fn request(cookie: u64, name: Str) -> Body { :request(cookie, copy name.bytes) }

fn cookie_for(caller: Str) -> u64 {
  some(:challenge(cookie)) = send(caller, request(0, "song")) else panic("no challenge came")
  cookie
}

test "a request without a good cookie gets just a challenge, which is no larger" {
  with_server(() => {
    datagram = wire.encode(id, request(0, each("", "song")))
    reply = write_bytes("ann", datagram, 20ms).bytes()
    expect wire.decode(reply)?.body is some(:challenge(_)) and reply.size <= datagram.size
    expect send_bytes("ann", [], limit: 10s) is none
  })
}

test "one caller's cookie is no good to another" {
  with_server(() => {
    expect send("bo", request(cookie_for("ann"), "song")) is some(:challenge(_))
  })
}

test "a datagram that isn't a request gets no reply" {
  with_server(() => {
    expect send("ann", :challenge(1)) is none
    expect send_bytes("ann", "hello") is none
  })
}

test "the server stops when it's told to" {
  with_server(() => {
    since = checkpoint()
    send_sigterm()
    expect since.exit_codes() == [0] and checkpoint().at - since.at < 1000
  })
}
