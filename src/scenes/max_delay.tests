// Limits on delay, from the server's option and from requests.
import server/scenarios { Checkpoint, checkpoint, wait }
import /share/wire { Data, MaxDelay }
import ./setup {
  ack_of, cookie_for, id, packets_from, request, send, send_bytes, start_download, with_server,
}

with scenarios

fn start_line(since: Checkpoint) -> Text {
  [line] = since.log_lines().filter(line => line.contains(" start "))
    else panic("there isn't just one download")
  line
}

// Gives one measurement, and then four that are over 50 ms longer.
fn ack_as_if_queued(caller: Str, packets: [Data]) {
  _ = packets_from(caller, send(caller, ack_of(packets[..1])))
  wait(50ms)
  for packet in packets[1..5] { _ = send(caller, ack_of([packet])) }
}

test "the server's limit on delay applies to a plain request" {
  has_limit = each(true, false)
  with_server(if has_limit { ["--max-delay", "25"] } else { [] }, () => {
    since = checkpoint()
    ack_as_if_queued("ann", start_download("ann", "film"))
    expect start_line(since)
      .ends_with(if has_limit { " bytes=34560 max_delay=25ms" } else { " bytes=34560" })
    expect since.was_logged("why=delay") == has_limit
  })
}

test "a request with a limit that's out of range gets no answer" {
  with_server(() => {
    for cookie in [0, cookie_for("ann")] {
      for limit in [u64(0), 1001] {
        good = wire.encode(id, request(cookie, "song", 25))
        expect send_bytes("ann", concat([good[..20], limit.be_bytes(), good[28..]])) is none
      }
    }
  })
}

test "a request with a limit needs a cookie, can be refused, and doesn't restart what's finished" {
  with_server(() => {
    some(:challenge(cookie)) = send("ann", request(0, "song", 25)) else panic("no challenge came")
    expect send("ann", request(cookie, "../secret", 25)) == :refusal(:bad_name)
    packets = packets_from("ann", send("ann", request(cookie, "song", 25)))
    expect packets.size == 2 and send("ann", ack_of(packets)) is none
    expect send("ann", request(cookie, "song", each(none, 25, 50))) is none
  })
}

test "the request that starts a download fixes its limit" {
  with_server(() => {
    since = checkpoint()
    cookie = cookie_for("ann")
    first: MaxDelay? = each(none, 25)
    packets = packets_from("ann", send("ann", request(cookie, "film", first)))
    expect send("ann", request(cookie, "film", each(none, 5, 1000))) is none
    ack_as_if_queued("ann", packets)
    expect since.was_logged("why=delay") == (first is not none)
  })
}
