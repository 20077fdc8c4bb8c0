// Which requests start a download: cookies, versions and the limit on places.
import codec
import tasks
import server/scenarios { checkpoint, udp_connect_to, wait, write_bytes }
import /share/wire { DownloadId }
import ./setup {
  ack_of, ask, cookie_for, id, other_id, packets_from, request, send, send_bytes, with_server,
}

with scenarios

test "a request without a good cookie gets just a challenge, which is no larger" {
  with_server(() => {
    own_id = DownloadId { ..id, version: each(wire.Version.all) }
    datagram = wire.encode(own_id, request(0, each("", "song")))
    reply = write_bytes("ann", datagram, 20ms).bytes()
    expect wire.decode(reply)?.id == own_id
    expect wire.decode(reply)?.body is some(:challenge(_)) and reply.size <= datagram.size
    expect send_bytes("ann", [], limit: 10s) is none
  })
}

test "one caller's cookie is no good to another" {
  with_server(() => {
    expect send("bo", request(cookie_for("ann"), "song")) is some(:challenge(_))
  })
}

test "an expired cookie, or one for another download, gets just a challenge" {
  with_server(() => {
    cookie = cookie_for("ann")
    expect send_bytes("ann", wire.encode(other_id, request(cookie, "song"))) is some(:challenge(_))

    wait(1m)
    expect send("ann", request(cookie, "song")) is some(:challenge(_))
  })
}

test "a checked message that's damaged into a plain one neither starts nor ends a download" {
  with_server(() => {
    since = checkpoint()
    checked_id = DownloadId { ..id, version: :checked }
    asking = request(cookie_for("ann", checked_id), "song")
    expect send("ann", asking) is some(:challenge(_))

    packets = packets_from("ann", send("ann", asking, checked_id))
    expect send("ann", :close) is none and send("ann", ack_of(packets)) is none
    expect not since.was_logged("end why=")
    expect send("ann", ack_of(packets), checked_id) is none and since.was_logged("why=delivered")
  })
}

test "a checked request for a missing file gets a challenge and a refusal with these bytes" {
  with_server(() => {
    checked_id = DownloadId { number: 0x0102_0304_0506_0708, version: :checked }
    challenge = write_bytes("ann", wire.encode(checked_id, request(0, "nope")), 20ms).bytes()
    expect challenge.size == 28
    some(:challenge(cookie)) = wire.decode(challenge)?.body else panic("no challenge came")
    refusal = write_bytes("ann", wire.encode(checked_id, request(cookie, "nope")), 20ms).bytes()
    expect codec.hex(refusal) == "465302050102030405060708010fc615f28f78e497"
  })
}

test "one port and one id can have a download in each version, and each ends by itself" {
  with_server(() => {
    since = checkpoint()
    checked_id = DownloadId { ..id, version: :checked }
    [plain, checked] = [id, checked_id].map(own_id => {
      asking = request(cookie_for("ann", own_id), "note")
      copy write_bytes("ann", wire.encode(own_id, asking), 20ms).bytes()
    }) else panic("there are two replies")

    expect plain.size == 62 and checked.size == 70

    some(:data(packet)) = wire.decode(checked)?.body else panic("it wasn't served")
    expect send("ann", :close) is none and send("ann", ack_of([packet]), checked_id) is none
    lines = since.log_lines()
    runs = lines.filter(line => line.contains(" start ")).map(line => "{line.cut(' ').0}")
    [first_end, second_end] =
      lines.filter(line => line.contains(" end ")) else panic("there aren't two endings")
    expect runs.size == 2 and runs[0] != runs[1]
    expect first_end.starts_with(runs[0]) and first_end.contains(" why=closed_by_caller ")
    expect second_end.starts_with(runs[1]) and second_end.contains(" why=delivered ")
  })
}

test "a datagram that isn't a request gets no reply" {
  with_server(() => {
    expect send("ann", :challenge(1)) is none
    expect send_bytes("ann", "hello") is none
  })
}

test "one address gets 64 downloads at once, and a place is freed when one ends" {
  with_server(() => {
    callers = List.filled_by(66, index => "caller-{index}")
    for caller in callers { udp_connect_to(caller, 8090) }
    since = checkpoint()
    replies = tasks.map(callers, caller => ask(caller, "more/empty"))
    expect replies.count(reply => reply is some(:data(_))) == 64
    expect replies.count(reply => reply == :refusal(:busy)) == 2

    wait(61s)
    expect since.was_logged("end why=abandoned") and not since.was_logged("refus")
    expect ask("ann", "song") is some(:data(_))
  })
}
