// These tests run the real main on a simulated network and clock.
import codec
import file_details
import sim
import server/scenarios {
  Checkpoint, checkpoint, main_host, run_command, send_sigterm, wait, udp_connect_to, write_bytes,
}
import /share/wire { AckRange, Body, Data, DownloadId, MaxDelay }

with scenarios

// These are an older caller's. The tests of `get` use checked messages.
const id = DownloadId { number: 7, version: :plain }
const other_id = DownloadId { ..id, number: 8 }

fn with_server(options: [Str] = [], scenario: fn()) {
  sim.set_max_delay(0ms)  // The tests take 20 ms of quiet to mean that nothing more is coming.
  scenarios.run(
    main,
    settings: ["--listen", "127.0.0.1:8090", "--root", "files"] + options,
    files: [
      ("files/song", "{"a".repeat(1152)}z"),
      ("files/more/empty", ""),
      ("files/film", "f".repeat(30 * 1152)),
      ("files/note", "ten bytes."),
      ("secret", "x"),
    ],
    () => {
      for caller in ["ann", "bo"] { udp_connect_to(caller, 8090) }
      scenario()
    },
  )
}

// Sends a datagram, unless it's empty, and returns the next message that arrives within the limit.
fn send_bytes(caller: Str, datagram: [u8], limit: Duration = 20ms) -> Body? {
  reply = write_bytes(caller, datagram, limit).bytes()
  if reply.is_empty() { return none }
  wire.decode(reply)?.body else panic("the server sent something that isn't a message")
}

fn send(caller: Str, body: Body, download_id: DownloadId = id) -> Body? {
  send_bytes(caller, wire.encode(download_id, body))
}

fn request(cookie: u64, name: Str, max_delay: MaxDelay? = none) -> Body {
  :request(cookie, max_delay, copy name.bytes)
}

fn cookie_for(caller: Str, download_id: DownloadId = id) -> u64 {
  some(:challenge(cookie)) =
    send(caller, request(0, "song"), download_id) else panic("no challenge came")
  cookie
}

// Returns the data packets in `first` and whatever follows it without a pause.
fn packets_from(caller: Str, first: Body?) -> List<Data> {
  var packets = List<Data>(), next = first
  while next is some(:data(packet)) {
    packets.push(packet)
    next = send_bytes(caller, [])
  }

  expect next is none
  packets
}

fn ask(caller: Str, name: Str) -> Body? { send(caller, request(cookie_for(caller), name)) }

fn start_download(caller: Str, name: Str) -> List<Data> { packets_from(caller, ask(caller, name)) }

fn ack_of(packets: [Data]) -> Body {
  ranges = packets.map(packet => {
    AckRange { first: packet.number, last: packet.number, receipt: packet.receipt }
  })

  :ack(ranges)
}

test "a request without a good cookie gets just a challenge, which is no larger" {
  with_server(() => {
    own_id = DownloadId { ..id, version: each(wire.Version.all) }
    datagram = wire.encode(own_id, request(0, each("", "song")))
    reply = write_bytes("ann", datagram, 20ms).bytes()
    expect wire.decode(reply)?.id == own_id
    expect wire.decode(reply)?.body is some(:challenge(_)) and reply.size <= datagram.size
    expect send_bytes("ann", [], limit: 10s) is none
  })
}

test "one caller's cookie is no good to another" {
  with_server(() => {
    expect send("bo", request(cookie_for("ann"), "song")) is some(:challenge(_))
  })
}

test "an expired cookie, or one for another download, gets just a challenge" {
  with_server(() => {
    cookie = cookie_for("ann")
    expect send_bytes("ann", wire.encode(other_id, request(cookie, "song"))) is some(:challenge(_))

    wait(1m)
    expect send("ann", request(cookie, "song")) is some(:challenge(_))
  })
}

test "a checked message that's damaged into a plain one neither starts nor ends a download" {
  with_server(() => {
    since = checkpoint()
    checked_id = DownloadId { ..id, version: :checked }
    asking = request(cookie_for("ann", checked_id), "song")
    expect send("ann", asking) is some(:challenge(_))

    packets = packets_from("ann", send("ann", asking, checked_id))
    expect send("ann", :close) is none and send("ann", ack_of(packets)) is none
    expect not since.was_logged("end why=")
    expect send("ann", ack_of(packets), checked_id) is none and since.was_logged("why=delivered")
  })
}

test "a checked request for a missing file gets a challenge and a refusal with these bytes" {
  with_server(() => {
    checked_id = DownloadId { number: 0x0102_0304_0506_0708, version: :checked }
    challenge = write_bytes("ann", wire.encode(checked_id, request(0, "nope")), 20ms).bytes()
    expect challenge.size == 28
    some(:challenge(cookie)) = wire.decode(challenge)?.body else panic("no challenge came")
    refusal = write_bytes("ann", wire.encode(checked_id, request(cookie, "nope")), 20ms).bytes()
    expect codec.hex(refusal) == "465302050102030405060708010fc615f28f78e497"
  })
}

test "one port and one id can have a download in each version, and each ends by itself" {
  with_server(() => {
    since = checkpoint()
    checked_id = DownloadId { ..id, version: :checked }
    [plain, checked] = [id, checked_id].map(own_id => {
      asking = request(cookie_for("ann", own_id), "note")
      copy write_bytes("ann", wire.encode(own_id, asking), 20ms).bytes()
    }) else panic("there are two replies")

    expect plain.size == 62 and checked.size == 70

    some(:data(packet)) = wire.decode(checked)?.body else panic("it wasn't served")
    expect send("ann", :close) is none and send("ann", ack_of([packet]), checked_id) is none
    lines = since.log_lines()
    runs = lines.filter(line => line.contains(" start ")).map(line => "{line.cut(' ').0}")
    [first_end, second_end] =
      lines.filter(line => line.contains(" end ")) else panic("there aren't two endings")
    expect runs.size == 2 and runs[0] != runs[1]
    expect first_end.starts_with(runs[0]) and first_end.contains(" why=closed_by_caller ")
    expect second_end.starts_with(runs[1]) and second_end.contains(" why=delivered ")
  })
}

test "a datagram that isn't a request gets no reply" {
  with_server(() => {
    expect send("ann", :challenge(1)) is none
    expect send_bytes("ann", "hello") is none
  })
}

test "a file arrives in chunks, and the download ends when they're acknowledged" {
  with_server(() => {
    since = checkpoint()
    packets = start_download("ann", "song")
    expect packets.map(packet => packet.bytes.utf8_lossy()) == ["a".repeat(1152), "z"]
    expect packets.all(packet => packet.file_size == 1153)
    expect send("ann", ack_of(packets)) is none
    expect since.was_logged("end why=delivered packets=2")
  })
}

test "a packet that isn't acknowledged is resent, and the log says why" {
  with_server(() => {
    since = checkpoint()
    packets = start_download("ann", "song")
    some(:data(again)) = send_bytes("ann", wire.encode(id, ack_of(packets[1..])), limit: 1s)
      else panic("nothing was resent")
    expect again.number == 2 and again.chunk == 0 and again.bytes == packets[0].bytes
    expect since.was_logged("slowdown window=10->5 why=overtaken packet=0")
    expect since.was_logged("resend chunk=0 packet=2 replaces=0 why=overtaken")
  })
}

test "a caller that goes silent before the last packet gets one probe, and then timeouts" {
  with_server(() => {
    since = checkpoint()
    packets = start_download("ann", "song")
    expect send("ann", ack_of(packets[..1])) is none
    wait(2m)

    resends = since.log_lines().filter(line => line.contains(" resend "))
    expect resends[0].contains(" resend chunk=1 packet=2 replaces=1 why=probe waited=")
    expect resends[1].contains(" resend chunk=1 packet=3 replaces=1 why=timeout waited=")
    expect resends[2..].all(line => line.contains("why=timeout"))
    expect since.was_logged("no_resend chunk=1 packet=2 why=already_resent loss=timeout")
  })
}

test "a mistaken slowdown's whole story reaches the log, once and in order" {
  with_server(() => {
    since = checkpoint()
    packets = start_download("ann", "song")
    some(:data(again)) = send_bytes("ann", wire.encode(id, ack_of(packets[1..])), limit: 1s)
      else panic("nothing was resent")
    expect send("ann", ack_of([packets[0], again])) is none

    lines = since.log_lines()
    expect lines.map(line => "{line.split(' ').get(2) else ""}")
      == ["start", "pace", "slowdown", "resend", "late", "reordering", "undo", "end"]
    expect since.was_logged("undo window=5->10 why=all_arrived packet=0")
  })
}

test "a file that changes during a download is refused" {
  with_server(() => {
    packets = start_download("ann", "film")
    main_host().edit_disk(disk => disk.files["files/film"] = List.filled(each(1, 99_000), u8('g')))
    expect send("ann", ack_of(packets)) == :refusal(:changed)
  })
}

test "a file that becomes unreadable ends its download, and the log says why" {
  with_server(() => {
    packets = start_download("ann", "film")
    since = checkpoint()
    main_host().edit_disk(disk => disk.failing_calls = List.filled_by(1000, call => call))
    expect send("ann", ack_of(packets)) == :refusal(:unreadable)
    [.., why, end] = since.log_lines() else panic("too little was logged")
    expect why.starts_with("couldn't read \"files/film\": ")
      and end.contains(" end why=unreadable ")
  })
}

test "an empty file has one empty chunk" {
  with_server(() => {
    expect start_download("ann", "more/empty").map(packet => packet.bytes.size) == [0]
  })
}

test "a name that can't be served is refused" {
  with_server(() => {
    for name in ["poem", "more", "song/verse"] { expect ask("ann", name) == :refusal(:not_found) }
    for name in ["", "../secret", "more/../../secret", "/secret", "song\0"] {
      expect ask("ann", name) == :refusal(:bad_name)
    }
  })
}

fn refused_lines(since: Checkpoint) -> Int {
  since.log_lines().count(line => line.starts_with("refused "))
}

fn unlogged_counts(since: Checkpoint) -> List<Int> {
  since.log_lines().filter_map(line => line.strip_prefix("refusals_not_logged count=")?.to_int())
}

test "a refused request is answered and logged each time that it's repeated" {
  with_server(() => {
    since = checkpoint()
    cookie = cookie_for("ann")
    for _ in 0..3 {
      expect send("ann", request(cookie, "nope")) == :refusal(:not_found)
    }

    wait(3s)
    expect refused_lines(since) == 3 and since.log_lines().size == 3
  })
}

test "a flood of refusals takes a few lines, which account for them all" {
  with_server(() => {
    since = checkpoint()
    asking = request(cookie_for("ann"), "x{"/x".repeat(599)}")

    // A simulated round trip takes 3 ms, so it's test/refusals.py that fits 2,000 in a second.
    for _ in 0..200 { expect send("ann", asking) == :refusal(:not_found) }
    expect checkpoint().at - since.at < 1000

    if each(true, false) { send_sigterm() } else { wait(2s) }
    expect refused_lines(since) == 10 and unlogged_counts(since).sum() == 190
  })
}

test "callers that are refused at once share the limit, and a download's lines are outside it" {
  with_server(() => {
    callers = List.filled_by(30, index => "caller-{index}")
    for caller in callers { udp_connect_to(caller, 8090) }
    since = checkpoint()
    expect tasks
      .map(callers, caller => ask(caller, "nope"))
      .all(reply => reply == :refusal(:not_found))

    packets = start_download("ann", "film")
    main_host().write_file("files/film", "shorter")
    expect send("ann", ack_of(packets)) == :refusal(:changed)
    wait(2s)
    expect refused_lines(since) == 10 and unlogged_counts(since) == [20]
    expect since.was_logged("start caller=") and since.was_logged("end why=changed")
  })
}

// Something happened between these two times, in ms.
type Span { from: Int, to: Int }

// Follows the log as it's written, and holds it to the limits on refusals.
type LogAudit {
  since: Checkpoint,
  logged: List<Span> = [],
  uncounted: List<Span> = [],
  last_count: Span? = none,
}

// Reads the new lines. `refusal` is what a caller has been told since the last call.
fn LogAudit.read(edit self, refusal: wire.Refusal? = none) {
  span = Span { from: @since.at, to: checkpoint().at }
  refused = refused_lines(@since)
  counts = unlogged_counts(@since)
  lines_each = if refusal == :unreadable { 2 } else { 1 }
  expect @since.log_lines().size == refused * lines_each + counts.size
  @since = checkpoint()

  if refused > 0 {
    expect refused == 1 and refusal is not none
    @logged.push(span)
    if @logged.size > 10 { expect span.to - @logged[@logged.size - 11].from >= 1000 }
  } else if refusal is not none {
    expect @logged.count(earlier => span.from - earlier.to <= 1000) >= 10
    @uncounted.push(span)
  }

  for count in counts {
    expect 0 < count <= @uncounted.size
    if @last_count is some(earlier) { expect span.to - earlier.from >= 1000 }
    @last_count = span
    @uncounted.remove_range(0, count)
  }

  expect @uncounted.all(earlier => span.to - earlier.from <= 2000)
}

table WrongName | text: Str | refusal: wire.Refusal {
  missing       | "nope"    | :not_found
  outside       | "../up"   | :bad_name
  link_out      | "link"    | :unreadable
}

type Burst { name: WrongName, count: Int, pause_tenths: Int }
  where 1 <= count <= 12 and 0 <= pause_tenths <= 12

test "however requests are refused, the log accounts for them in a few lines a second" (
  bursts: [Burst; 5],
) {
  with_server(() => {
    main_host().run_function(() => file_details.make_symlink("../secret", "files/link"))
    callers = ["ann", "bo"]
    cookies = callers.map(caller => cookie_for(caller))
    var audit = LogAudit { since: checkpoint() }
    for index, Burst { name, count, pause_tenths } in bursts {
      for _ in 0..count {
        expect send(callers[index % 2], request(cookies[index % 2], name.text))
          == :refusal(name.refusal)
        audit.read(name.refusal)
      }

      for _ in 0..pause_tenths {
        wait(100ms)
        audit.read()
      }
    }

    send_sigterm()
    expect unlogged_counts(audit.since).sum() == audit.uncounted.size
    expect not unlogged_counts(audit.since).has(0)
  })
}

test "only the caller's own true acknowledgments open the window" {
  with_server(() => {
    since = checkpoint()
    packets = start_download("ann", "film")
    expect packets.size == 10
    expect ask("ann", "film") is none
    expect send("bo", ack_of(packets)) is none and send("bo", :close) is none
    expect send("ann", :ack([AckRange { first: 0, last: 29, receipt: 0 }])) is none
    expect send("ann", :ack([AckRange { first: 0, last: 9, receipt: 0 }])) is none
    expect packets_from("ann", send("ann", ack_of(packets[..2]))).size == 4

    expect send("ann", :close) is none
    expect since.was_logged("ignored_ack why=never_sent")
    expect since.was_logged("end why=closed_by_caller packets=14 ignored_acks=2")
  })
}

test "one address gets 64 downloads at once, and a place is freed when one ends" {
  with_server(() => {
    callers = List.filled_by(66, index => "caller-{index}")
    for caller in callers { udp_connect_to(caller, 8090) }
    since = checkpoint()
    replies = tasks.map(callers, caller => ask(caller, "more/empty"))
    expect replies.count(reply => reply is some(:data(_))) == 64
    expect replies.count(reply => reply == :refusal(:busy)) == 2

    wait(61s)
    expect since.was_logged("end why=abandoned") and not since.was_logged("refus")
    expect ask("ann", "song") is some(:data(_))
  })
}

test "late copies of requests take no places from new downloads" {
  with_server(() => {
    since = checkpoint()
    for number in 0..100 {
      own_id = DownloadId { ..id, number: u64(number) }
      asking = request(cookie_for("ann", own_id), "note")
      some(:data(packet)) = send("ann", asking, own_id) else panic("it wasn't served")
      expect send("ann", ack_of([packet]), own_id) is none and send("ann", :close, own_id) is none
      expect send("ann", asking, own_id) is none
    }

    expect since.log_lines().count(line => line.contains(" start ")) == 100
  })
}

test "a download that was closed isn't started again, unless it has a new id" {
  with_server(() => {
    asking = request(cookie_for("ann"), "film")
    expect packets_from("ann", send("ann", asking)).size == 10
    expect send("ann", :close) is none
    wait(100ms)
    expect send("ann", asking) is none

    since = checkpoint()
    var next = send("ann", request(cookie_for("ann", other_id), "film"), other_id), got = List<u8>()
    while next is some(:data(packet)) {
      got.extend(packet.bytes)
      next = send("ann", ack_of([packet]), other_id)
    }

    expect got.utf8_lossy() == "f".repeat(30 * 1152) and since.was_logged("end why=delivered")
  })
}

type Farewell = ack | close | ack_and_close

// A late copy is of any request for which a cookie has been taken.
type Visit =
  | fetch(is_ann: Bool, is_other_id: Bool, farewell: Farewell)
  | take_cookie(is_ann: Bool, is_other_id: Bool)
  | late_copy(u8)
  | wait_16s

type Asked { caller: Text, id: DownloadId, cookie: u64 }

fn Asked.new(is_ann: Bool, is_other_id: Bool) -> Asked {
  caller = if is_ann { "ann" } else { "bo" }
  own_id = if is_other_id { other_id } else { id }
  Asked { caller, id: own_id, cookie: cookie_for(caller, own_id) }
}

test "a finished download is only sent again to a caller who asks afresh" (visits: [Visit; 8]) {
  with_server(() => {
    since = checkpoint()

    // A request is spent if its cookie was handed out before a download with its id finished.
    var history = List<Asked>(), spent = List<Asked>(), served = 0
    var finished_at = Map<(Text, DownloadId), Int>()
    for visit in visits {
      var farewell = Farewell.close
      asked = match visit {
        :fetch(is_ann, is_other_id, how) => {
          farewell = how
          history.push(Asked.new(is_ann, is_other_id))
          history[history.size - 1]
        }
        :take_cookie(is_ann, is_other_id) => {
          history.push(Asked.new(is_ann, is_other_id))
          continue
        }
        :late_copy(pick) => history.get(Int(pick) % max(history.size, 1)) else continue
        :wait_16s => {
          wait(16s)
          continue
        }
      }

      key = (asked.caller, asked.id)
      reply = send(asked.caller, request(asked.cookie, "note"), asked.id)
      if spent.has(asked) { expect reply is none | some(:challenge(_)) }
      if visit is :fetch(_, _, _)
          and checkpoint().at - (finished_at.get(key) else -60_000) > 31_000 {
        expect reply is some(:data(_))
      }

      some(:data(packet)) = reply else continue
      if farewell is not :close {
        expect send(asked.caller, ack_of([packet]), asked.id) is none
      }

      if farewell is not :ack { expect send(asked.caller, :close, asked.id) is none }
      served += 1
      finished_at[key] = checkpoint().at
      spent.append(history.filter(earlier => (earlier.caller, earlier.id) == key))
    }

    expect since.log_lines().count(line => line.contains(" start ")) == served
  })
}

test "a shutdown doesn't wait for a download, and tells its caller" {
  with_server(() => {
    _ = start_download("ann", "song")
    since = checkpoint()
    send_sigterm()
    expect since.exit_codes() == [0] and checkpoint().at - since.at < 1000
    expect send_bytes("ann", []) == :refusal(:stopping)
  })
}

test "the server doesn't start without its folder" {
  scenarios.run(main, autostart: false, files: [("song", "a")], () => {
    result = run_command("--listen 127.0.0.1:8090 --root {each("nowhere", "song")}")
    expect result.exit_code == 2 and result.stderr.contains("--root isn't a folder")
  })
}

fn start_line(since: Checkpoint) -> Text {
  [line] = since.log_lines().filter(line => line.contains(" start "))
    else panic("there isn't just one download")
  line
}

// Gives one measurement, and then four that are over 50 ms longer.
fn ack_as_if_queued(caller: Str, packets: [Data]) {
  _ = packets_from(caller, send(caller, ack_of(packets[..1])))
  wait(50ms)
  for packet in packets[1..5] { _ = send(caller, ack_of([packet])) }
}

test "the server's limit on delay applies to a plain request" {
  has_limit = each(true, false)
  with_server(if has_limit { ["--max-delay", "25"] } else { [] }, () => {
    since = checkpoint()
    ack_as_if_queued("ann", start_download("ann", "film"))
    expect start_line(since)
      .ends_with(if has_limit { " bytes=34560 max_delay=25ms" } else { " bytes=34560" })
    expect since.was_logged("why=delay") == has_limit
  })
}

test "the server doesn't start with a bad limit on delay" {
  scenarios.run(main, autostart: false, files: [("files/song", "a")], () => {
    for limit in ["4", "1001", "2.5", "25ms", "-25", "1e2", "0x19"] {
      result = run_command("--listen 127.0.0.1:8090 --root files --max-delay {limit}")
      expect result.exit_code == 2 and result.stderr.contains("--max-delay")
    }
  })
}

test "a request with a limit that's out of range gets no answer" {
  with_server(() => {
    for cookie in [0, cookie_for("ann")] {
      for limit in [u64(0), 1001] {
        good = wire.encode(id, request(cookie, "song", 25))
        expect send_bytes("ann", concat([good[..20], limit.be_bytes(), good[28..]])) is none
      }
    }
  })
}

test "a request with a limit needs a cookie, can be refused, and doesn't restart what's finished" {
  with_server(() => {
    some(:challenge(cookie)) = send("ann", request(0, "song", 25)) else panic("no challenge came")
    expect send("ann", request(cookie, "../secret", 25)) == :refusal(:bad_name)
    packets = packets_from("ann", send("ann", request(cookie, "song", 25)))
    expect packets.size == 2 and send("ann", ack_of(packets)) is none
    expect send("ann", request(cookie, "song", each(none, 25, 50))) is none
  })
}

test "the request that starts a download fixes its limit" {
  with_server(() => {
    since = checkpoint()
    cookie = cookie_for("ann")
    first: MaxDelay? = each(none, 25)
    packets = packets_from("ann", send("ann", request(cookie, "film", first)))
    expect send("ann", request(cookie, "film", each(none, 5, 1000))) is none
    ack_as_if_queued("ann", packets)
    expect since.was_logged("why=delay") == (first is not none)
  })
}
