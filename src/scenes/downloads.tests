// Downloads that are under way, and what they log.
import server/scenarios { checkpoint, main_host, wait }
import /share/wire { AckRange }
import ./setup { ack_of, ask, id, packets_from, send, send_bytes, start_download, with_server }

with scenarios

test "a file arrives in chunks, and the download ends when they're acknowledged" {
  with_server(() => {
    since = checkpoint()
    packets = start_download("ann", "song")
    expect packets.map(packet => packet.bytes.utf8_lossy()) == ["a".repeat(1152), "z"]
    expect packets.all(packet => packet.file_size == 1153)
    expect send("ann", ack_of(packets)) is none
    expect since.was_logged("end why=delivered packets=2")
  })
}

test "a packet that isn't acknowledged is resent, and the log says why" {
  with_server(() => {
    since = checkpoint()
    packets = start_download("ann", "song")
    some(:data(again)) = send_bytes("ann", wire.encode(id, ack_of(packets[1..])), limit: 1s)
      else panic("nothing was resent")
    expect again.number == 2 and again.chunk == 0 and again.bytes == packets[0].bytes
    expect since.was_logged("slowdown window=10->5 why=overtaken packet=0")
    expect since.was_logged("resend chunk=0 packet=2 replaces=0 why=overtaken")
  })
}

test "a caller that goes silent before the last packet gets one probe, and then timeouts" {
  with_server(() => {
    since = checkpoint()
    packets = start_download("ann", "song")
    expect send("ann", ack_of(packets[..1])) is none
    wait(2m)

    resends = since.log_lines().filter(line => line.contains(" resend "))
    expect resends[0].contains(" resend chunk=1 packet=2 replaces=1 why=probe waited=")
    expect resends[1].contains(" resend chunk=1 packet=3 replaces=1 why=timeout waited=")
    expect resends[2..].all(line => line.contains("why=timeout"))
    expect since.was_logged("no_resend chunk=1 packet=2 why=already_resent loss=timeout")
  })
}

test "a mistaken slowdown's whole story reaches the log, once and in order" {
  with_server(() => {
    since = checkpoint()
    packets = start_download("ann", "song")
    some(:data(again)) = send_bytes("ann", wire.encode(id, ack_of(packets[1..])), limit: 1s)
      else panic("nothing was resent")
    expect send("ann", ack_of([packets[0], again])) is none

    lines = since.log_lines()
    expect lines.map(line => "{line.split(' ').get(2) else ""}")
      == ["start", "pace", "slowdown", "resend", "late", "reordering", "undo", "end"]
    expect since.was_logged("undo window=5->10 why=all_arrived packet=0")
  })
}

test "a file that changes during a download is refused" {
  with_server(() => {
    packets = start_download("ann", "film")
    main_host().edit_disk(disk => disk.files["files/film"] = List.filled(each(1, 99_000), u8('g')))
    expect send("ann", ack_of(packets)) == :refusal(:changed)
  })
}

test "a file that becomes unreadable ends its download, and the log says why" {
  with_server(() => {
    packets = start_download("ann", "film")
    since = checkpoint()
    main_host().edit_disk(disk => disk.failing_calls = List.filled_by(1000, call => call))
    expect send("ann", ack_of(packets)) == :refusal(:unreadable)
    [.., why, end] = since.log_lines() else panic("too little was logged")
    expect why.starts_with("couldn't read \"files/film\": ")
      and end.contains(" end why=unreadable ")
  })
}

test "an empty file has one empty chunk" {
  with_server(() => {
    expect start_download("ann", "more/empty").map(packet => packet.bytes.size) == [0]
  })
}

test "only the caller's own true acknowledgments open the window" {
  with_server(() => {
    since = checkpoint()
    packets = start_download("ann", "film")
    expect packets.size == 10
    expect ask("ann", "film") is none
    expect send("bo", ack_of(packets)) is none and send("bo", :close) is none
    expect send("ann", :ack([AckRange { first: 0, last: 29, receipt: 0 }])) is none
    expect send("ann", :ack([AckRange { first: 0, last: 9, receipt: 0 }])) is none
    expect packets_from("ann", send("ann", ack_of(packets[..2]))).size == 4

    expect send("ann", :close) is none
    expect since.was_logged("ignored_ack why=never_sent")
    expect since.was_logged("end why=closed_by_caller packets=14 ignored_acks=2")
  })
}
