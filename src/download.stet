// Runs one download: it connects a Sender to the file, the socket, the clock and the log.
import net
import tasks
import /share/wire { MaxDelay, Refusal }
import ./file_problem { FileProblem }
import ./inboxes { DownloadKey, Inboxes, Slot }
import ./receipts { Receipts }
import ./refusal_log
import ./sender { Outgoing, Sender }
import ./served_file { ServedFile }
import ./trace { Trace }
import ./turns

// After this many packets, acknowledgments and other downloads get a turn.
const max_batch = 32

type Download {
  socket: read net.Socket,
  key: DownloadKey,
  run: u64,
  started: MonotonicTime,
  file: ServedFile,
  sender: Sender,
  events: Trace = [],
  false_acks: Size = 0,
}

// After some endings, the caller wants nothing more.
table Ending       | is_final: Bool {
  delivered        | true
  closed_by_caller | true
  abandoned        | false
  socket_failed    | false
}

pub fn run(socket: net.Socket, root: Path, slot: Slot, name: [u8], max_delay: MaxDelay?) {
  claim after Download.send_file(_, _) returned :delivered | :closed_by_caller {
    Inboxes.finish(slot.key, _) called
  }

  claim before Download.send_file(started, _) {
    started.sender.delay.limit == max_delay.map(ms => ms * 1ms)
  }

  caller = slot.key.peer.endpoint() else panic("a UDP caller has an address")
  file = served_file.open(root, name) catch problem {
    refusal_log.record(caller, name, problem)
    return refuse(socket, slot.key, problem.refusal())
  }

  limit = max_delay.map(ms => Duration.from_ms(ms))
  var download = Download {
    socket,
    key: slot.key,
    run: Random.bytes(8).be64(0) else panic("there are 8 bytes"),
    started: Clock.monotonic(),
    sender: Sender.new(wire.chunk_count(file.size), Receipts.new(), limit),
    file,
  }

  start: LogLine = "start caller={caller} file={name.utf8_lossy()} bytes={download.file.size}"
  download.log(if limit is some(time) { "{start} max_delay={time}" } else { start })
  ending = download.send_file(slot.arrival) catch problem {
    download.log_problem(problem)
    return refuse(socket, slot.key, problem.refusal())
  }

  if ending.is_final { Inboxes.finish(slot.key, Clock.monotonic()) }
  download.log_end(ending.name)
}

// If this is lost, the caller asks again or times out.
pub fn refuse(socket: net.Socket, key: DownloadKey, refusal: Refusal) {
  as_cleanup(() => {
    _ = Udp.reply(socket, key.peer, wire.encode(key.id, :refusal(refusal)))
  })
}

fn Download.now(self) -> Duration { Clock.monotonic() - @started }

fn Download.send_file(edit self, arrival: tasks.Notify) -> Ending fails FileProblem {
  // Only what the sender has just released goes out, and only once its events have been logged.
  claim before Download.transmit(download, batch) {
    download.events.is_empty() and last Download.next_batch returned released and batch == released
  }

  // No batch goes out twice.
  claim before Download.transmit(_, _) {
    after Download.transmit(_, _) returned _ { Download.next_batch called }
  }

  // Nor does one go without its own turn, however much this download has to send.
  claim before Download.transmit(_, _) {
    last turns.wait returned true and after Download.transmit(_, _) returned _ { turns.wait called }
  }

  claim if succeeds { @events.is_empty() }
  claim if succeeds and result is :delivered { last Sender.is_finished returned true }

  key = @key
  while turns.wait() {
    mail = Inboxes.collect(key) else panic("a download has an inbox while it holds its slot")
    now = @now()
    for ranges in mail.acks { @acknowledge(ranges, now) }
    @sender.detect_losses(now, edit @events)
    @log_events()
    if @sender.is_finished() { return :delivered }
    if mail.is_closed { return :closed_by_caller }
    if @sender.is_abandoned(now) { return :abandoned }

    batch = @next_batch(now)
    @log_events()
    if not batch.is_empty() and @transmit(batch) is :closed | :malformed { return :socket_failed }

    if batch.size < max_batch {
      _ = arrival.wait_until(@sender.wake_time() - @now(), () => Inboxes.has_mail(key))
    }
  }

  fail :stopping
}

fn Download.acknowledge(edit self, ranges: [wire.AckRange], now: Duration) {
  @sender.acknowledge(ranges, now, edit @events) catch reason {
    // The rest are only counted, or a caller could fill the log with them.
    if @false_acks == 0 { @log("ignored_ack why={reason.name}") }
    @false_acks += 1
  }
}

fn Download.next_batch(edit self, now: Duration) -> List<Outgoing> {
  claim @sender.next_number == old @sender.next_number + result.size
  claim every index, packet in result { packet.number == old @sender.next_number + index }
  claim result.is_empty() or @sender.in_flight.size() <= @sender.window.size
  claim (old @events).is_prefix_of(@events)

  var batch = List<Outgoing>()
  while batch.size < max_batch and @sender.next_packet(now, edit @events) is some(packet) {
    batch.push(packet)
  }

  batch
}

// A packet that the system wouldn't take is as good as lost, and the Sender finds that out.
fn Download.transmit(edit self, batch: [Outgoing]) -> Udp.reply_all fails FileProblem {
  claim Udp.reply_all.calls.size <= 1
  claim never uses Udp except [Udp.reply_all]
  claim before Udp.reply_all(_, peer, _, sizes) {
    peer == old @key.peer and sizes.size == batch.size
  }

  contents = @file.read_chunks(batch.map(packet => packet.chunk), () => turns.wait())
  var datagrams = List<u8>(), sizes = List<Int>()
  for index, bytes in take contents {
    Outgoing { number, chunk, receipt } = batch[index]
    packet = wire.Data { run: @run, file_size: @file.size, number, receipt, chunk, bytes }
    start = datagrams.size
    wire.write(edit datagrams, @key.id, :data(packet))
    sizes.push(datagrams.size - start)
  }

  Udp.reply_all(@socket, @key.peer, datagrams, sizes)
}

fn Download.log_events(edit self) {
  claim Download.log.calls.size == old @events.size and @events.is_empty()
  claim every event in old @events { trace.describe(event) called }

  for event in @events { @log(trace.describe(event)) }
  @events.clear()
}

fn Download.log_problem(self, problem: FileProblem) {
  problem.log_if_unreadable()
  @log_end(problem.refusal().name)
}

fn Download.log_end(self, why: Str) {
  @log("end why={why} packets={@sender.next_number} ignored_acks={@false_acks}")
}

fn Download.log(self, line: LogLine) { Log.line("download={@run.hex(16)} at={@now()} {line}") }
