// Reads the server's one socket, and decides what each datagram is for.
import net
import tasks
import /share/wire { MaxDelay }
import ./cookies { Cookies }
import ./download
import ./inboxes { DownloadKey, Inboxes, Registry, Slot }
import ./refusal_log { Refusals, Tally }
import ./turns { Turns }

type Server { socket: read net.Socket, cookies: Cookies, network_secret: u64, max_delay: MaxDelay? }
type Admitted { slot: Slot, name: List<u8>, asked_delay: MaxDelay? }

// Returns when it's canceled, or if the socket fails.
pub fn serve(socket: net.Socket, root: Path, max_delay: MaxDelay?) {
  // A request writes nothing to the log unless it starts a download, or is within the limit.
  claim never uses Log except [
    download.Download.log,
    download.Download.log_problem,  // This comes once, as a download ends.
    refusal_log.record,
    refusal_log.report_count,
  ]

  server = Server {
    socket,
    cookies: Cookies.new(Clock.monotonic()),
    network_secret: u64(Random.below(Int.max_value())),
    max_delay,
  }

  with Inboxes = Registry.new(), Refusals = Tally.new(), Turns = turns.new() {
    tasks.cancel_when(() => server.run_downloads(root), () => refusal_log.report_every_second())

    // Every task has ended by now, so nothing can add to this count.
    refusal_log.report_count()
  }
}

// Each download has a task of its own, so a panic in one leaves the others running.
fn Server.run_downloads(self, root: Path) {
  // No caller can loosen the server's limit.
  claim before download.run(max_delay: limit) { is_within(limit, @max_delay) }

  // A full pool would stop reading acknowledgments, so it's the Registry that has the limit.
  tasks.workers<Admitted>(
    max_tasks: tasks.unlimited,
    limits: tasks.request_limits,
    () => @next_download(),
    admitted => {
      max_delay = stricter(@max_delay, admitted.asked_delay)
      download.run(@socket, root, admitted.slot, admitted.name, max_delay)
    },
  )
}

fn stricter(a: MaxDelay?, b: MaxDelay?) -> MaxDelay? {
  claim is_within(result, a) and is_within(result, b) and (result == a or result == b)

  if a is some(first) and b is some(second) { min(first, second) } else { a else b }
}

spec fn is_within(limit: MaxDelay?, bound: MaxDelay?) -> Bool {
  if bound is some(most) { limit is some(ms) and ms <= most } else { true }
}

// Handles datagrams until one of them starts a download.
fn Server.next_download(self) -> tasks.Next<Admitted> {
  var datagram = List<u8>()
  while tasks.yield_now() {
    datagram.clear()
    match Udp.receive(@socket, edit datagram, wire.max_datagram_size) {
      :ok(_, peer) => if take @handle(peer, datagram) is some(admitted) { return :ok(admitted) }
      :refused | :timed_out => {}
      :closed | :canceled | :malformed => break
    }
  }

  :done
}

fn Server.handle(self, peer: net.Peer, datagram: [u8]) -> Admitted? {
  wire.Message { id, body } = try wire.decode(datagram)
  key = DownloadKey { peer, id }
  match body {
    :request(cookie, asked_delay, name) => return Admitted {
      slot: try @admit(key, cookie),
      name,
      asked_delay,
    }
    :ack(ranges) => Inboxes.deliver_ack(key, ranges)
    :close => Inboxes.deliver_close(key)
    // Two servers that answered each other's replies would never stop.
    :challenge(_) | :data(_) | :refusal(_) => {}
  }

  none
}

fn Server.admit(self, key: DownloadKey, cookie: u64) -> Slot? {
  // Nothing starts until the caller has shown that it can receive at its address.
  claim if result is not none {
    key.peer.endpoint() is some(caller)
      and Cookies.verify(cookie: cookie, caller: caller, id: key.id) returned some(_)
  }

  caller = try key.peer.endpoint()
  now = Clock.monotonic()
  earliest_sent = @cookies.verify(cookie, caller, key.id, now) else {
    // If this is lost, the caller asks again.
    challenge = wire.encode(key.id, :challenge(@cookies.make(caller, key.id, now)))
    _ = Udp.reply(@socket, key.peer, challenge)
    return none
  }

  network = net.PeerKey.of(caller.address, @network_secret, is_public: true).network
  match Inboxes.open(key, network, earliest_sent) {
    :opened(slot) => slot
    :already_running | :already_finished => none
    :full => {
      download.refuse(@socket, key, :busy)
      none
    }
  }
}
