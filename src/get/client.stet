// Fetches one file from a server.
import net
import tasks
import /share/receiver { Receiver }
import /share/wire { Body, Data, DownloadId, MaxDelay, Refusal }

// This is how long to wait for a first packet, and after that for a new chunk.
const max_wait = 1m
const first_retry = 500ms
const longest_retry = 8s

// A socket that's connected to the server, and the id of this download.
pub type Client { socket: net.Socket, id: DownloadId }
  // Nothing goes out or is taken in without a checksum.
  claim @id.version is :checked

pub type Problem = refused(Refusal) | no_server | silence | stalled | socket_failed | interrupted

pub Problem is Shown {
  fn text(self) -> LogLine {
    match self {
      :refused(refusal) => refusal.message
      :no_server => "no server is listening there"
      :silence => "the server has been silent for a minute"
      :stalled => "nothing new has arrived for a minute"
      :socket_failed => "the socket failed"
      :interrupted => "interrupted"
    }
  }
}

pub fn Client.new(take socket: net.Socket) -> Client {
  number = Random.bytes(8).be64(0) else panic("there are 8 bytes")
  Client { socket, id: DownloadId { number, version: :checked } }
}

// Asks until the file begins to arrive, and returns its first packet.
pub fn Client.request(self, name: [u8], max_delay: MaxDelay?) -> Data fails Problem {
  give_up_at = Clock.monotonic() + max_wait
  var cookie = u64(0), wait = first_retry
  while Clock.monotonic() < give_up_at {
    @send(:request(cookie, max_delay, copy name))
    retry_at = min(Clock.monotonic() + wait, give_up_at)
    wait = min(wait * 2, longest_retry)
    while @receive(retry_at, is_started: false) is some(body) {
      match body {
        :data(packet) => return packet
        :refusal(refusal) => fail :refused(refusal)
        :challenge(given) if given != cookie => {
          cookie = given
          break
        }
        :challenge(_) | :request(_, _, _) | :ack(_) | :close => {}
      }
    }
  }

  fail :silence
}

// Passes the file's bytes to `add`, in order.
pub fn Client.receive_file<E>(self, first: Data, add: fn([u8]) fails E) fails Problem | E {
  claim if succeeds { last Receiver.is_complete returned true }

  var download = Receiver.new(first), packet = copy first, unacknowledged = 0
  var give_up_at = Clock.monotonic() + max_wait
  loop {
    is_new = download.accept(packet)
    unacknowledged += 1
    while download.take_next() is some(bytes) { add(bytes) }
    if download.is_complete() { return @acknowledge(download) }

    now = Clock.monotonic()
    if is_new { give_up_at = now + max_wait }
    if now >= give_up_at { fail :stalled }

    waiting = @waiting_packet()
    if waiting is none or unacknowledged >= receiver.packets_per_ack {
      @acknowledge(download)
      unacknowledged = 0
    }

    // The minute runs from the last new chunk. If a packet has come since then, the server wasn't
    // silent for all of it, and most likely isn't hearing the acknowledgments.
    packet = waiting
      else @next_packet(give_up_at)
      else fail if is_new { :silence } else { :stalled }
  }
}

// Frees the download's place on the server, which would otherwise wait a minute if the last
// acknowledgment was lost or the download failed.
pub fn Client.close(self) { as_cleanup(() => @send(:close)) }

fn Client.acknowledge(self, download: Receiver) {
  if download.ack() is some(ranges) { @send(:ack(ranges)) }
}

// A message that can't be sent is as good as lost, which the protocol allows for.
fn Client.send(self, body: Body) { _ = Udp.write(@socket, wire.encode(@id, body)) }

// Returns none at the deadline.
fn Client.next_packet(self, deadline: MonotonicTime) -> Data? fails Problem {
  loop {
    if packet_in(try @receive(deadline, is_started: true)) is some(packet) { return packet }
  }
}

// Returns a packet that has already arrived.
fn Client.waiting_packet(self) -> Data? fails Problem {
  if not tasks.yield_now() { fail :interrupted }
  var datagram = List<u8>()
  :ok(_, _) = Udp.receive_now(@socket, edit datagram, wire.max_datagram_size) else return none
  packet_in(try @decode(datagram))
}

fn packet_in(take body: Body) -> Data? fails Problem {
  match take body {
    :data(packet) => packet
    :refusal(refusal) => fail :refused(refusal)
    :challenge(_) | :request(_, _, _) | :ack(_) | :close => none
  }
}

// Returns this download's next message, or none at the deadline.
fn Client.receive(self, deadline: MonotonicTime, is_started: Bool) -> Body? fails Problem {
  while Clock.monotonic() < deadline {
    var datagram = List<u8>()
    arrival = tasks.limit_waits(
      deadline - Clock.monotonic(),
      () => Udp.receive(@socket, edit datagram, wire.max_datagram_size),
    )
    if tasks.is_canceled() { fail :interrupted }
    match arrival {
      :ok(_, _) => if @decode(datagram) is some(body) { return body }
      // Anyone can forge this report, so it doesn't end a download that's under way.
      :refused => if not is_started { fail :no_server }
      :timed_out | :canceled => break
      :closed | :malformed => fail :socket_failed
    }
  }

  none
}

fn Client.decode(self, datagram: [u8]) -> Body? {
  // Only someone who has seen the download's id can add to it or end it.
  claim if result is some(found) {
    wire.decode(datagram) == wire.Message { id: @id, body: found }
  }

  wire.Message { id, body } = try wire.decode(datagram)
  if id == @id { body } else { none }
}
