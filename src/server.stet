// Reads the server's one socket, and decides what each datagram is for.
import net
import tasks
import /share/wire
import ./cookies { Cookies }

// Returns when it's canceled, or if the socket fails.
pub fn serve(socket: net.Socket) {
  cookies = Cookies.new(Clock.monotonic())
  while tasks.yield_now() {
    var datagram = List<u8>()
    match Udp.receive(socket, edit datagram, wire.max_datagram_size) {
      :ok(_, peer) => handle_datagram(socket, cookies, peer, datagram)
      :refused | :timed_out => {}
      :closed | :canceled | :malformed => return
    }
  }
}

fn handle_datagram(socket: net.Socket, cookies: Cookies, peer: net.Peer, datagram: [u8]) {
  wire.Message { id, body } = wire.decode(datagram) else return
  caller = peer.endpoint() else return
  now = Clock.monotonic()
  match body {
    :request(cookie, _) => if not cookies.accepts(cookie, caller, id, now) {
      // If this is lost, the caller asks again.
      _ = Udp.reply(socket, peer, wire.encode(id, :challenge(cookies.make(caller, id, now))))
    }
    // Two servers that answered each other's replies would never stop.
    :challenge(_) | :data(_) | :refusal(_) => {}
    :ack(_) | :close => {}
  }
}
