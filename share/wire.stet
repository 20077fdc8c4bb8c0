// The protocol's messages, and their bytes. Each datagram holds one message.
import cursor { Cursor }

// This fits IPv6's smallest MTU, so that no datagram has to be fragmented.
pub const max_datagram_size = 1232

const magic: [u8] = ['F', 'S', 1]

// A caller picks one at random for each download, and every message carries it.
pub type DownloadId = distinct u64

pub type Body = request(cookie: u64, name: List<u8>) | challenge(cookie: u64)

pub data Message { id: DownloadId, body: Body }

table Kind  | code: u8 {
  request   | 1
  challenge | 2
}

type Malformed {}

pub fn encode(id: DownloadId, body: Body) -> List<u8> {
  match body {
    :request(cookie, name) => concat([header(:request, id), cookie.be_bytes(), name])
    :challenge(cookie) => concat([header(:challenge, id), cookie.be_bytes()])
  }
}

fn header(kind: Kind, id: DownloadId) -> List<u8> {
  concat([magic, [kind.code], u64(id).be_bytes()])
}

// Returns none for anything that isn't exactly one message.
pub fn decode(datagram: [u8]) -> Message? {
  var input = cursor.new(try datagram.strip_prefix(magic))
  message = read_message(edit input) catch _ { return none }
  if input.is_at_end() { message } else { none }
}

fn read_message(edit input: Cursor) -> Message {
  code = input.u8()
  kind = Kind.all.first_where(kind => kind.code == code) else fail Malformed {}
  id = DownloadId(input.be64())
  body: Body = match kind {
    :request => :request(input.be64(), read_rest(edit input))
    :challenge => :challenge(input.be64())
  }

  Message { id, body }
}

fn read_rest(edit input: Cursor) -> List<u8> { copy input.bytes(input.remaining()) }
