// The protocol's messages, and their bytes. Each datagram holds one message.
import crc
import cursor { Cursor }

// This fits IPv6's smallest MTU, so that no datagram has to be fragmented.
pub const max_datagram_size = 1232

// Every chunk of a file has this many bytes, apart from the last.
pub const chunk_size = 1152

pub const max_ack_ranges = 16

const magic: [u8] = ['F', 'S']

const checksum_size = 8

// A checked message ends with a checksum of the rest. Older callers send plain ones.
pub table Version | code: u8 {
  plain           | 1
  checked         | 2
}

// A caller picks a number at random for each download, and every message carries it. The version is
// part of the id, so a checked message that's damaged into a plain one isn't for the same download.
pub data DownloadId { number: u64, version: Version }

// How many milliseconds of queueing a download may cause before it backs off.
pub type MaxDelay = Int where 5 <= it <= 1000

// One chunk of a file, in a numbered packet. A resend has the same chunk under a new number.
pub data Data {
  // The server picks this at random when it opens the file. A repeated request can open it again,
  // and by then it may have changed.
  run: u64,
  file_size: Size,
  number: Size,
  receipt: u64,
  chunk: Size,
  bytes: List<u8>,
}

// Says that the packets from `first` to `last` have all arrived. `receipt` is the XOR of theirs.
pub data AckRange { first: Size, last: Size, receipt: u64 } where first <= last

pub type AckRanges = List<AckRange> where 1 <= it.size <= max_ack_ranges

pub table Refusal | code: u8 | message: LogLine {
  not_found       | 1        | "there's no such file"
  bad_name        | 2        | "that name isn't allowed"
  busy            | 3        | "the server has too many downloads"
  unreadable      | 4        | "the server couldn't read the file"
  changed         | 5        | "the file changed during the download"
  stopping        | 6        | "the server is shutting down"
}

pub type Body =
  | request(cookie: u64, max_delay: MaxDelay?, name: List<u8>)
  | challenge(cookie: u64)
  | data(Data)
  | ack(AckRanges)
  | refusal(Refusal)
  | close

pub data Message { id: DownloadId, body: Body }

table Kind        | code: u8 {
  request         | 1
  challenge       | 2
  data            | 3
  ack             | 4
  refusal         | 5
  close           | 6
  limited_request | 7
}

type Malformed {}

// A name can take all that's left of a checked request.
pub fn max_name_size(max_delay: MaxDelay?) -> Size {
  nameless = encode(DownloadId { number: 0, version: :checked }, :request(0, max_delay, []))
  max_datagram_size - nameless.size
}

// An empty file has one empty chunk, so that there's a packet to carry its size.
pub fn chunk_count(file_size: Size) -> Size { max(file_size.ceil_div(chunk_size), 1) }

pub fn size_of_chunk(file_size: Size, chunk: Size) -> Size {
  require chunk < chunk_count(file_size)

  min(file_size - chunk * chunk_size, chunk_size)
}

pub fn encode(id: DownloadId, body: Body) -> List<u8> {
  var out = List<u8>()
  write(edit out, id, body)
  out
}

// Adds a message to the end of `out`.
pub fn write(edit out: List<u8>, id: DownloadId, body: Body) {
  start = out.size
  match body {
    :request(cookie, max_delay, name) => {
      write_header(edit out, if max_delay is none { :request } else { :limited_request }, id)
      out.put_be64(cookie)
      if max_delay is some(ms) { out.put_be64(u64(ms)) }
      out.extend(name)
    }
    :challenge(cookie) => {
      write_header(edit out, :challenge, id)
      out.put_be64(cookie)
    }
    :data(Data { run, file_size, number, receipt, chunk, bytes }) => {
      write_header(edit out, :data, id)
      for field in [run, u64(file_size), u64(number), receipt, u64(chunk)] { out.put_be64(field) }
      out.extend(bytes)
    }
    :ack(ranges) => {
      write_header(edit out, :ack, id)
      for range in ranges {
        for field in [u64(range.first), u64(range.last), range.receipt] { out.put_be64(field) }
      }
    }
    :refusal(refusal) => {
      write_header(edit out, :refusal, id)
      out.push(refusal.code)
    }
    :close => write_header(edit out, :close, id)
  }

  if id.version is :checked { add_checksum(edit out, start) }
}

fn checksum_of(covered: [u8]) -> [u8; checksum_size] { crc.crc64(0, covered).be_bytes() }

// Ends the message that begins at `start`.
fn add_checksum(edit out: List<u8>, start: Size) { out.extend(checksum_of(out[start..])) }

// Returns the rest of a message, or none if its checksum is wrong.
fn strip_checksum(message: [u8]) -> [u8]? {
  covered = try message.slice(0, message.size - checksum_size)
  message.strip_suffix(checksum_of(covered))
}

fn write_header(edit out: List<u8>, kind: Kind, id: DownloadId) {
  out.extend(magic)
  out.push(id.version.code)
  out.push(kind.code)
  out.put_be64(id.number)
}

// Returns none for anything that isn't exactly one message, or has the wrong checksum.
pub fn decode(datagram: [u8]) -> Message? {
  claim if result is some(message) and message.id.version is :checked {
    datagram.size >= 8
      and datagram.be64(datagram.size - 8) == crc.crc64(0, datagram[..datagram.size - 8])
  }

  code = try datagram.get(magic.size)
  version = try Version.all.first_where(version => version.code == code)
  covered = if version is :checked { try strip_checksum(datagram) } else { datagram }
  var input = cursor.new(try covered.strip_prefix(magic)?.strip_prefix([code]))
  message = read_message(edit input, version) catch _ { return none }
  if input.is_at_end() { message } else { none }
}

fn read_message(edit input: Cursor, version: Version) -> Message {
  code = input.u8()
  kind = Kind.all.first_where(kind => kind.code == code) else fail Malformed {}
  id = DownloadId { number: input.be64(), version }
  body: Body = match kind {
    :request => :request(input.be64(), none, read_rest(edit input))
    :limited_request => :request(input.be64(), read_max_delay(edit input), read_rest(edit input))
    :challenge => :challenge(input.be64())
    :data => :data(read_data(edit input))
    :ack => :ack(read_ranges(edit input))
    :refusal => :refusal(read_refusal(edit input))
    :close => :close
  }

  Message { id, body }
}

fn read_data(edit input: Cursor) -> Data {
  Data {
    run: input.be64(),
    file_size: read_size(edit input),
    number: read_size(edit input),
    receipt: input.be64(),
    chunk: read_size(edit input),
    bytes: read_rest(edit input),
  }
}

fn read_ranges(edit input: Cursor) -> AckRanges {
  var ranges = List<AckRange>()
  while not input.is_at_end() {
    first = read_size(edit input)
    last = read_size(edit input)
    if first > last { fail Malformed {} }
    ranges.push(AckRange { first, last, receipt: input.be64() })
  }

  AckRanges.of(ranges) else fail Malformed {}
}

fn read_refusal(edit input: Cursor) -> Refusal {
  code = input.u8()
  Refusal.all.first_where(refusal => refusal.code == code) else fail Malformed {}
}

fn read_max_delay(edit input: Cursor) -> MaxDelay {
  MaxDelay.of(read_size(edit input)) else fail Malformed {}
}

fn read_size(edit input: Cursor) -> Size { Size.of(input.be64()) else fail Malformed {} }

fn read_rest(edit input: Cursor) -> List<u8> { copy input.bytes(input.remaining()) }
