// The caller's side of a download: it puts chunks in order, and says which packets have arrived.
import ./wire { AckRange, AckRanges, Data }

// A caller acknowledges whenever no more packets are waiting, and after this many at the latest.
// Each range is then in several acknowledgments before newer ones push it out.
pub const packets_per_ack = 4

// A chunk that's further than this past the first missing one is dropped, which bounds memory. To
// the server that's a loss, so it slows down.
const max_ahead = 65_536

pub type Receiver {
  run: u64,
  pub readonly file_size: Size,
  next_chunk: Size = 0,
  ahead: Map<Size, List<u8>> = Map(),
  // These never overlap, and the one that a packet last fell in comes first. Ordering them by
  // number would leave out the late packets that the server most needs to hear of.
  ranges: List<AckRange> = [],
}

// `first` still has to be passed to `accept`.
pub fn Receiver.new(first: Data) -> Receiver {
  Receiver { run: first.run, file_size: first.file_size }
}

pub fn Receiver.is_complete(self) -> Bool { @next_chunk == wire.chunk_count(@file_size) }

// Ignores a packet that isn't part of this download.
pub fn Receiver.accept(edit self, take packet: Data) {
  Data { run, file_size, number, receipt, chunk, bytes } = take packet
  if run != @run or file_size != @file_size or chunk >= wire.chunk_count(file_size) { return }
  if bytes.size != wire.size_of_chunk(file_size, chunk) or chunk > @next_chunk + max_ahead {
    return
  }

  if chunk >= @next_chunk { @ahead[chunk] = bytes }
  @record(number, receipt)
}

fn Receiver.record(edit self, number: Size, receipt: u64) {
  var range = AckRange { first: number, last: number, receipt }
  if @ranges.find_where(held => held.first <= number <= held.last) is some(at) {
    range = @ranges.remove(at)
  }

  while @ranges.find_where(held => touches(held, range)) is some(at) {
    held = @ranges.remove(at)
    range = AckRange {
      first: min(held.first, range.first),
      last: max(held.last, range.last),
      receipt: held.receipt ^ range.receipt,
    }
  }

  @ranges.insert(0, range)
  @ranges.truncate(wire.max_ack_ranges)
}

fn touches(a: AckRange, b: AckRange) -> Bool { a.last + 1 == b.first or b.last + 1 == a.first }

// Returns the file's next bytes, if they have arrived.
pub fn Receiver.take_next(edit self) -> List<u8>? {
  bytes = try @ahead.swap_remove(@next_chunk)
  @next_chunk += 1
  bytes
}

// Returns none until a packet has been accepted.
pub fn Receiver.ack(self) -> AckRanges? { AckRanges.of(@ranges) }
