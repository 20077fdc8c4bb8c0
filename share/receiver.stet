// The caller's side of a download: it puts chunks in order, and says which packets have arrived.
import ./wire { AckRange, AckRanges, Data }

// A caller acknowledges whenever no more packets are waiting, and after this many at the latest.
// Each range is then in several acknowledgments before newer ones push it out.
pub const packets_per_ack = 4

// A chunk that's further than this past the first missing one is dropped, which bounds memory. To
// the server that's a loss, so it slows down.
const max_ahead = 65_536

pub type Receiver {
  run: u64,
  pub readonly file_size: Size,
  next_chunk: Size = 0,
  ahead: Map<Size, List<u8>> = Map(),
  // These never overlap, and the one that a packet last fell in comes first. Ordering them by
  // number would leave out the late packets that the server most needs to hear of.
  ranges: List<AckRange> = [],
  // Every packet that `accept` hasn't ignored, and all that `take_next` has returned.
  kept: ProofOnly<List<Data>> = proof_only([]),
  given: ProofOnly<List<List<u8>>> = proof_only([]),
}
  claim @given.size == @next_chunk and @next_chunk <= wire.chunk_count(@file_size)
  claim every packet in @kept { is_of_download(packet, @run, @file_size) }
  // Chunks come out once each and in order, with the bytes that they arrived with.
  claim every chunk in 0..@given.size { carried(@kept, chunk, @given[chunk]) }
  claim every chunk, bytes in @ahead {
    @next_chunk <= chunk <= @next_chunk + max_ahead and carried(@kept, chunk, bytes)
  }
  // What has been kept is never dropped.
  claim every packet in @kept { packet.chunk < @next_chunk or @ahead.has(packet.chunk) }
  claim every range in @ranges { is_all_kept(range, @kept) }
  claim every range in @ranges { has_true_receipt(range, @kept) }
  claim @ranges.size <= wire.max_ack_ranges

spec fn is_of_download(packet: Data, run: u64, file_size: Size) -> Bool {
  start = packet.chunk * 1152
  packet.run == run
    and packet.file_size == file_size
    and (packet.chunk == 0 or start < file_size)
    and packet.bytes.size == min(file_size - start, 1152)
}

spec fn carried(packets: [Data], chunk: Int, bytes: [u8]) -> Bool {
  any packet in packets { packet.chunk == chunk and packet.bytes == bytes }
}

spec fn is_all_kept(range: AckRange, kept: [Data]) -> Bool {
  every number in range.first..=range.last {
    any packet in kept { packet.number == number }
  }
}

// Whatever marks the server made the packets' receipts from (src/receipts.stet), this is the
// receipt that it expects for the range.
spec fn has_true_receipt(range: AckRange, kept: [Data]) -> Bool {
  every marks: List<u64> {
    if every packet in kept {
      packet.receipt == receipt_for(marks, packet.number, packet.number)
    } {
      range.receipt == receipt_for(marks, range.first, range.last)
    }
  }
}

spec fn receipt_for(marks: [u64], first: Int, last: Int) -> u64 {
  (marks.get(first) else 0) ^ (marks.get(last + 1) else 0)
}

proof fn receipts_join(a: AckRange, b: AckRange) {
  require a.last + 1 == b.first or b.last + 1 == a.first

  claim every marks: List<u64> {
    receipt_for(marks, a.first, a.last) ^ receipt_for(marks, b.first, b.last)
      == receipt_for(marks, min(a.first, b.first), max(a.last, b.last))
  } by {
    middle_cancels(
      marks.get(a.first) else 0,
      marks.get(b.first) else 0,
      marks.get(b.last + 1) else 0,
    )
    middle_cancels(
      marks.get(b.first) else 0,
      marks.get(a.first) else 0,
      marks.get(a.last + 1) else 0,
    )
  }
}

proof fn middle_cancels(a: u64, b: u64, c: u64) {
  claim (a ^ b) ^ (b ^ c) == a ^ c and (b ^ c) ^ (a ^ b) == a ^ c
}

// `first` still has to be passed to `accept`.
pub fn Receiver.new(first: Data) -> Receiver {
  claim result.run == first.run and result.file_size == first.file_size
  claim result.kept.is_empty() and result.given.is_empty()

  Receiver { run: first.run, file_size: first.file_size }
}

pub fn Receiver.is_complete(self) -> Bool {
  claim result == (@given.size > 0 and @given.size * 1152 >= @file_size)

  @next_chunk == wire.chunk_count(@file_size)
}

// Ignores a packet that isn't part of this download. Returns true if it kept a new chunk.
pub fn Receiver.accept(edit self, take packet: Data) -> ignorable Bool {
  claim result
    == (@kept != old @kept and every earlier in old @kept { earlier.chunk != (old packet).chunk })
  claim if is_of_download(old packet, @run, @file_size)
      and (old packet).chunk <= @given.size + 65_536 {
    @kept == old @kept + [old packet]
      and @ranges.first() is some(range)
      and range.first <= (old packet).number <= range.last
  } else {
    identical(self, old self)
  }

  claim @given == old @given and @run == old @run and @file_size == old @file_size

  Data { run, file_size, number, receipt, chunk, bytes } = take packet
  if run != @run or file_size != @file_size or chunk >= wire.chunk_count(file_size) { return false }
  if bytes.size != wire.size_of_chunk(file_size, chunk) or chunk > @next_chunk + max_ahead {
    return false
  }

  prove if chunk < @next_chunk { carried(@kept, chunk, @given[chunk]) }
  is_new = chunk >= @next_chunk and @ahead.put(chunk, bytes) is none
  @kept = proof_only(@kept + [old packet])
  @record(number, receipt)
  is_new
}

fn Receiver.record(edit self, number: Size, receipt: u64) {
  proved require any packet in @kept { packet.number == number and packet.receipt == receipt }

  claim identical(self, Receiver { ..old self, ranges: @ranges })
  claim @ranges.first() is some(range) and range.first <= number <= range.last

  var range = AckRange { first: number, last: number, receipt }
  if @ranges.find_where(held => held.first <= number <= held.last) is some(at) {
    range = @ranges.remove(at)
  }

  while @ranges.find_where(held => touches(held, range)) is some(at) {
    invariant range.first <= number <= range.last and is_all_kept(range, @kept)
    invariant has_true_receipt(range, @kept)
    invariant every held in @ranges { is_all_kept(held, @kept) and has_true_receipt(held, @kept) }

    held = @ranges.remove(at)
    proof receipts_join(held, range)
    range = AckRange {
      first: min(held.first, range.first),
      last: max(held.last, range.last),
      receipt: held.receipt ^ range.receipt,
    }
  }

  @ranges.insert(0, range)
  @ranges.truncate(wire.max_ack_ranges)
}

fn touches(a: AckRange, b: AckRange) -> Bool { a.last + 1 == b.first or b.last + 1 == a.first }

// Returns the file's next bytes, if they have arrived.
pub fn Receiver.take_next(edit self) -> List<u8>? {
  claim (result is not none) == any packet in @kept { packet.chunk == old @given.size }
  claim @given == if result is some(bytes) { old @given + [bytes] } else { old @given }
  claim @kept == old @kept and @ranges == old @ranges
  claim @run == old @run and @file_size == old @file_size

  bytes = try @ahead.swap_remove(@next_chunk)
  @next_chunk += 1
  @given = proof_only(@given + [bytes])
  bytes
}

// Returns none until a packet has been accepted.
pub fn Receiver.ack(self) -> AckRanges? {
  claim if result is some(ranges) {
    ranges == @ranges
      and every range in ranges { is_all_kept(range, @kept) and has_true_receipt(range, @kept) }
  } else {
    @ranges.is_empty()
  }

  AckRanges.of(@ranges)
}

// If the packets told the truth about a file, then what came out is exactly that file.
pub proof fn gives_the_file(receiver: Receiver, file: [u8]) {
  require receiver.is_complete() and receiver.file_size == file.size
  require every packet in receiver.kept { packet.bytes == chunk_of(file, packet.chunk) }

  claim receiver.given.flat_map(bytes => bytes) == file

  chunks_join(receiver.given, file)
}

spec fn chunk_of(file: [u8], chunk: Int) -> [u8] {
  if chunk < 0 { return [] }
  file[min(chunk * 1152, file.size)..min((chunk + 1) * 1152, file.size)]
}

proof fn chunks_join(chunks: [List<u8>], file: [u8]) {
  require every chunk in 0..chunks.size { chunks[chunk] == chunk_of(file, chunk) }

  claim chunks.flat_map(bytes => bytes) == file[..min(chunks.size * 1152, file.size)]

  if chunks.size > 0 { chunks_join(chunks[..chunks.size - 1], file) }
}
