// Remembers, by their hashes, the chunks that a download has been given, so that they can be
// compared with the file as it is later. It does no input or output.
import /share/wire
import ./file_problem { FileProblem }
import ./keyed_hash { KeyedHash }

pub type Given {
  // With a hash that anyone can work out, such as a CRC, some files' versions all look alike.
  hash: KeyedHash,
  all: Prefix = Prefix {},
  // The hashes of the chunks that have been given out again since the file was last known to match.
  resent: Map<Size, u64> = Map(),
  reread: Prefix? = none,  // This is catching up with `all`, and has to equal it when it does.
}

// Stands for the contents of a file's first `size` bytes, by the XOR of its chunks' hashes.
type Prefix { size: Size = 0, digest: u64 = 0 }

fn Prefix.add(edit self, size: Size, hash: u64) {
  @digest ^= hash
  @size += size
}

pub fn Given.new() -> Given { Given { hash: KeyedHash.new() } }

// How many of the file's bytes have been given out.
pub fn Given.size(self) -> Size { @all.size }

// How many of those have been read again, or none if the file is known to match.
pub fn Given.reread_size(self) -> Size? {
  claim (result is none) == (@reread is none)

  @reread?.size
}

// Chunks have to be added for the first time in order.
pub fn Given.add(edit self, chunk: Size, bytes: [u8]) fails FileProblem {
  start = chunk * wire.chunk_size
  if start > @all.size { panic("a chunk was skipped") }
  hash = @hash.of_numbered(chunk, bytes)
  if start + bytes.size > @all.size {
    @all.add(bytes.size, hash)
  } else if @resent.get_or_insert(chunk, hash) != hash {
    fail :changed
  }
}

// The file may have changed, so all that was given has to be compared with it, from the start.
pub fn Given.start_rereading(edit self) { @reread = Prefix {} }

// `contents` is the file's next whole chunks, from `reread_size` on.
pub fn Given.compare(edit self, contents: [u8]) fails FileProblem {
  var reread = @reread else panic("it's being read again")
  for bytes in contents.chunks(wire.chunk_size) {
    chunk = reread.size / wire.chunk_size
    hash = @hash.of_numbered(chunk, bytes)
    if @resent.get(chunk) is some(sent) and sent != hash { fail :changed }
    reread.add(bytes.size, hash)
  }

  if reread.size == @all.size and reread != @all { fail :changed }
  @reread = if reread == @all { none } else { reread }
}

// Once the file is known to match, the resends were the same as the first copies.
pub fn Given.forget_matched_resends(edit self) {
  if @reread is none { @resent.clear() }
}
