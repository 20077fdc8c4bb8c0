// A file that's open for one download, which gets one version of it or a refusal.
//
// Every write moves a file's change time, and no program can put that back. But deleting the file
// or renaming another over it moves it too, and must not end the download. Those also change the
// count of links, and then the chunks that were given out are read again, in case a write came with
// them.
import file_details
import io
import system { FileTime }
import tasks
import /share/wire
import ./file_problem { FileProblem }
import ./keyed_hash { KeyedHash }

// This many bytes are read again with each batch, so that a large file doesn't stall its download.
const reread_step = 256 * wire.chunk_size

// The last chunk waits for the rest to be read again, so then a turn takes about a millisecond.
const last_reread_step = 8 * reread_step

pub type ServedFile {
  file: io.File,
  pub readonly size: Size,
  stamp: Stamp,
  // With a checksum that anyone can work out, such as a CRC, some files' versions all look alike.
  hash: KeyedHash,
  // The hashes of the chunks that have been given out again since the file was last known to match.
  resent: Map<Size, u64> = Map(),
  given: Prefix = Prefix {},
  reread: Prefix? = none,  // This is catching up with `given`, and has to equal it when it does.
}

// What the system records of changes to a file. Reading the file changes none of it.
type Stamp { size: Int, modified: FileTime, changed: FileTime, links: Int }

// Stands for the contents of a file's first `size` bytes, by the XOR of its chunks' hashes.
type Prefix { size: Size = 0, checksum: u64 = 0 }

fn Prefix.add(edit self, size: Size, hash: u64) {
  @checksum ^= hash
  @size += size
}

pub fn open(root: Path, name: [u8]) -> ServedFile fails FileProblem {
  // `inside` marks the path, so that not even a link can lead out of the folder.
  claim before io.open(path) { root.inside(system.decode_file_name(name)) == path }

  // The file really ends at the size that its caller is told.
  claim if succeeds { io.File.read_at(at: result.size) returned 0 }

  {
    path = root.inside(system.decode_file_name(name)) else fail io.error(root, :invalid)
    file = io.open(path)
    if file.stat().kind is not :file { fail file.error(:not_file) }
    stamp = stamp_of(file)
    size = Size.of(stamp.size) else fail file.error(:too_large)

    // Some of procfs's files give nothing to a read that's too short for their contents.
    var beyond = [u8(0); wire.chunk_size]
    if file.read_at(size, edit beyond) > 0 {
      if stamp_of(file) != stamp { fail FileProblem.changed }
      fail FileProblem.over_listed_size(file.name)
    }

    ServedFile { file, size, stamp, hash: KeyedHash.new() }
  } catch io.Error(error) {
    fail :failed(error)
  }
}

fn stamp_of(file: io.File) -> Stamp fails FileProblem {
  metadata = file_details.metadata_of(file) catch error { fail :failed(error) }
  Stamp {
    size: metadata.size,
    modified: metadata.modified,
    changed: metadata.changed,
    links: metadata.links,
  }
}

// Fails if the file has been written to. Chunks have to be read for the first time in order. If
// this takes long, it calls `pause` to let other work go on, which returns false to stop it.
pub fn ServedFile.read_chunks(edit self, chunks: [Size], pause: fn() -> Bool) -> List<List<u8>>
    fails FileProblem {
  claim if succeeds { result.size == chunks.size }

  // Nobody can have the whole file while a write may still be hiding behind a deletion.
  claim if succeeds and @is_all_given() { @reread is none }

  contents = @read_together(chunks)
  for index, chunk in chunks { @record(chunk, contents[index]) }

  // This comes after the reads, so that it also sees a change that was made during them.
  @check_stamp()
  while @reread is not none {
    @continue_rereading()
    @check_stamp()
    if not @is_all_given() { break }
    if @reread is not none and not pause() { fail :stopping }
  }

  if @reread is none { @resent.clear() }
  contents
}

fn ServedFile.is_all_given(self) -> Bool { @given.size == @size }

// Chunks that follow one another take just one call of the system.
fn ServedFile.read_together(self, chunks: [Size]) -> List<List<u8>> fails FileProblem {
  claim if succeeds { result.size == chunks.size }

  var contents = List<List<u8>>()
  while chunks.get(contents.size) is some(first) {
    var count = 1
    while chunks.get(contents.size + count) == first + count { count += 1 }
    start = first * wire.chunk_size
    bytes = @read_bytes(start, min(count * wire.chunk_size, @size - start))
    for index in 0..count {
      part = bytes[index * wire.chunk_size..]
      contents.push(copy part[..wire.size_of_chunk(@size, first + index)])
    }
  }

  contents
}

// Remembers that a chunk has been given out with these bytes.
fn ServedFile.record(edit self, chunk: Size, bytes: [u8]) fails FileProblem {
  start = chunk * wire.chunk_size
  if start > @given.size { panic("a chunk was skipped") }
  hash = @hash.of_numbered(chunk, bytes)
  if start + bytes.size > @given.size {
    @given.add(bytes.size, hash)
  } else if @resent.get_or_insert(chunk, hash) != hash {
    fail :changed
  }
}

fn ServedFile.check_stamp(edit self) fails FileProblem {
  if stamp_of(@file) == @stamp { return }

  // The system sets the count of links and the change time one after the other, and a deletion
  // that's seen in between looks like a write.
  _ = tasks.sleep(1ms)
  stamp = stamp_of(@file)
  is_relinked =
    stamp.links != @stamp.links and stamp.size == @stamp.size and stamp.modified == @stamp.modified
  if not is_relinked { fail :changed }
  @stamp = stamp
  @reread = Prefix {}
}

fn ServedFile.continue_rereading(edit self) fails FileProblem {
  var reread = @reread else return
  step = if @is_all_given() { last_reread_step } else { reread_step }
  contents = @read_bytes(reread.size, min(@given.size - reread.size, step))
  for bytes in contents.chunks(wire.chunk_size) {
    chunk = reread.size / wire.chunk_size
    hash = @hash.of_numbered(chunk, bytes)
    if @resent.get(chunk) is some(sent) and sent != hash { fail :changed }
    reread.add(bytes.size, hash)
  }

  if reread.size == @given.size and reread != @given { fail :changed }
  @reread = if reread == @given { none } else { reread }
}

fn ServedFile.read_bytes(self, start: Size, size: Size) -> List<u8> fails FileProblem {
  var bytes = List.filled(size, u8(0))
  count = @file.read_at(start, edit bytes) catch error { fail :failed(error) }
  if count < size { fail :changed }
  bytes
}
