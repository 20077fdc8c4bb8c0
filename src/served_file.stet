// A file that's open for one download, which gets one version of it or a refusal.
//
// Its stamp is looked at after each read. Deleting the file, or renaming another over it, must not
// end the download. So then the chunks that were given out are read again, in case a write came
// too.
import io
import system
import /share/wire
import ./file_problem { FileProblem }
import ./given { Given }
import ./stamp { Stamp }

// This many bytes are read again with each batch, so that a large file doesn't stall its download.
const reread_step = 256 * wire.chunk_size

// The last chunk waits for the rest to be read again, so then a turn takes about a millisecond.
const last_reread_step = 8 * reread_step

pub type ServedFile { file: io.File, pub readonly size: Size, stamp: Stamp, given: Given }

pub fn open(root: Path, name: [u8]) -> ServedFile fails FileProblem {
  // `inside` marks the path, so that not even a link can lead out of the folder.
  claim before io.open(path) { root.inside(system.decode_file_name(name)) == path }

  // The file really ends at the size that its caller is told.
  claim if succeeds { io.File.read_at(at: result.size) returned 0 }

  file = open_regular_file(root, name) catch error { fail :failed(error) }
  stamp = Stamp.new(file)
  size = Size.of(stamp.size) else fail :failed(file.error(:too_large))

  // Some of procfs's files give nothing to a read that's too short for their contents.
  var beyond = [u8(0); wire.chunk_size]
  excess = file.read_at(size, edit beyond) catch error { fail :failed(error) }
  if excess > 0 {
    fail if Stamp.new(file) == stamp { :over_listed_size(file.name) } else { :changed }
  }

  ServedFile { file, size, stamp, given: Given.new() }
}

fn open_regular_file(root: Path, name: [u8]) -> io.File fails io.Error {
  path = root.inside(system.decode_file_name(name)) else fail io.error(root, :invalid)
  file = io.open(path)
  if file.stat().kind is not :file { fail file.error(:not_file) }
  file
}

// Fails if the file has been written to. Chunks have to be read for the first time in order. If
// this takes long, it calls `pause` to let other work go on, which returns false to stop it.
pub fn ServedFile.read_chunks(edit self, chunks: [Size], pause: fn() -> Bool) -> List<List<u8>>
    fails FileProblem {
  claim if succeeds { result.size == chunks.size }

  // Nobody can have the whole file while a write may still be hiding behind a deletion.
  claim if succeeds and @is_all_given() { @given.reread_size() is none }

  contents = @read_together(chunks)
  for index, chunk in chunks { @given.add(chunk, contents[index]) }
  @check_stamp()

  // Reading again goes on beside the download, a step with each batch, but the last chunk waits.
  @reread_one_step()
  while @is_all_given() and @is_rereading() {
    if not pause() { fail :stopping }
    @reread_one_step()
  }

  @given.forget_matched_resends()
  contents
}

fn ServedFile.is_all_given(self) -> Bool { @given.size() == @size }

fn ServedFile.is_rereading(self) -> Bool { @given.reread_size() is not none }

// Chunks that follow one another take just one call of the system.
fn ServedFile.read_together(self, chunks: [Size]) -> List<List<u8>> fails FileProblem {
  claim if succeeds { result.size == chunks.size }

  var contents = List<List<u8>>()
  while chunks.get(contents.size) is some(first) {
    var count = 1
    while chunks.get(contents.size + count) == first + count { count += 1 }
    start = first * wire.chunk_size
    bytes = @read_bytes(start, min(count * wire.chunk_size, @size - start))
    for index in 0..count {
      part = bytes[index * wire.chunk_size..]
      contents.push(copy part[..wire.size_of_chunk(@size, first + index)])
    }
  }

  contents
}

fn ServedFile.reread_one_step(edit self) fails FileProblem {
  start = @given.reread_size() else return
  step = if @is_all_given() { last_reread_step } else { reread_step }
  @given.compare(@read_bytes(start, min(@given.size() - start, step)))
  @check_stamp()
}

// This comes after a read, so that it also sees a change that was made during it.
fn ServedFile.check_stamp(edit self) fails FileProblem {
  match @stamp.change_in(@file) {
    :untouched => {}
    :relinked(latest) => {
      @stamp = latest
      @given.start_rereading()
    }
    :altered => fail :changed
  }
}

fn ServedFile.read_bytes(self, start: Size, size: Size) -> List<u8> fails FileProblem {
  var bytes = List.filled(size, u8(0))
  count = @file.read_at(start, edit bytes) catch error { fail :failed(error) }
  if count < size { fail :changed }
  bytes
}
