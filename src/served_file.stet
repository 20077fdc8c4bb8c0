// A file that's open for one download.
import io
import system
import /share/wire { Refusal }

pub type ServedFile { file: io.File, pub readonly size: Size, when_opened: io.Stat }

pub fn open(root: Path, name: [u8]) -> ServedFile fails Refusal {
  // `inside` marks the path, so that not even a link can lead out of the folder.
  claim before io.open(path) { root.inside(system.decode_file_name(name)) == path }

  path = root.inside(system.decode_file_name(name)) else fail :bad_name
  open_path(path) catch e { fail refusal_for(e) }
}

fn open_path(path: Path) -> ServedFile fails io.Error {
  file = io.open(path)
  stat = file.stat()
  if stat.kind is not :file { fail file.error(:not_file) }
  size = Size.of(stat.size) else fail file.error(:too_large)
  ServedFile { file, size, when_opened: stat }
}

// Fails if the file's size or modification time has changed since it was opened, so that a caller
// doesn't get a mix of two versions. A rewrite that keeps both goes unnoticed.
pub fn ServedFile.read_chunks(self, chunks: [Size]) -> List<List<u8>> fails Refusal {
  claim if succeeds { result.size == chunks.size }

  {
    contents = chunks.map(chunk => @read_chunk(chunk))

    // This comes after the reads, so that it also sees a change that was made during them.
    if @file.stat() != @when_opened { fail @file.error(:changed) }
    contents
  } catch e {
    fail refusal_for(e)
  }
}

fn ServedFile.read_chunk(self, chunk: Size) -> List<u8> fails io.Error {
  var bytes = List.filled(wire.size_of_chunk(@size, chunk), u8(0))
  if @file.read_at(chunk * wire.chunk_size, edit bytes) < bytes.size { fail @file.error(:changed) }
  bytes
}

fn refusal_for(error: io.Error) -> Refusal {
  match error.reason {
    :missing | :not_folder | :is_folder | :not_file => :not_found
    :invalid => :bad_name
    :changed => :changed
    :too_many => :busy
    :canceled => :stopping
    else => {
      Log.line("couldn't read {error}")
      :unreadable
    }
  }
}
