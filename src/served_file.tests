import crc
import file_details
import system { FakeDisk }
import tasks
import ./turns { Turns }

with Fs, Disk, FileInfo, FileControl = FakeDisk.new(), Turns = turns.new()

fn ServedFile.read(edit self, chunks: [Size]) -> List<List<u8>> {
  @read_chunks(chunks, () => turns.wait())
}

// A file that's being served, and another program that has had it open from the start.
type Bench {
  served: ServedFile,
  other: io.File,
  versions: List<List<u8>>,  // everything that the file has ever held
  got: List<List<u8>> = [],  // the chunks that have been read, in order
}

// The file has a second name, so it can lose two.
fn Bench.new(chunk_count: Size) -> Bench {
  contents = List.filled(chunk_count * wire.chunk_size - 1, u8(0))
  io.make_folders("files")
  io.save("files/f", contents)
  file_details.make_hard_link("files/f", "files/alias")
  Bench { served: open("files", "f"), other: io.open_to_write("files/f"), versions: [contents] }
}

fn Bench.write(edit self, chunk: Size) { @overwrite(chunk, [u8.wrap(@versions.size)]) }

// Leaves the size and the modification time as they were.
fn Bench.overwrite(edit self, chunk: Size, bytes: [u8]) {
  _ = tasks.sleep(10ms)
  before = file_details.metadata_of(@other)
  @other.write_at(chunk * wire.chunk_size, bytes)
  file_details.set_metadata(@other, modified: before.modified)
  @versions.push(@other.read_all())
}

fn Bench.read_next(edit self) { @got.append(@served.read([@got.size])) }

fn Bench.is_complete(self) -> Bool { @got.size == wire.chunk_count(@served.size) }

fn Bench.read_rest(edit self) {
  while not @is_complete() { @read_next() }
}

type Chunk = Int where 0 <= it < 4

type Step = read_next | resend(Chunk) | write(Chunk) | delete_alias | rename_over | read_elsewhere

test "whatever happens to a file, its reader gets one version or is told" (steps: List<Step>) {
  var bench = Bench.new(4), is_hidden = false, is_unseen = false
  for step in steps + [:read_next, :read_next, :read_next, :read_next] {
    _ = tasks.sleep(10ms)
    links = file_details.metadata_of(bench.other).links
    var wanted: Size? = none
    match step {
      :read_next => wanted = bench.got.size
      :resend(chunk) => if chunk < bench.got.size { wanted = chunk }
      :write(chunk) => {
        bench.write(chunk)
        is_unseen = true
      }
      :delete_alias => if io.exists("files/alias") { io.remove("files/alias") }
      :rename_over => io.save("files/f", "newer")
      :read_elsewhere => _ = bench.other.read_all()
    }

    if file_details.metadata_of(bench.other).links != links { is_hidden = true }
    chunk = wanted else continue
    contents = bench.served.read([chunk]) catch problem {
      expect problem == :changed and bench.versions.size > 1
      return
    }

    // Only the loss of a name since the last read can hide a write.
    expect is_hidden or not is_unseen
    is_hidden = false
    is_unseen = false

    // A caller may keep either copy of a chunk.
    if chunk < bench.got.size {
      expect contents == [bench.got[chunk]]
    } else {
      bench.got.append(contents)
    }

    if bench.is_complete() { break }
  }

  expect bench.versions.has(bench.got.join([]))
}

test "a batch has each chunk's own bytes, whichever of them follow one another" (
  resends: List<Chunk>,
) {
  contents = List.filled_by(6 * wire.chunk_size - 1, at => u8(at % 251))
  io.save("f", contents)
  var served = open(".", "f")
  for chunks in [[0, 1, 2, 3], resends.map(chunk => Size(chunk)) + [4, 5]] {
    expect served.read(chunks)
      == chunks.map(chunk => copy contents[chunk * 1152..].first_items(1152))
  }
}

const chunks_per_step = reread_step / wire.chunk_size

test "a write that hides behind a deletion is found before the last chunk is given out" {
  chunk_count = 3 * chunks_per_step + each(0, last_reread_step / wire.chunk_size)
  given = each(1, 2 * chunks_per_step + 1, chunk_count - 1)
  var bench = Bench.new(chunk_count)
  bench.got = bench.served.read(List.filled_by(given, chunk => chunk))
  bench.write(each(0, given - 1))
  io.remove("files/f")
  expect bench.read_rest() fails FileProblem.changed
}

// What follows a record in a file. Each hides the record from some kind of checksum.
type Seal = nothing | same_bytes | negated | crc32 | crc32c | crc64

fn Seal.close(self, record: [u8; 8]) -> List<u8> {
  var bytes = copy record[..]
  match self {
    :nothing => {}
    :same_bytes => bytes.extend(record)
    :negated => bytes.extend(record.map(byte => 0 -% byte))
    :crc32 => bytes.put_le32(crc.crc32(0, record))
    :crc32c => bytes.put_le32(crc.crc32c(0, record))
    :crc64 => bytes.put_le64(crc.crc64(0, record))
  }

  bytes
}

// A copy puts the other version in place, and is hidden behind a new link.
type Move = copy_over | read_next | resend_record

// The versions differ in a record that has been given out, and in the last chunk. The file is long
// enough that reading it again takes several moves.
fn expect_one_version(records: [[u8; 8]; 2], seal: Seal, is_early: Bool, moves: [Move]) {
  given = 2 * chunks_per_step + 1
  spot = if is_early { 0 } else { given - 1 }
  io.remove_tree("files")
  var bench = Bench.new(given + 3), copies = 0, resent = List<List<u8>>()
  bench.overwrite(spot, seal.close(records[0]))
  bench.served = open("files", "f")
  bench.versions = [bench.other.read_all()]
  bench.got = bench.served.read(List.filled_by(given, chunk => chunk))
  {
    for move in moves {
      match move {
        :copy_over => {
          copies += 1
          bench.overwrite(spot, seal.close(records[copies % 2]))
          bench.overwrite(given + 2, [u8(copies % 2)])
          file_details.make_hard_link("files/f", "files/link-{copies}")
        }
        :read_next => if not bench.is_complete() { bench.read_next() }
        :resend_record => resent.append(bench.served.read([spot]))
      }
    }

    bench.read_rest()
  } catch FileProblem(problem) {
    expect problem == :changed and copies > 0
    return
  }

  // A caller may keep any copy of a chunk.
  expect resent.all(bytes => bytes == bench.got[spot])
  is_one_version = bench.versions.has(bench.got.join([]))
  expect is_one_version
}

test "whatever two versions hold, and however they alternate, a reader gets one or is told" (
  records: [[u8; 8]; 2],
  is_early: Bool,
  moves: [Move; 5],
) {
  set_time_limit(120s)
  for seal in Seal.all { expect_one_version(records, seal, is_early, moves) }
}

// The generated test found this.
test "a chunk that's resent from another version is found, though the first is then put back" {
  moves: [Move] = [:copy_over, :resend_record, :copy_over]
  expect_one_version([[0; 8], [1; 8]], :nothing, is_early: false, moves: moves)
}

test "a large file that's deleted is read again a part at a time, and served whole" {
  chunk_count = 3 * chunks_per_step
  given = 2 * chunks_per_step + 1
  var bench = Bench.new(chunk_count)
  bench.got = bench.served.read(List.filled_by(given, chunk => chunk))
  io.remove("files/f")
  bench.read_next()
  expect bench.served.given.reread_size() == reread_step

  bench.read_rest()
  expect bench.versions == [bench.got.join([])]
}

test "the last chunk's wait for a long reading pauses, and can be stopped" {
  chunk_count = 2 * last_reread_step / wire.chunk_size
  var bench = Bench.new(chunk_count)
  _ = bench.served.read(List.filled_by(chunk_count - 1, chunk => chunk))
  io.remove("files/f")
  expect bench.served.read_chunks([chunk_count - 1], () => false) fails FileProblem.stopping
}

test "an empty file that's deleted is still served" {
  io.save("empty", "")
  var served = open(".", "empty")
  io.remove("empty")
  for _ in 0..3 { expect served.read([0]) == [[]] }
}

test "a new link leaves a download running, and a new mode, owner or name ends it" {
  var bench = Bench.new(4)
  _ = tasks.sleep(10ms)
  file_details.make_hard_link("files/f", "files/backup")
  bench.read_next()

  _ = tasks.sleep(10ms)
  match each(0..3) {
    0 => file_details.chmod("files/f", 0o400)
    1 => file_details.chown("files/f", 7, none)
    else => io.rename("files/f", "files/g")
  }

  expect bench.read_next() fails FileProblem.changed
}
