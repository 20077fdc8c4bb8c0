// What the system records of changes to a file. Reading the file changes none of it.
//
// Every write moves a file's change time, and no program can put that back. But deleting the file,
// linking to it or renaming another over it moves that too. Those also change the count of links.
import file_details
import io
import system { FileTime }
import tasks
import ./file_problem { FileProblem }

pub type Stamp { pub readonly size: Int, modified: FileTime, changed: FileTime, links: Int }

pub type Change =
  | untouched
  | relinked(Stamp)  // It has gained or lost a name, which may be hiding a write.
  | altered          // It has been written to, or changed in a way that looks the same.

pub fn Stamp.new(file: io.File) -> Stamp fails FileProblem {
  metadata = file_details.metadata_of(file) catch error { fail :failed(error) }
  Stamp {
    size: metadata.size,
    modified: metadata.modified,
    changed: metadata.changed,
    links: metadata.links,
  }
}

// What has happened to the file since this stamp was taken.
pub fn Stamp.change_in(self, file: io.File) -> Change fails FileProblem {
  if Stamp.new(file) == self { return :untouched }

  // The system sets the count of links and the change time one after the other, and a deletion
  // that's seen in between looks like a write.
  _ = tasks.sleep(1ms)
  latest = Stamp.new(file)
  is_relinked = latest.links != @links and latest.size == @size and latest.modified == @modified
  if is_relinked { :relinked(latest) } else { :altered }
}
