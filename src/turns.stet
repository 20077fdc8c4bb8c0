// Has downloads send one at a time and in order, with the socket read in between.
//
// Each packet may draw an acknowledgment. If every download sent a batch before the socket was read
// again, those would fill its buffer, and the system would drop new requests along with them.
import semaphore { Semaphore }
import tasks

pub shared port Turns = Semaphore

pub fn new() -> Semaphore { Semaphore.new(1) }

// Returns false if the task is canceled. The permit is only held while the other tasks run, so a
// download that's slow or panics doesn't hold up the line.
pub fn wait() -> Bool {
  semaphore.with_permit(Turns, () => tasks.sleep(0s) is :woke) catch _ { false }
}
