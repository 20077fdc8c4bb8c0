// The downloads that are running, and what their callers have sent them. The task that reads the
// socket delivers to an inbox, and the download's own task collects from it.
must only panic explicitly

import net
import tasks
import /share/wire { AckRanges, DownloadId }
import ./finished { Finished }

const max_downloads = 512
const max_downloads_per_network = 64
const max_waiting_acks = 512

// Only the address that asked for a download can acknowledge or close it.
pub data DownloadKey { peer: net.Peer, id: DownloadId }

pub data Mail { acks: Deque<AckRanges> = Deque(), is_closed: Bool = false }

pub shared port Inboxes = Registry {
  open,
  finish,
  remove,
  deliver_ack,
  deliver_close,
  has_mail,
  collect,
}

pub type Registry { inboxes: Map<DownloadKey, Inbox> = Map(), finished: Finished = Finished.new() }
  claim @inboxes.size <= max_downloads
  claim every _, inbox in @inboxes { inbox.mail.acks.size <= max_waiting_acks }

type Inbox { network: u32, arrival: tasks.Notify, mail: Mail = Mail {} }

// A download's place among the running ones. However its task ends, the place is freed.
pub unique type Slot { pub readonly key: DownloadKey, pub readonly arrival: tasks.Notify }
  cleanup Inboxes.remove(key)

pub type Opening = opened(Slot) | already_running | already_finished | full

pub fn Registry.new() -> Registry { Registry {} }

// `network` stands for the caller's IPv4 address or IPv6 /48. The request is no older than
// `earliest_sent`, so it's a new one if that's after the download last finished.
pub fn Registry.open(
  edit self,
  key: DownloadKey,
  network: u32,
  earliest_sent: MonotonicTime,
) -> Opening {
  // A request that may be a late copy takes no place.
  claim if (old @finished).time_of(key) is some(ended) and earliest_sent <= ended {
    result is :already_running | :already_finished and identical(self, old self)
  }

  // Other downloads that have finished never turn one away.
  claim if (old @finished).time_of(key) is none and not (old @inboxes).has(key) {
    result is :opened(_) or (result is :full and old @inboxes.size >= max_downloads_per_network)
  }

  if @inboxes.has(key) { return :already_running }
  if @finished.time_of(key) is some(ended) and earliest_sent <= ended { return :already_finished }
  from_network = @inboxes.count((_, inbox) => inbox.network == network)
  if @inboxes.size >= max_downloads or from_network >= max_downloads_per_network { return :full }

  arrival = tasks.Notify.new()
  @inboxes[key] = Inbox { network, arrival }
  :opened(Slot { key, arrival })
}

pub fn Registry.finish(edit self, key: DownloadKey, now: MonotonicTime) {
  claim @finished.time_of(key) == now

  @finished.add(key, now)
}

pub fn Registry.remove(edit self, key: DownloadKey) { @inboxes.swap_remove(key) }

pub fn Registry.deliver_ack(edit self, key: DownloadKey, take ranges: AckRanges) {
  // The newest always gets in, and no other download sees it.
  claim if (old @inboxes).has(key) { @inboxes.get(key)?.mail.acks.last() == old ranges }
  claim every other: DownloadKey {
    other == key or identical(@inboxes.get(other), (old @inboxes).get(other))
  }

  edit inbox = @inboxes.get(key) else return

  // Later acknowledgments repeat earlier ones, so the oldest is the one to lose.
  if inbox.mail.acks.size >= max_waiting_acks { inbox.mail.acks.pop_front() }
  inbox.mail.acks.push_back(ranges)
  inbox.arrival.wake_all()
}

pub fn Registry.deliver_close(edit self, key: DownloadKey) {
  edit inbox = @inboxes.get(key) else return
  inbox.mail.is_closed = true
  inbox.arrival.wake_all()
}

pub fn Registry.has_mail(self, key: DownloadKey) -> Bool {
  inbox = @inboxes.get(key) else return false
  inbox.mail.is_closed or not inbox.mail.acks.is_empty()
}

// Returns none if there's no such download. A panic here would end the whole server.
pub fn Registry.collect(edit self, key: DownloadKey) -> Mail? {
  edit inbox = @inboxes.get(key) else return none
  replace(edit inbox.mail, Mail {})
}
