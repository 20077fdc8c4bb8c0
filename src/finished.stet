// When the latest downloads finished, so that late copies of their requests can be ignored.
must only panic explicitly

import ./inboxes { DownloadKey }

// At least this many are remembered, and at most twice as many.
const remembered = 100_000

pub type Finished {
  newer: Map<DownloadKey, MonotonicTime> = Map(),
  older: Map<DownloadKey, MonotonicTime> = Map(),
}
  claim @newer.size <= remembered and @older.size <= remembered

pub fn Finished.new() -> Finished { Finished {} }

pub fn Finished.time_of(self, key: DownloadKey) -> MonotonicTime? {
  @newer.get(key) else @older.get(key)
}

pub fn Finished.add(edit self, key: DownloadKey, now: MonotonicTime) {
  claim @time_of(key) == now

  // Another download is only forgotten once it's behind a full set of newer ones.
  claim every other: DownloadKey {
    other == key
      or @time_of(other) == (old self).time_of(other)
      or (old @newer.size == remembered and not (old @newer).has(other))
  }

  if @newer.size >= remembered { @older = replace(edit @newer, Map()) }
  @newer[key] = now
}
