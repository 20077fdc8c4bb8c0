// A datagram's sender can be forged, so a server that answered every request with data could be
// used to flood a stranger. A cookie shows that the caller can receive at the address that it
// gives. The server keeps nothing until the cookie comes back.
import addr { Endpoint }
import /share/wire { DownloadId }
import ./keyed_hash { KeyedHash }

// A cookie is good in the period in which it was made, and in the next.
const period = 30s

pub type Cookies { hash: KeyedHash, started: MonotonicTime }

pub fn Cookies.new(now: MonotonicTime) -> Cookies {
  Cookies { hash: KeyedHash.new(), started: now }
}

pub fn Cookies.make(self, caller: Endpoint, id: DownloadId, now: MonotonicTime) -> u64 {
  @cookie_in(@period_at(now), caller, id)
}

// Returns when the period began in which the cookie was made, or none if it isn't a good one.
pub fn Cookies.verify(
  self,
  cookie: u64,
  caller: Endpoint,
  id: DownloadId,
  now: MonotonicTime,
) -> MonotonicTime? {
  current = @period_at(now)
  made_in =
    try [current, current - 1].first_where(number => cookie == @cookie_in(number, caller, id))
  @started + period * made_in
}

fn Cookies.period_at(self, time: MonotonicTime) -> Int { (time - @started) / period }

fn Cookies.cookie_in(self, period_number: Int, caller: Endpoint, id: DownloadId) -> u64 {
  @hash.of_bytes("{period_number} {caller} {id.version.code} {id.number}")
}
