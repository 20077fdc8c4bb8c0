const ann = Endpoint { address: :v4(1), port: 5000 }
const id = DownloadId { number: 1, version: :checked }

test "a cookie is good only for its own address, port, download and server" {
  now = Clock.monotonic()
  cookies = Cookies.new(now)
  cookie = cookies.make(ann, id, now)
  expect cookies.verify(cookie, ann, id, now) is not none
  expect cookies.verify(cookie, Endpoint { ..ann, address: :v4(2) }, id, now) is none
  expect cookies.verify(cookie, Endpoint { ..ann, port: 5001 }, id, now) is none
  expect cookies.verify(cookie, ann, DownloadId { ..id, number: 2 }, now) is none
  expect cookies.verify(cookie, ann, DownloadId { ..id, version: :plain }, now) is none
  expect Cookies.new(now).verify(cookie, ann, id, now) is none
}

test "a cookie lasts at least 30 seconds, and at most a minute" {
  started = Clock.monotonic()
  cookies = Cookies.new(started)
  made = started + each(0s, 29s, 30s, 1h)
  cookie = cookies.make(ann, id, made)
  expect cookies.verify(cookie, ann, id, made + 30s) is not none
  expect cookies.verify(cookie, ann, id, made + 1m) is none
}

test "a cookie was made within 30 seconds after its earliest time" {
  started = Clock.monotonic()
  cookies = Cookies.new(started)
  made = started + each(0s, 29s, 30s, 1h)
  cookie = cookies.make(ann, id, made)
  expect cookies.verify(cookie, ann, id, made + each(0s, 1s, 30s)) is some(earliest)
    and earliest <= made < earliest + 30s
}
