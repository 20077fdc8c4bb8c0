# Downloads That Find Their Speed

This is a file server for bulk downloads over UDP that won't swamp the networks they cross. It learns
how much each path can carry, speeds up while packets arrive, and slows down when they're lost. It tells
late packets from lost ones, undoes a slowdown that proves mistaken, and writes a trace that explains
every resend and every change of speed. It comes with a client, which is called `get`.

It's meant for networks whose callers are trusted. Anyone who can reach the port can fetch any file in
the folder that it serves, and nothing is encrypted.

## Serving and fetching a file
Run these lines at the top of the project. The first builds the server as out/main and the client as
out/get, which takes a few minutes. The rest serve a folder, fetch a file, and stop the server.

    stet release

    mkdir files && head -c 5000000 /dev/urandom > files/film
    out/main --listen 127.0.0.1:7070 --root files 2> trace.log &
    sleep 1
    out/get --from 127.0.0.1:7070 film copy
    cmp files/film copy && echo "the copy is whole"
    kill $!

The server serves the regular files under `--root`, at the address given by `--listen`. It writes its
trace to standard error, so trace.log now tells the story of that download.

`get` takes the server's address, the file's name within that folder, and the place to save it. It
prints nothing if all goes well, and it replaces its output only once the whole file has arrived.

Both programs exit with 2 for a bad option, and with 1 for any other failure.

### Keeping the queue short
A deep queue loses nothing until it's full, so a plain download can add a second or more of delay for
everyone on its link. With `--max-delay MS`, a whole number from 5 to 1,000, it backs off as soon as a
queue builds. Both programs take that option. The server's limit applies to every download, and `get`'s
to its own. If there are both, the smaller applies.

Choose the most extra delay that the link's other users can stand, such as 25 ms for calls and remote
shells. Keep it above the path's jitter, which would otherwise pass for a queue. A limit below the
round trip costs some speed, since the link is partly idle after each halving. On a link of 1,000
packets a second with a round trip of 40 ms, a limit of 25 fetched 8,000 chunks in 8.4 s, with a median
delay of 13 ms, and 89 ms at most.

### Updating a file
To update a file that's being served, rename a new one over it. A caller gets one version of a file or
an error, with the rare exceptions under [Limits](#limits). The server looks at the file's size, times
and count of links each time that it has read some of it to send.

| During a download, the file is | The download |
|-|-|
| written to, whatever size and modification time that leaves | ends as "file changed" |
| given new permissions, a new owner, new times or other attributes | ends as "file changed" |
| given a new name, by `mv`, or by a new link and a deletion in quick succession | ends as "file changed" |
| replaced by a rename, deleted, given another hard link, or read | goes on, with the file as it was |

After a deletion, a replacement or a new link, the server reads again what it has sent, and compares
hashes. They have a secret key, so it makes no difference what the versions hold. That goes on beside
the download, but the last chunk waits for it.

## How a download finds its speed
A file travels in *chunks* of 1,152 bytes, one to a packet, and the caller acknowledges the packets that
arrive. The *window* is how many may be unacknowledged at once, and the *pace* spreads those over the
round trip. When the server itself is the bottleneck, downloads take turns, each sending up to 32
packets. It reads its socket between any two turns, so a new download starts promptly.

**Speeding up.** The window doubles each round trip at first, which is called *slow start*. Once it has
been halved, it grows by one each round trip. It only grows while at least half of it is in use.

**Loss.** A packet that stays missing after a later one has arrived is given up on. Its chunk is resent,
and the window halves. All that had been sent by then is one *flight*, which causes no further slowdown.
If every packet turns out to have been only late, the slowdown is undone, and the server waits longer
for such stragglers.

**Outages.** If nothing is acknowledged for too long, there's a *timeout*, and every packet that's out
is given up on. That takes the window to 2, unless all of those packets are in a flight that has already
slowed, and then it leaves the window as it is. From 2, slow start brings the window back to what it
was, and goes on from there if the outage had cut slow start short. So a download is back to speed
within seconds of finding that its packets get through again.

Resends give no measurement of the round trip, so the pace may still allow for a long queue that has
since drained. If they're being acknowledged while others are waiting and over half of the window is
idle, the pace doubles each round trip until the window is in use. The next measurement sets it as
usual.

**The last packet.** Nothing overtakes a download's last packet, so the server tries once more before
the timeout. Once every chunk has been sent and none is waiting to be resent, it watches for two
smoothed round trips (at least 10 ms) in which no packet is sent or newly acknowledged. It then sends a
*probe*, which is the highest chunk that's still unacknowledged, in a new packet. On a round trip of
20 ms, a file of 20 chunks takes 42 ms, or 106 ms if its last packet is lost.

A probe counts against the window but not the pace, and is never resent itself. It gives up on no
packet, isn't a slowdown and doesn't move the timeout, which wins if both are due, as it may on a steady
round trip of 200 ms or more. If it's acknowledged, it overtakes the packets before it. There's none
before the first measurement, or while the window is full. After a probe or a timeout, there's none
until some packet is newly acknowledged.

**Delay.** With `--max-delay`, a download's *base* is the least round trip that it has measured, and a
measurement is *high* if it's more than the base plus the limit. A high one earns no growth. Four in a
row, all of packets sent since the latest slowdown, halve the window and end slow start, and that's
never undone. If the window is already 2, the route may have become longer, so the least of the four
becomes the base instead.

## Limits
- **Callers.** The server runs 512 downloads at once, and 64 for one IPv4 address or IPv6 /48, and
  refuses more as busy. Callers can use up those places, or fill the log with real downloads.
- **Names.** `get` allows a name of 1,204 bytes, or 1,196 with `--max-delay`.
- **Interruptions.** An interrupted download starts again from nothing. A `get` that's killed by SIGKILL
  leaves a hidden partial file beside its output.
- **Lost endings.** If a refusal is lost partway through a download, or the server is killed and
  restarted, `get` waits a minute before it gives up. If the last acknowledgment and the close are both
  lost, the server resends for a minute and logs `abandoned`, though the file arrived.
- **Random loss.** Random loss is taken for congestion. At 1%, a download used about a tenth of a link
  of 2,000 packets a second with a round trip of 60 ms.
- **Outages.** A download only finds that an outage is over at its next timeout, which can be up to 8 s
  away. A gap that's shorter than a round trip is ordinary loss, so it halves the window and ends slow
  start. On a long, fast path, growing back then takes a while.
- **Rate limiters.** A rate limiter on a very short path can cost a timeout for each burst.
- **Delay.** `--max-delay` isn't a hard bound. Slow start overshoots it briefly, and a very slow link or
  many downloads at once can stay above it. A queue that's there from the start counts as part of the
  base. A download with a limit gets little of a deep queue that it shares with one that has none. Delay
  goes by when acknowledgments arrive. So a queue on the way back slows a download too, and a caller
  that times its acknowledgments to deceive can hide a queue.
- **Odd files.** A file that's slow to open, as when another program holds a lease on it, stalls the
  whole server. A file that holds more than its listed size, as most of procfs's do, is refused as
  unreadable.
- **Updates.** Renaming over a file just as its download starts can, rarely, end it as "file changed".
  Asking again works. After a deletion, a replacement or a new link, a download that's nearly done can
  time out, if it has sent more than the server can read again in a minute.
- **Unnoticed writes.** A write that comes after the last chunk has been read gives the caller the old
  version, whole. A copy that hides behind a link may give the new version, whole. That's a write that
  keeps the size and modification time, changes only bytes that haven't been sent, and falls between the
  same two looks as a deletion, a replacement or a new link.
- **Mixed versions.** A write that doesn't move the file's change time after the download has begun can
  give a mix of two versions. It may be a write through a memory mapping, a single call of `write` that
  was already under way, or one in the same tick of the disk's clock as the change before the download
  (a few milliseconds on many systems). Or the disk may keep no true change time, as with FAT, or report
  it late, as a network's may.
- **Damage.** Each datagram has a checksum, which finds any single flipped bit, and misses about one in
  2^64 of those that are damaged at random. Nothing checks the file as a whole, so damage on either
  machine's disk or in its memory isn't found. The checksum doesn't stop tampering, since anyone on the
  path can work out a new one. Callers that speak version 1 of the protocol, such as an older `get`,
  have only UDP's own checksum.

## The trace
The server writes it to standard error. Send that to a file to keep all of it, since lines are
dropped (and counted) if a pipe or a terminal can't keep up. Each line of a download begins with
`download=RUN at=TIME`. These are from a path that delays some packets by 30 ms:

    start caller=127.0.0.1:7081 file=film bytes=5760000
    pace round_trip=333ms->42.205ms why=measured
    slowdown window=19->9 why=overtaken packet=8 pace=200%->125%
    late packet=8 took=79.691ms
    reordering learned=0s->36.257ms why=arrived_late packet=8 by=29.006ms
    undo window=9->19 why=all_arrived packet=8 pace=125%->200%
    resend chunk=178 packet=425 replaces=178 why=overtaken waited=122.034ms
    end why=delivered packets=5154 ignored_acks=0

| Line | Meaning |
|-|-|
| `speedup` | The window grew: by each delivered packet in `slow_start`, or by one for a `window_delivered` |
| `slowdown` | It halved because a packet was `overtaken` and stayed missing, or because of `delay`, or it fell to 2 after a `timeout` |
| `rebase` | The delay stayed high at the smallest window, so the base has risen |
| `undo` | Every packet in that slowdown's flight arrived after all, so the old window is back |
| `pace` | The window is now spread over a different time: a round trip that was `measured`, or half of the last, because that left the `window_idle` with resends waiting |
| `resend` | A chunk went out again, in place of a packet that was given up on after `waited`. With `why=probe`, that's the chunk's previous packet, which is still in flight |
| `no_resend` | A packet was given up on, but another copy of its chunk has been acknowledged (`chunk_arrived`), or it's a probe whose chunk was `already_resent`. The packet gets no line if the download ends first |
| `late` | A packet that was given up on has arrived |
| `reordering` | The extra time that an overtaken packet gets has grown, or `faded` at a slowdown for loss |
| `ignored_ack` | The first false acknowledgment. `end` counts them all |

The pace is 200% of the window per round trip in slow start, and 125% otherwise. A `speedup`,
`slowdown` or `undo` that switches between them says so at the end of its line.

If a download has a limit on delay, its `start` line ends with it, as in `max_delay=25ms`, and it can
have these lines. `packet` and `took` are those of the fourth high measurement. A base that falls gets
no line.

    slowdown window=66->33 why=delay packet=812 took=67.1ms base=41.02ms
    rebase base=41.02ms->121.3ms why=smallest_window

A refused request gets a `refused` line, after a `couldn't read` if the file was unreadable. At most 10
are logged in any second, over all callers. The rest are counted, and reported once a second and at a
shutdown, as `refusals_not_logged count=N`. Requests that are refused as busy are neither logged nor
counted, and a download's own lines are never held back. Stet's runtime adds one line of advice, the
first time that a link leads out of the folder.

## The protocol
A datagram has at most 1,232 bytes. It begins with `F`, `S`, a byte for its version, a byte for its
kind, and an 8-byte id that the caller picks at random for the download. Numbers are 8 bytes,
big-endian.

| Version | After the fields below |
|-|-|
| 1 plain | nothing |
| 2 checked | a number: the CRC-64 of all the bytes before it. It's the one that xz uses, which is 0x995dc9bbdf1939fa for `123456789` |

A datagram with the wrong checksum is ignored, as if it had been lost. The server answers in the
request's version. That's part of a download's id, so a cookie, an ack or a close only counts in the
version that it belongs to. `get` only speaks version 2. An older server doesn't answer that, so `get`
gives up after a minute, saying that the server has been silent.

| Kind | From | The rest |
|-|-|-|
| 1 request | caller | cookie, then the file's name |
| 2 challenge | server | cookie |
| 3 data | server | run, file size, packet number, receipt, chunk number, then the chunk's bytes |
| 4 ack | caller | 1 to 16 ranges, each a first packet number, a last one, and the XOR of their receipts |
| 5 refusal | server | a byte: 1 not found, 2 bad name, 3 busy, 4 unreadable, 5 file changed, 6 shutting down |
| 6 close | caller | nothing |
| 7 request with a limit | caller | cookie, the limit on delay in ms, then the file's name. It's ignored unless the limit is 5 to 1,000 |

1. Send a request with cookie 0, and then again with the challenge's cookie, which shows that the
   address is yours. Repeat it until data or a refusal comes. The one that starts the download fixes
   its limit.
2. Chunk n is the 1,152 bytes at n × 1,152, or fewer for the last. An empty file has one empty
   chunk. A resend has a new packet number. Ignore data whose run differs from the first packet's.
3. Acknowledge promptly, and put the ranges that packets last fell in first. Only a packet's
   receiver knows its receipt, so nobody can acknowledge what they didn't get. An acknowledgment
   with one false range is ignored whole, and the download goes on.
4. Send close when you have the file, or give up.

Once a download has been delivered or closed, copies of its request start nothing, so pick a new id
for the next. The server remembers at least the last 100,000 such downloads, in under 25 MB. It
forgets older ones to make room, and a copy of one of those starts it again if its cookie is still
good, which is for a minute at most.

## What's proved, and what's only tested
`stet prove --thorough` checks the proofs, and `stet test --thorough --scripts` runs the tests. The
numbers below are those of the rules in NOTES.md.

These things are **proved**, for any packets and acknowledgments, in any order and at any times.

- **The window (1).** No packet is released that would put more in flight than the window holds, and
  only a full window or the pace holds back a chunk that's waiting. Apart from an undo, an
  acknowledgment widens the window by at most the packets in flight that it's the first to cover. If it
  causes no undo or slowdown, the window grows by one for each of those in slow start, and later by one
  for each window of them, except those from before the latest slowdown. None count while over half of
  the window is idle.
- **Losses (2).** A packet is only given up on at a timeout, or once it has been overtaken and has had
  some extra time, which is at most four round trips, or 50 ms if that's more. Each look for losses
  gives up on the oldest packets if they're overdue. The loss of packets that were sent since the last
  slowdown causes just one slowdown, and only that or delay narrows the window.
- **Measurements (3).** The round-trip estimates only move by the time of a packet whose chunk was sent
  exactly once. Such a packet does give a measurement, if it was in flight and not overtaken. The time
  that sets the pace only moves to the estimate, or halves while resends are waiting and over half of
  the window is idle.
- **False acknowledgments (4).** One that names an unsent packet, or fails the check of its receipts,
  changes nothing. Every other is accepted.
- **Undoing (5).** A slowdown is only undone when the packet that caused it, and every later one of its
  flight, have been acknowledged. The latest is undone as soon as they have, unless it's too old to be
  remembered. A slowdown for delay is final, and makes those before it final.
- **The trace (6).** Every change of the window or the pace has an event, in order. Each resend and
  slowdown has one with its packet and its cause, and each undo has one that names its slowdown.
- **Whole files (7).** The server only counts a download as delivered when every chunk has been
  acknowledged, and `get` keeps receiving until it has them all, or else fails. Its receiver gives out
  each chunk once and in order, and acknowledges only packets that it has kept. If the packets told the
  truth about a file, it gives out exactly that file.
- **Who gets what (7).** A download only starts if its cookie passed the check, and a file is only
  opened by a name that passed the check against leaving the folder. It's only served if a read at its
  listed size found nothing more. Each packet goes out at most once, and only to its own caller. `get`
  only reads messages with its id and the right checksum.
- **Refusals (8).** A request that starts no download is only logged if the limit on refusals allows it.
  Each that the limit holds back is counted.
- **Finished downloads (9).** Each that's delivered or closed is remembered. Until it's forgotten, a
  request that's dated no later than its end can't start it again.
- **Delay (10, 11).** A high measurement earns no growth. The window halves for delay, or the base
  rises, just when four in a row are high and of packets sent since the latest slowdown. A download with
  no limit never slows for delay. No download's limit is looser than the server's.
- **Probes (12, 13).** The sender releases a probe just when chunks are missing but none is waiting, the
  window has room, and there has been a measurement, a packet newly acknowledged since the last probe or
  timeout, and then enough quiet. It repeats the highest missing chunk. A silent caller gets one at
  most. Sending one gives up on no packet, and changes neither the window's size, the pace, nor when a
  packet will next be taken for lost. Losing one causes no resend of its own.
- **Busy servers (15).** A download waits for a turn before each batch of packets. A new one always gets
  a place if fewer than 64 are running on the whole server.

The proofs don't say that a download ends, how fast it goes, or that the code can't panic. The pace may
hold a packet back for any length of time without breaking them. They know nothing of the network, so
to them a packet has arrived if an acknowledgment with the right receipt says so.

These things are **only tested**:
- Downloads fill a path, share it, keep its queue short if they have a limit, and get their speed back
  after an outage (14). Pacing, the doubling of timeouts and what's learned about reordering are right.
- Files arrive whole and in one version. That takes messages reading back as they were written, datagrams
  holding the right bytes, damage counting as loss, changes being noticed, and `get` saving what it gets.
- Receipts and cookies can't be forged, cookies expire, and names and links stay inside `--root`.
- The server passes on each acknowledgment, wakes in time for losses and probes, and logs each event in
  the right words. A packet that's passed over gets its `no_resend` line, unless the download ends first.
- A timeout wins over a probe, and stays where it was if a probe keeps a resend out of the window.
- `--max-delay` is read rightly, and a caller's limit reaches its download.
- Turns come in order, with the socket read between them, and each address gets its own 64 places.
- Requests and endings are dated rightly, the last 100,000 finished downloads are remembered, a caller
  who asks afresh is served again, and either side gives up after a minute.
- Refusals are limited to 10 lines a second, and their counts are written in time.

The tests use simulated paths that drop, repeat, reorder, stall and go down, with their own count of
what's in flight and their own version of the rules for delay. They also run the built programs through
a relay that loses and damages datagrams, beside many fast downloads, and against hostile callers.

A few things are **checked as it runs**. The server can read only `--root`, and can write no file. No
packet number is in flight twice. A panic in a download ends only that download.
