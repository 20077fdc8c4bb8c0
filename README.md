# Downloads That Find Their Speed

A UDP file server that learns each path's capacity from selective acknowledgments. It widens its
window while packets arrive and halves it on loss, tells late packets from lost ones, undoes
slowdowns that prove mistaken, and explains itself in a trace. `get` is its client.

    stet release    # builds out/main and out/get

    mkdir files && head -c 5000000 /dev/urandom > files/film
    out/main --listen 127.0.0.1:7070 --root files 2> trace.log &
    sleep 1
    out/get --from 127.0.0.1:7070 film copy
    cmp files/film copy && kill $!

Anyone who can reach the port can fetch any file under `--root`, and nothing is encrypted. The server
is for networks whose callers are trusted: they can use up its 512 places for downloads, or fill the
log with real downloads.

A file that holds more than its listed size, as most of procfs's do, is refused as unreadable.

`get` replaces its output only once the whole file has arrived. Both programs exit with 2 for a bad
option, and 1 for any other failure.

When the server is the bottleneck, downloads take turns, each sending up to 32 packets, and it reads
its socket between any two. So a new one starts promptly, however fast the others are.

## Keeping the queue short
A deep queue loses nothing until it's full, so a plain download can add a second or more of delay for
everyone on its link. With `--max-delay MS`, a whole number from 5 to 1,000, it backs off as soon as a
queue builds. The server's limit applies to every download, and `get`'s to its own. With both, the
smaller applies.

A download's *base* is the least round trip that it has measured, and a measurement is *high* if it's
more than the base plus the limit. A high one earns no growth. Four in a row, all of packets sent since
the latest slowdown, halve the window and end slow start, and that's never undone. If the window is
already 2, the route may have become longer, so the least of the four becomes the base instead.

Choose the most extra delay that the link's other users can stand, such as 25 ms for calls and remote
shells. Keep it above the path's jitter, which would otherwise pass for a queue. A limit below the
round trip costs some speed, since the link is partly idle after each halving. On a link of 1,000
packets a second with a round trip of 40 ms, a limit of 25 fetched 8,000 chunks in 8.4 s, with a median
delay of 13 ms, and 89 ms at most.

What it can't do:
- It isn't a hard bound. Slow start overshoots it briefly, and a very slow link or many downloads at
  once can stay above it. A queue that's there from the start counts as part of the base.
- A download with a limit gets little of a deep queue that it shares with one that has none.
- It goes by when acknowledgments arrive. So a queue on the way back slows a download too, and a caller
  that times its acknowledgments to deceive can hide a queue.

The limit takes room in the request, so with it `get` allows a name of 1,196 bytes, and not 1,204.

## When the last packet is lost
Nothing overtakes a download's last packet, so the server tries once more before the timeout. Once
every chunk has been sent and none is waiting to be resent, it watches for two smoothed round trips (at
least 10 ms) in which no packet is sent or newly acknowledged. It then sends a *probe*: the highest
chunk that's still unacknowledged, in a new packet. On a round trip of 20 ms, a file of 20 chunks takes
42 ms, or 106 ms if its last packet is lost.

A probe gives up on no packet, isn't a slowdown and doesn't move the timeout, which wins if both are
due. If it's acknowledged, it overtakes the packets before it. There's none before the first
measurement, or while the window is full. After a probe or a timeout, there's none until some packet is
newly acknowledged. On a steady path with a round trip of 200 ms or more, the timeout may come first.

## After an outage
Once its packets get through again, a download is back to speed within seconds. It finds that out at
its next timeout, which can be up to 8 s away after a long outage.

A timeout takes the window to 2. Slow start then brings it back to what it was, and goes on from there
if the outage had cut slow start short. An outage that's shorter than a round trip causes no timeout,
and halves the window like any other loss.

Resends give no measurement, so the pace may still allow for a long queue that has since drained. If
they're being acknowledged while over half of the window is idle, the pace doubles each round trip
until the window is in use. The next measurement sets it as usual.

## Files that change
To update a file that's being served, rename a new one over it. The server looks at the file's size,
times and count of links each time that it has read some chunks to send.

| During a download, the file is | The download |
|-|-|
| written to, whatever size and modification time that leaves | ends as "file changed" |
| given new permissions, a new owner, new times or other attributes | ends as "file changed" |
| given a new name, by `mv`, or by a new link and a deletion in quick succession | ends as "file changed" |
| replaced by a rename, deleted, given another hard link, or read | goes on, with the file as it was |

After a deletion, a replacement or a new link, the server reads again what it has sent, and compares
hashes. They have a secret key, so it makes no difference what the versions hold. That goes on beside
the download, but the last chunk waits for it. So a download that's nearly done can time out, if it has
sent more than the server can read in a minute.

These writes can still go unnoticed:
- One that comes after the last chunk has been read. The caller gets the old version, whole.
- One that keeps the size and modification time, falls between the same two looks as a deletion, a
  replacement or a new link, and leaves the bytes that were already sent as they were. The caller then
  gets the new version, whole.
- One that doesn't move the file's change time after the download has begun. This can give a mix of
  two versions. It may be a write through a memory mapping, a single call of `write` that was already
  under way, or one in the same tick of the disk's clock as the change before the download (a few
  milliseconds on many systems). Or the disk may keep no true change time, as with FAT, or report it
  late, as a network's may.

## Limits
- A file that's slow to open, as when another program holds a lease on it, stalls the whole server.
- A rate limiter on a very short path can cost a timeout for each burst.
- If a refusal is lost partway through a download, or the server is killed and restarted, `get` waits
  a minute before it gives up.
- Renaming over a file just as its download starts can, rarely, end it as "file changed". Asking again
  works.

## The trace
The server writes it to standard error. Send that to a file to keep all of it, since lines are
dropped (and counted) if a pipe or a terminal can't keep up. Each line of a download begins with
`download=RUN at=TIME`. These are from a path that delays some packets by 30 ms:

    start caller=127.0.0.1:7081 file=film bytes=5760000
    pace round_trip=333ms->42.205ms why=measured
    slowdown window=19->9 why=overtaken packet=8 pace=200%->125%
    late packet=8 took=79.691ms
    reordering learned=0s->36.257ms why=arrived_late packet=8 by=29.006ms
    undo window=9->19 why=all_arrived packet=8 pace=125%->200%
    resend chunk=178 packet=425 replaces=178 why=overtaken waited=122.034ms
    end why=delivered packets=5154 ignored_acks=0

| Line | Meaning |
|-|-|
| `speedup` | The window grew: by each delivered packet in `slow_start`, or by one for a `window_delivered` |
| `slowdown` | It halved because a packet was `overtaken` and stayed missing, or because of `delay`, or it fell to 2 after a `timeout` |
| `rebase` | The delay stayed high at the smallest window, so the base has risen |
| `undo` | Every packet in that slowdown's flight arrived after all, so the old window is back |
| `pace` | The window is now spread over a different round-trip time: one that was `measured`, or half of the last, because that left the `window_idle` with resends waiting |
| `resend` | A chunk went out again, in place of a packet that was given up on after `waited`. With `why=probe`, that's the chunk's previous packet, which is still in flight |
| `no_resend` | A packet was given up on, but another copy of its chunk has been acknowledged (`chunk_arrived`), or it's a probe whose chunk was `already_resent` |
| `late` | A packet that was given up on has arrived |
| `reordering` | The extra time that an overtaken packet gets has grown, or `faded` at a slowdown for loss |
| `ignored_ack` | The first false acknowledgment. `end` counts them all |

The pace is 200% of the window per round trip in slow start, and 125% otherwise. A `speedup`,
`slowdown` or `undo` that switches between them says so at the end of its line.

If a download has a limit on delay, its `start` line ends with it, as in `max_delay=25ms`, and it can
have these lines. `packet` and `took` are those of the fourth high measurement. A base that falls gets
no line.

    slowdown window=66->33 why=delay packet=812 took=67.1ms base=41.02ms
    rebase base=41.02ms->121.3ms why=smallest_window

A refused request gets a `refused` line, after a `couldn't read` if the file was unreadable. At most 10
are logged in any second, over all callers. The rest are counted, and reported once a second and at a
shutdown, as `refusals_not_logged count=N`. Requests that are refused as busy are neither logged nor
counted, and a download's own lines are never held back. Stet's runtime adds one line of advice, the
first time that a link leads out of the folder.

## The protocol
A datagram has at most 1,232 bytes. It begins with `F`, `S`, a byte for its version, a byte for its
kind, and an 8-byte id that the caller picks at random for the download. Numbers are 8 bytes,
big-endian.

| Version | After the fields below |
|-|-|
| 1 plain | nothing |
| 2 checked | a number: the CRC-64 of all the bytes before it. It's the one that xz uses, which is 0x995dc9bbdf1939fa for `123456789` |

A datagram with the wrong checksum is ignored, as if it had been lost. The server answers in the
request's version. That's part of a download's id, so a cookie, an ack or a close only counts in the
version that it belongs to. `get` only speaks version 2. An older server doesn't answer that, so `get`
gives up after a minute, saying that the server has been silent.

| Kind | From | The rest |
|-|-|-|
| 1 request | caller | cookie, then the file's name |
| 2 challenge | server | cookie |
| 3 data | server | run, file size, packet number, receipt, chunk number, then the chunk's bytes |
| 4 ack | caller | 1 to 16 ranges, each a first packet number, a last one, and the XOR of their receipts |
| 5 refusal | server | a byte: 1 not found, 2 bad name, 3 busy, 4 unreadable, 5 file changed, 6 shutting down |
| 6 close | caller | nothing |
| 7 request with a limit | caller | cookie, the limit on delay in ms, then the file's name. It's ignored unless the limit is 5 to 1,000 |

1. Send a request with cookie 0, and then again with the challenge's cookie, which shows that the
   address is yours. Repeat it until data or a refusal comes. The one that starts the download fixes
   its limit.
2. Chunk n is the 1,152 bytes at n × 1,152, or fewer for the last. An empty file has one empty
   chunk. A resend has a new packet number. Ignore data whose run differs from the first packet's.
3. Acknowledge promptly, and put the ranges that packets last fell in first. Only a packet's
   receiver knows its receipt, so nobody can acknowledge what they didn't get.
4. Send close when you have the file, or give up.

Once a download has been delivered or closed, copies of its request start nothing, so pick a new id
for the next. The server remembers at least the last 100,000 such downloads, in under 25 MB. It
forgets older ones to make room, and a copy of one of those starts it again if its cookie is still
good, which is for a minute at most.

**What the checksum doesn't protect:**
- Callers that speak version 1, such as an older `get`. They have only UDP's own checksum.
- Deliberate tampering, since anyone on the path can work out a new checksum.
- Bytes that are damaged on either machine's disk or in its memory. Nothing checks the file as a whole.
- About one in 2^64 of datagrams that are damaged at random. A single flipped bit is always found.

## How it's checked
**Proved, of the part that decides what to send** (src/sender.stet), for any acknowledgments at any
times. Each item is the proved part of the rule with that number in NOTES.md.
1. It never releases a packet, new, resent or a probe, that would put more in flight than the window
   holds. In flight are just the packets that were sent, and neither acknowledged nor given up on. Only
   a full window or the pace holds back a chunk that's waiting.
   - A packet is only given up on at a timeout, or when a later one has arrived and it has had some
     extra time. That's at most four round trips, or 50 ms if that's more.
   - Each look for losses gives up on the oldest packets if they're overdue. A probe starts no timeout
     of its own.
   - Apart from an undo, an acknowledgment widens the window by at most the packets in flight that it's
     the first to cover.
   - If it causes no undo or slowdown, the window grows by one for each of those packets in slow
     start, and after that by one for each window of them. Packets from before the latest slowdown
     don't count, and none do while over half of the window is idle.
2. The window is cut only for the loss or the delay of packets that were sent since the last slowdown,
   and only once, however many are found lost together. Each such loss does cause a slowdown.
3. The latest round-trip time, the smoothed one and its variation only move by the time of an
   acknowledged packet whose chunk was sent exactly once. Such a packet does give a measurement, if it
   was still in flight and nothing had overtaken it. The time that sets the pace only moves to the
   smoothed one, or halves while resends are waiting and over half of the window is idle.
4. An acknowledgment that names an unsent packet, or fails the check of its receipts, changes nothing.
   Every other is accepted.
5. A slowdown is only undone when the packet that caused it, and every later one of its flight, have
   been acknowledged. The latest is undone as soon as they have, unless it's past the limits in
   NOTES.md on what's remembered. A slowdown for delay is final, and makes those before it final.
6. Every change of the window or the pace has an event for the trace, in order. Each resend and
   slowdown has one with its packet and its cause, and each undo has one that names its slowdown.
7. A download is only finished when every chunk has been acknowledged. One copy of each is enough, and
   that chunk isn't sent again, unless the copy was in a packet too old to be remembered. That the
   chunks are all of one version of the file isn't proved.

**Proved, of a limit on delay** (rules 10 and 11):
- A measurement causes a slowdown just when it's the fourth high one in a row of packets sent since the
  latest slowdown, or a rebase if the window is 2. A slowdown halves the window as any undo has left
  it. A download with no limit never slows for delay.
- The base only moves by falling to a measurement, or by a rebase to the least of those four.
- A high measurement earns no growth, and saves none up.
- Every download starts with a limit that's no looser than the server's, and its sender never changes it.

**Proved, of probes** (rules 12 and 13):
- There's none unless a packet has been newly acknowledged since the last probe or timeout. So a caller
  that has gone silent gets one at most.
- Given that, the sender releases one just when chunks are missing but none is waiting to be sent, the
  window has room, there has been a measurement, and the quiet has lasted long enough.
- It repeats the highest chunk that's missing. Its event names the latest packet in flight with that
  chunk, and the time since that was sent.
- Sending one gives up on no packet, and changes neither the window's size, the pace, nor when a packet
  will next be taken for lost.
- A probe that's lost causes no resend of its own. Each missing chunk has another packet, which is in
  flight or waiting to be resent.

**Proved, of the part that receives** (share/receiver.stet), for any packets in any order:
- It keeps every packet of the download that isn't too far ahead, and ignores all others.
- It gives out each chunk once and in order, as soon as that's possible. If the packets told the
  truth about a file, then when it's complete it has given out exactly that file.
- It acknowledges only packets that it has kept, and always the latest. If their receipts were true,
  so is each range's.

**Proved, of the code around those:**
- The server only reads a file as it opens it, or while it's sending packets that the sender has just
  released. They go out at most once, as one datagram each, and only to the download's own caller.
- A file is only served if a read at its listed size found nothing more.
- A download waits for a turn before each batch of packets that it sends. That the socket is read
  between turns is only tested.
- A request only starts a download if its cookie passed the check.
- A file is only opened by a name that has passed the check against leaving its folder.
- A request that starts no download is only logged if the limit on refusals allows it. Each that the
  limit holds back is counted.
- A checked message is only read if its checksum is right, and `get` reads no other kind.
- `get` ignores messages with another id. It keeps receiving until it has every chunk, or else fails.

**Proved, of finished downloads** (rule 9):
- Each that ends as delivered or closed is remembered. Until it's forgotten, a request that's dated no
  later than its end can't start it again.
- A new download always gets a place if fewer than 64 are running on the whole server.

**What the proofs leave out:** they don't say that a download ends, how fast it goes, or that the code
can't panic. The pace may hold a packet back for any length of time without breaking them. They know
nothing of the network, so to them a packet has arrived if an acknowledgment with the right receipt
says so.

**Only tested:**
- that receipts and cookies can't be forged, and that cookies expire;
- that requests and endings are dated rightly, that the last 100,000 finished downloads are remembered,
  and that a caller who asks afresh gets one again;
- that each address gets its own 64 places, and that a request's name is looked up under `--root`;
- that messages read back as they were written, that each datagram holds the right bytes of the file,
  and that `get` saves what the receiver gives out, so that files arrive whole;
- that damage to a datagram makes its checksum wrong, and so counts as a loss;
- that the server passes on each acknowledgment, looks for losses in time, and logs every event in
  the right words, and that each packet that isn't resent gets its `no_resend`;
- that the server wakes in time for a probe, that a timeout wins if both are due, and that a timeout
  also stays where it was if a probe later keeps a resend out of the window;
- that the limit on refusals is 10 a second, and that their counts are written in time;
- how far apart packets are paced, when the pace follows the estimate or doubles, how timeouts double,
  and what's learned about reordering;
- that `--max-delay` is read rightly, that a caller's limit reaches its download, and that a limit
  keeps the queue short;
- that turns come in order, so that a busy server still starts a new download and keeps each moving;
- that downloads fill a path, share it and get their speed back after an outage, and that either side
  gives up after a minute;
- which changes to a file end its download, so that a caller gets one version, and that links can't
  lead out of the folder.

The tests use simulated paths that drop, repeat, reorder, stall and go down, with their own count of
what's in flight and their own version of the rules for delay. They also run the built programs through
relays that lose and damage datagrams, beside many fast downloads, and against hostile callers.

**Checked as it runs:** the server can read only `--root`, and write no file. No packet number is in
flight twice. A panic in a download ends only that download.
