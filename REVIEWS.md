# Reviews

## 2027-01-07, of 614e40e
Three new bugs, all seen on the released programs. The code is as it was at the review below, so that
one's two bugs still stand.

### 1. Beside 16 or more fast downloads, a new one waits for many seconds, or fails
**Input.** Over loopback, with no relay, 40 `get`s fetch a file of 1 GB to /dev/null. From 2 s later, ten
more fetch a file of 6 bytes, 0.3 s apart. The server has a core to itself. It takes a network that's
faster than the server, which sent about 400 MB a second here.

**Right answer.** Each small file arrives within a second or so, as it does beside 8 large downloads,
when the server is sending just as much. The path loses nothing, and 50 downloads are within the 64 that
NOTES.md allows one address. A server with no room should say that it's busy.

**What it did.** Some `get`s exited with 1 after 60 s, saying "the server has been silent for a minute".
The log has no line for them. The system counted millions of datagrams dropped at the server's socket,
and none with 8 large downloads.

| Large downloads | The small ones that arrived took | Failed |
|-|-|-|
| 8 | 0.01 s at most | none |
| 16 | 0.07 to 38 s | none |
| 40 | 0.2 to 40 s | 1 small |
| 41, started 0.2 s apart | 1.7 to 28 s | 4 small, and 2 large |
| 48, of a sparse file of 100 GB, with shared cores | 7 to 56 s | 5 small |

### 2. A file whose listed size is 0, but which has contents, arrives empty
This needs an unusual folder, but gives no warning.

**Input.** `--root` is procfs's `sys/kernel`, and `get` fetches `ostype`, which is a regular file.

**Right answer.** `Linux` and a newline, as `cat` gives, or an error. Rule 7 promises one version of the
file or an error, and this file was never empty.

**What it did.** `get` exited with 0 and saved an empty file. The trace has `bytes=0` and `why=delivered`.

### 3. Renaming a new file over a served one can end a download as "file changed"
This is rare, and asking again works.

**Input.** A loop writes a line to `files/.t`, closes it, renames it over `files/f`, and sleeps 1 ms.
Meanwhile two loops run `get` for `f`, for 40 s.

**Right answer.** Each gets one version. README.md says to update a file in this way, and that a download
then "goes on, with the file as it was". No version was written to once it had that name.

**What it did.** 3 of 55,119 exited with 1, saying "the file changed during the download", and the trace
has `end why=changed packets=1`. With no sleep it was 15 of 51,238, and with 10 ms, none of 55,654.

### For the owner to decide
- **May a damaged packet give a wrong file?** A relay flipped one bit of a chunk, and sent it on with a
  good UDP checksum, as a faulty router might. `get` exited with 0 and saved the damage. One flipped bit
  in a receipt made every later acknowledgment false, and the download failed after a minute.
- **Should one file that's slow to open stop the whole server?** Another program held a write lease on a
  file (`F_SETLEASE`, as Samba can), and didn't give it up. A request for that file stopped every other
  download and request for 45 s. With two such files, a download of 3 s took 95 s.
- **Should a rate limiter on a short path cost a timeout for each burst?** A relay with no delay passed
  10,000 packets a second, with bursts of 55 (64 KB), and dropped the rest. 80,000 chunks took 190 s in
  place of 8 s, with 410 timeouts. With a round trip of 0.4 ms, they took 8.1 s. Probes only go at the end.

### Tried, with nothing found
- IPv6, host names, odd options, a port in use, `nohup`, a log on a full disk, a file that isn't cached,
  swapping the `--root` folder, and outputs with other modes and owners. `kill -9` of `get` leaves a
  hidden partial file beside the output.
- A server from before `--max-delay`, which does as README.md says, and a false server that sends huge
  sizes and packet numbers.
- About 180 paths through a relay, with rate limiters, queues of 1 to 100,000, bunched or scarce
  acknowledgments, stalls, routes and rates that change, and up to 64 downloads on one link. Every file
  that arrived was whole. A queue of 1, or a slow way back, made a download up to 10 times slower.
- Not tried: listening on every address, and a network's disk.

## 2027-01-07, of a8482c4
Two bugs, both seen on the built programs.

### 1. After a short outage on a deep queue, a download crawls for minutes
**Input.** `get` fetches 8,000 chunks (9.2 MB), with no `--max-delay`, through a relay like the one in
test/bottleneck.py: 10 ms each way, 1,000 packets a second, and a queue of 2,000. From 1 s to 3 s after
`get` starts, the relay drops every data packet that the server hands it. Those already queued are
delivered, and nothing else is lost.

**Right answer.** About 10 to 15 s, since it takes 8.1 s with no outage, and the path is idle and
lossless afterwards. SPEC.md says that the server learns the path's capacity, and widens its window
while things go well. The same outage gives 11.9 s with a queue of 40, and 11.8 s with `--max-delay 25`.

**What it did.** It took 95 s, twice out of two. For 87 s it resent 21 packets a second, with every
one acknowledged, and the window stayed at 9. The file arrived whole. Without the `resend` lines:

    at=3.045849s slowdown window=1882->2 why=timeout packet=1872
    ...
    at=3.112338s speedup window=8->9 why=slow_start delivered=1
    at=90.57635s pace round_trip=839.957ms->722.939ms why=measured

| Packets a second | Queue | Chunks | Outage | Took | The link needs |
|-|-|-|-|-|-|
| 1,000 | 1,000 | 8,000 | 1 s to 3 s | 95 s | 8 s |
| 1,000 | 2,000 | 8,000 | 2 s to 6 s | 473 s | 8 s |
| 1,000 | 2,000 | 20,000 | 10 s to 13 s, after slow start | 159 s | 20 s |
| 5,000 | 5,000 | 30,000 | 1 s to 3 s | 269 s | 6 s |

### 2. A file whose pages carry their own CRC-64 can arrive as a mix of two versions
This needs a rare meeting of events, but gives no warning.

**Input.** `files/f` has 2,000 pages. Each is 4,088 bytes followed by their CRC-64, the one that xz
uses, little-endian. `new` differs in the first and last pages, each with its right CRC, and has the
same modification time (`touch -r files/f new`). A relay with a round trip of 20 ms pauses when chunk
1,000 passes, and 30 ms later runs `cp -p new files/f; ln files/f bak`. `rm files/f` in place of the
`ln` does the same.

**Right answer.** "The file changed during the download", as it says when each page ends with a
different checksum. Rule 7 promises one version or an error. README.md lets such a write go unnoticed only
if it leaves the bytes that were already sent as they were.

**What it did.** `get` exited with 0, and saved the old first page with the new last page.

### For the owner to decide
README.md or NOTES.md names or implies each of these gaps, and I saw each one.
- **May a write through a memory mapping give a mixed file?** A program that had already written to its
  mapping rewrote the file during a download. `get` exited with 0, with 287 old pages and 1,712 new.
  Nothing checks the file as a whole.
- **Should timeouts stay doubled while resends are getting through?** After an outage of 1 s that lost
  2,500 packets, on a path that then lost 10%, timeouts reached 8 s and stayed there for minutes. With
  bug 1, the last 3,500 chunks took 262 s. They take 24 s at that loss with no outage.
- **Should a caller wait a minute to hear that its download is over?** If a "file changed" refusal is
  lost, or the server is killed and restarted, `get` waits 60 s and then blames silence.
- **Should a snapshot or a backup end a download?** `mv -b new files/f` and `cp -al files snap; rm -r
  snap` both end it as "file changed", though no byte of the open file changed.
- **Should a download with a limit starve beside one with none?** On a shared link of 1,000 packets a
  second with a queue of 1,000, its 2,000 chunks took 62 s, and ended only after the other's 60,000.
- **May a probe go beyond a full window?** This is open in NOTES.md. A file of 30 chunks that loses its
  last 20 packets gets no probe. It took 0.36 s, against 0.14 s for 20 chunks that lose their last 10.

### Tried, with nothing found
- Names: odd bytes, newlines, `..`, pipes, folders, links in and out, and a `--root` link that's
  repointed. Outputs: a folder, a pipe, a link, a 255-byte name, the served file itself, a write that
  fails, and eight `get`s to one file.
- Files of 0, 1 and 1,151 to 1,153 bytes, and of 5 GB, and 15 ways to change a file during its download.
- 80 callers at once, empty and oversized datagrams, pausing either program, signals and a restart.
- Paths with up to 20% loss, 70% of acknowledgments lost, copies, jitter, a round trip of 9 s, a route
  that gets longer, 5 packets a second, and an outage of 50 s.
- 4,600 small downloads with random loss, copies and delay, with and without a limit. Every file was
  whole, and each trace accounted for its window, and for its packets if it ended as delivered.
