# Notes

There are no open questions about the spec.

## What must always hold
1. The server never sends beyond its window, whether the data is new, resent or a probe.
2. One flight of packets causes only one slowdown, for loss or for delay, however many are lost.
3. A packet that was resent, even by a probe, never supplies a round-trip measurement.
4. Acknowledging data that was never sent gains me nothing.
5. The latest slowdown is undone if it was for loss and its packets were only late, and never if one
   was really lost. A slowdown for delay is never undone, so those before it stand too.
6. The trace explains every resend and every change of speed.
7. I get exactly one version of the file that I asked for, or an error, even if the network damages
   datagrams. Nobody gets data that they didn't ask for or that's outside the served folder.
8. However many requests are refused, the log accounts for them in a few lines a second.
9. A download that I've finished isn't sent to me again unless I ask afresh.
10. A download with a limit on delay always slows down when its measurements show a queue, unless its
    window is already 2, and is never slowed for delay otherwise. They show one when four in a row are
    more than the base plus the limit, and all are of packets sent since the latest slowdown.
11. No caller can loosen the server's limit on delay.
12. Sending a probe never narrows the window, and never puts off a timeout.
13. A caller that has gone silent gets one probe at most.
14. Once an outage is over, my download doesn't crawl on an idle path.
15. Other downloads on a server never keep it from answering me.

## Other rules
These are the ones that neither SPEC.md nor README.md gives.

### Speed
- Each download learns its path's capacity and reordering afresh.
- The window starts at 10 packets, and stays between 2 and 16,384.
- Slowdowns are undone latest first, so a mistaken one stands if a later one was right. It also stands
  if every acknowledgment of one of its packets is lost. Only the last 1,024 can be undone, and only
  while their packets are among the last 16,384 that were resent or passed over.
- The pace changes at most every 20 ms, and only doubles for a resend that went since it last changed.

### Losses and probes
- An overtaken packet gets a round trip plus the learned reordering, or plus a quarter of a round trip
  (at least 1 ms) if that's more. What's learned is capped at four round trips (at least 50 ms), both
  when it's learned and when it's used. It fades by an eighth at a slowdown for loss, and not at one
  for delay.
- A timeout is at least 200 ms more than the round trip. It doubles, up to 8 s, until new data gives
  a measurement. The learned reordering is added to that. So a round trip of 16 s or more may never be
  measured, and the download then crawls.
- A timeout counts from the oldest packet in flight that isn't a probe. If probes have kept a resend
  out of the window, it counts from when that would have gone, if that's earlier.
- A probe that's taken for lost is a loss like any other: it slows a flight that hasn't slowed yet, and
  holds up an undo. The packet that it repeats is resent as usual, even while the probe is still out.

### Limits on delay
- High measurements from before a slowdown don't count toward the next, even if it's undone.
- An acknowledgment that gives no measurement neither adds to a run of high ones nor ends it, and can
  earn growth.
- A rebase doesn't end slow start, and doesn't stop an earlier slowdown from being undone.
- The trace writes a limit of 1,000 ms as `max_delay=1s`.

### Starting and ending
- A cookie is good for 30 to 60 seconds, and not after a restart.
- A download belongs to one address and port, and doesn't survive a change of either.
- An idle download is never evicted to make room for another.
- A request is refused as busy while the server is out of file descriptors.
- A link that leads out of the folder is refused.
- A file that grows just as it's opened is refused as changed, and not as unreadable.
- Either side gives up after a minute without progress: the server if no packet is newly
  acknowledged, and `get` if no chunk arrives that it didn't have.
- A finished download's id can be used again, with a cookie that the server wasn't yet handing out
  when it finished. That takes up to 30 seconds. One that was abandoned, or refused partway, starts
  again as soon as its request is repeated.
- A shutdown ends downloads at once, and tells their callers. It doesn't wait to write the last count
  of refusals, so that one may follow another by less than a second.
