#!/usr/bin/env python3
"""Downloads through a relay that carries 1,000 packets a second."""
import collections
import filecmp
import heapq
import os
import random
import select
import socket
import statistics
import sys
import time

sys.dont_write_bytecode = True
from harness import PORT, audit_log, make_file, server, start_get
from protocol import CHUNK

PER_PACKET, ONE_WAY, DETOUR = 0.001, 0.02, 0.03


def relay(client, queue, detours):
    """Carries datagrams until the client exits. Returns the drops, and the rest's queueing times."""
    rng, due, busy_until, dropped, caller = random.Random(1), [], 0, 0, None
    delays = []
    give_up_at = time.monotonic() + 120
    while client.poll() is None or due:
        assert time.monotonic() < give_up_at
        wait = max(due[0][0] - time.monotonic(), 0) if due else 0.01
        if select.select([middle], [], [], wait)[0]:
            datagram, sender = middle.recvfrom(2000)
            now = time.monotonic()
            if sender[1] != PORT:
                caller = sender
                heapq.heappush(due, (now + ONE_WAY, datagram, ("127.0.0.1", PORT)))
            elif busy_until - now > queue * PER_PACKET:
                dropped += 1
            else:
                busy_until = max(busy_until, now) + PER_PACKET
                delays.append(busy_until - now)
                delay = ONE_WAY + (DETOUR if rng.random() < detours else 0)
                heapq.heappush(due, (busy_until + delay, datagram, caller))
        while due and due[0][0] <= time.monotonic():
            middle.sendto(*heapq.heappop(due)[1:])
    return dropped, delays


def download(name, chunks, queue, detours, options=()):
    """Returns the download's trace, how many packets were dropped, and their median delay."""
    make_file(name, chunks * CHUNK)
    with server():
        started = time.monotonic()
        client = start_get(name, "copy", PORT + 1, options=options)
        try:
            dropped, delays = relay(client, queue, detours)
        finally:
            client.kill()
        assert client.returncode == 0 and filecmp.cmp("copy", f"files/{name}", shallow=False)

    median = statistics.median(delays)
    print(f"{time.monotonic() - started:.1f} s, {dropped} dropped")
    print(f"a median delay of {median * 1000:.0f} ms, and at most {max(delays) * 1000:.0f} ms")
    return audit_log()[0], dropped, median


middle = socket.socket(socket.AF_INET, socket.SOCK_DGRAM)
middle.bind(("127.0.0.1", PORT + 1))

# The queue is short, and some packets are late.
events, dropped, _ = download("film", chunks=5000, queue=40, detours=0.05)
counts = collections.Counter(kind for kind, _ in events)
assert dropped < 500 and counts["slowdown"] > 0 and counts["reordering"] > 0, counts

# The queue is deep, and the download has a limit on delay and the longest name that allows.
folder = "/".join(["d" * 199] * 5 + ["d" * 191])
os.makedirs(f"files/{folder}")
events, dropped, median = download(
    f"{folder}/film", chunks=8000, queue=2000, detours=0, options=["--max-delay", "25"]
)
assert events[0][1]["max_delay"] == "25ms" and dropped == 0 and median <= 0.025
assert any(kind == "slowdown" and fields["why"] == "delay" for kind, fields in events)
