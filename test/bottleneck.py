#!/usr/bin/env python3
"""A download through a relay that carries 1,000 packets a second, and delays some of them."""
import collections
import filecmp
import heapq
import random
import select
import socket
import sys
import time

sys.dont_write_bytecode = True
from harness import CHUNK, PORT, audit_log, make_file, server, start_get

CHUNKS, PER_PACKET, QUEUE, ONE_WAY, DETOUR = 5000, 0.001, 40, 0.02, 0.03


def relay(client):
    """Carries datagrams until the client exits, and returns how many overflowed the queue."""
    rng, due, busy_until, dropped, caller = random.Random(1), [], 0, 0, None
    give_up_at = time.monotonic() + 120
    while client.poll() is None or due:
        assert time.monotonic() < give_up_at
        wait = max(due[0][0] - time.monotonic(), 0) if due else 0.01
        if select.select([middle], [], [], wait)[0]:
            datagram, sender = middle.recvfrom(2000)
            now = time.monotonic()
            if sender[1] != PORT:
                caller = sender
                heapq.heappush(due, (now + ONE_WAY, datagram, ("127.0.0.1", PORT)))
            elif busy_until - now > QUEUE * PER_PACKET:
                dropped += 1
            else:
                busy_until = max(busy_until, now) + PER_PACKET
                delay = ONE_WAY + (DETOUR if rng.random() < 0.05 else 0)
                heapq.heappush(due, (busy_until + delay, datagram, caller))
        while due and due[0][0] <= time.monotonic():
            middle.sendto(*heapq.heappop(due)[1:])
    return dropped


make_file("film", CHUNKS * CHUNK)
middle = socket.socket(socket.AF_INET, socket.SOCK_DGRAM)
middle.bind(("127.0.0.1", PORT + 1))
with server():
    started = time.monotonic()
    client = start_get("film", "film", PORT + 1)
    try:
        dropped = relay(client)
    finally:
        client.kill()
    assert client.returncode == 0 and filecmp.cmp("film", "files/film", shallow=False)

counts = collections.Counter(kind for kind, _ in audit_log()[0])
print(f"{time.monotonic() - started:.1f} s, {dropped} dropped, {dict(counts)}")
assert dropped < CHUNKS / 10 and counts["slowdown"] > 0 and counts["reordering"] > 0
