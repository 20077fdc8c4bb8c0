#!/usr/bin/env python3
"""Downloads through a relay that carries 1,000 packets a second."""
import collections
import os
import random
import statistics
import sys

sys.dont_write_bytecode = True
from harness import audit_log, make_file, served, server
from protocol import CHUNK
from relay import Relay


def download(name, chunks, queue, detours, options=()):
    """Returns the download's trace, how many packets were dropped, and their median delay."""
    def detour():
        return 0.03 if rng.random() < detours else 0

    make_file(name, chunks * CHUNK)
    rng = random.Random(1)
    relay = Relay(one_way=0.02, per_packet=0.001, queue=queue, detour=detour)
    with server():
        assert relay.get(name, options, time_limit=120) == served(name)

    median = statistics.median(relay.delays)
    print(f"{relay.seconds:.1f} s, {relay.dropped} dropped")
    print(f"a median delay of {median * 1000:.0f} ms, and at most {max(relay.delays) * 1000:.0f} ms")
    return audit_log()[0], relay.dropped, median


# The queue is short, and some packets are late.
events, dropped, _ = download("film", chunks=5000, queue=40, detours=0.05)
counts = collections.Counter(kind for kind, _ in events)
assert dropped < 500 and counts["slowdown"] > 0 and counts["reordering"] > 0, counts

# The queue is deep, and the download has a limit on delay and the longest name that allows.
folder = "/".join(["d" * 199] * 5 + ["d" * 191])
os.makedirs(f"files/{folder}")
events, dropped, median = download(
    f"{folder}/film", chunks=8000, queue=2000, detours=0, options=["--max-delay", "25"]
)
assert events[0][1]["max_delay"] == "25ms" and dropped == 0 and median <= 0.025
assert any(kind == "slowdown" and fields["why"] == "delay" for kind, fields in events)
