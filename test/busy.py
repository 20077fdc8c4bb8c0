#!/usr/bin/env python3
"""New downloads over loopback, beside ones that take all that the server can send."""
import contextlib
import random
import sys
import time
from pathlib import Path

sys.dont_write_bytecode = True
from harness import make_file, server, start_get


def wakeups(client):
    """Only a datagram wakes a `get` that's under way."""
    lines = Path(f"/proc/{client.pid}/status").read_text().splitlines()
    return sum(int(line.split()[1]) for line in lines if "ctxt_switches" in line)


@contextlib.contextmanager
def busy_server(fast_count):
    """Gives a function that starts a download. The fast ones have to keep receiving meanwhile."""
    def start(name):
        clients.append(start_get(name, "/dev/null"))
        return clients[-1]

    clients = []
    with server():
        try:
            fast = [start("huge") for _ in range(fast_count)]
            time.sleep(2)
            before = [wakeups(client) for client in fast]
            yield start
            time.sleep(1)
            for client, had in zip(fast, before):
                assert client.poll() is None and wakeups(client) >= had + 10
        finally:
            for client in clients:
                client.kill()


make_file("note", 6)
with open("files/huge", "wb") as huge:
    huge.truncate(100 * 10**9)

with busy_server(fast_count=40) as start:
    for _ in range(10):
        assert start("note").wait(2) == 0
        time.sleep(0.3)

# However many of an address's 64 places the fast ones have, new ones can use all the rest at once.
rng = random.Random(1)
for fast_count in [rng.randrange(low, low + 20) for low in [4, 24, 44]]:
    names = [f"new-{index}" for index in range(64 - fast_count)]
    for name in names:
        make_file(name, rng.randrange(200_000))
    with busy_server(fast_count) as start:
        for client in [start(name) for name in names]:
            assert client.wait(2) == 0, fast_count
