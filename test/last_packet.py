#!/usr/bin/env python3
"""Downloads of 20 chunks through a relay with a round trip of 20 ms, which may lose the last."""
import collections
import filecmp
import re
import select
import socket
import sys
import time

sys.dont_write_bytecode = True
from harness import PORT, audit_log, make_file, server, start_get
from protocol import CHUNK, data_in

ONE_WAY = 0.01
UNITS = {"ns": 1e-9, "us": 1e-6, "ms": 1e-3, "s": 1}


def relay(client, lost):
    """Carries all but the data packet with this number, until the client exits."""
    due, caller = collections.deque(), None
    give_up_at = time.monotonic() + 20
    while client.poll() is None or due or select.select([middle], [], [], 0)[0]:
        assert time.monotonic() < give_up_at
        wait = max(due[0][0] - time.monotonic(), 0) if due else 0.01
        if select.select([middle], [], [], wait)[0]:
            datagram, sender = middle.recvfrom(2000)
            if sender[1] != PORT:
                caller = sender
                due.append((time.monotonic() + ONE_WAY, datagram, ("127.0.0.1", PORT)))
            elif not (data := data_in(datagram)) or data.number != lost:
                due.append((time.monotonic() + ONE_WAY, datagram, caller))
        while due and due[0][0] <= time.monotonic():
            middle.sendto(*due.popleft()[1:])


def download(lost):
    """Returns the seconds that it took, and the packet that each resend replaces, with why."""
    with server():
        client = start_get("note", "copy", PORT + 1)
        try:
            relay(client, lost)
        finally:
            client.kill()
        assert client.returncode == 0 and filecmp.cmp("copy", "files/note", shallow=False)
        give_up_at = time.monotonic() + 10
        while not (end := re.search(r"at=([\d.]+)(\w+) end why=delivered", open("log").read())):
            assert time.monotonic() < give_up_at
            time.sleep(0.01)

    [events] = audit_log()
    resends = [(fields["replaces"], fields["why"]) for kind, fields in events if kind == "resend"]
    seconds = float(end[1]) * UNITS[end[2]]
    print(f"{seconds * 1000:.0f} ms, resends {resends}")
    return seconds, resends


middle = socket.socket(socket.AF_INET, socket.SOCK_DGRAM)
middle.bind(("127.0.0.1", PORT + 1))
make_file("note", 20 * CHUNK)

# On a busy machine the path isn't always steady, so this takes the fastest of several downloads.
seconds, resends = min(download(lost=None) for _ in range(7))
assert resends == []
seconds, resends = min(download(lost=19) for _ in range(7))
assert seconds <= 0.15 and resends == [("19", "probe")]
