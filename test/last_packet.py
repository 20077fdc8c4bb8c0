#!/usr/bin/env python3
"""Downloads of 20 chunks through a relay with a round trip of 20 ms, which may lose the last."""
import sys

sys.dont_write_bytecode = True
from harness import audit_log, make_file, served, server, wait_for_log
from protocol import CHUNK, data_in
from relay import Relay

UNITS = {"ns": 1e-9, "us": 1e-6, "ms": 1e-3, "s": 1}


def download(lost):
    """Returns the seconds that it took, and the packet that each resend replaces, with why."""
    def lose(datagram, _is_from_server, _seconds):
        return None if (data := data_in(datagram)) and data.number == lost else datagram

    with server():
        assert Relay(lose).get("note", time_limit=20) == served("note")
        end = wait_for_log(r"at=([\d.]+)(\w+) end why=delivered")

    [events] = audit_log()
    resends = [(fields["replaces"], fields["why"]) for kind, fields in events if kind == "resend"]
    seconds = float(end[1]) * UNITS[end[2]]
    print(f"{seconds * 1000:.0f} ms, resends {resends}")
    return seconds, resends


make_file("note", 20 * CHUNK)

# On a busy machine the path isn't always steady, so this takes the fastest of several downloads.
seconds, resends = min(download(lost=None) for _ in range(7))
assert resends == []
seconds, resends = min(download(lost=19) for _ in range(7))
assert seconds <= 0.15 and resends == [("19", "probe")]
