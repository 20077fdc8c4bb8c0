#!/usr/bin/env python3
"""Downloads over a deep queue that loses every packet from 1 s to 3 s."""
import sys

sys.dont_write_bytecode = True
from harness import audit_log, make_file, served, server
from protocol import CHUNK
from relay import Relay


def outage(datagram, is_from_server, seconds):
    return None if is_from_server and 1 <= seconds < 3 else datagram


# With 3,500 chunks, only resends are left when the outage ends.
for chunks, allowed in [(8000, 20), (3500, 15)]:
    make_file("film", chunks * CHUNK)
    relay = Relay(outage, per_packet=0.001)
    with server():
        assert relay.get("film") == served("film")
    print(f"{chunks} chunks took {relay.seconds:.1f} s")
    assert relay.seconds <= allowed
    audit_log()
