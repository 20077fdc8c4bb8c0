#!/usr/bin/env python3
"""Downloads over a deep queue that loses every packet from 1 s to 3 s."""
import filecmp
import sys

sys.dont_write_bytecode = True
from harness import audit_log, make_file, server
from protocol import CHUNK
from relay import get_through


def outage(datagram, is_from_server, seconds):
    return None if is_from_server and 1 <= seconds < 3 else datagram


# With 3,500 chunks, only resends are left when the outage ends.
for chunks, allowed in [(8000, 20), (3500, 15)]:
    make_file("film", chunks * CHUNK)
    with server():
        exit_code, _, seconds = get_through(outage, "film", per_packet=0.001)
    print(f"{chunks} chunks took {seconds:.1f} s")
    assert exit_code == 0 and filecmp.cmp("out", "files/film", shallow=False)
    assert seconds <= allowed
    audit_log()
