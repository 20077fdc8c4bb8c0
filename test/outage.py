#!/usr/bin/env python3
"""Downloads over a path that loses every packet in one direction, from 1 s to 3 s."""
import sys

sys.dont_write_bytecode = True
from harness import audit_log, make_file, served, server
from protocol import CHUNK
from relay import Relay


def download(chunks, queue, loses_data):
    """Returns the seconds that it took. The path loses either the data or the acknowledgments."""
    def outage(datagram, is_from_server, seconds):
        return None if is_from_server == loses_data and 1 <= seconds < 3 else datagram

    make_file("film", chunks * CHUNK)
    relay = Relay(outage, per_packet=0.001, queue=queue)
    with server():
        assert relay.get("film") == served("film")
    print(f"{chunks} chunks took {relay.seconds:.1f} s")
    audit_log()
    return relay.seconds


assert download(8000, queue=2000, loses_data=True) <= 20

# Only resends are left when this outage ends.
assert download(3500, queue=2000, loses_data=True) <= 15

assert download(8000, queue=40, loses_data=False) <= 15
