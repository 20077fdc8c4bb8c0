#!/usr/bin/env python3
"""A `get` that's interrupted partway through a large file."""
import os
import signal
import sys
import time

sys.dont_write_bytecode = True
from harness import outcome_of, server, start_get_over_old, wait_for_log

# If this script was started with SIGINT ignored, `get` would inherit that.
signal.signal(signal.SIGINT, signal.default_int_handler)

os.mkdir("files")
with open("files/huge", "wb") as huge:
    huge.truncate(100 * 10**9)

with server():
    others = set(os.listdir())
    client = start_get_over_old("huge")
    try:
        wait_for_log(" speedup ")
        time.sleep(0.1)
        client.send_signal(signal.SIGINT)
        outcome = outcome_of(client)
    finally:
        client.kill()

    assert (outcome.exit_code, outcome.out) == (-signal.SIGINT, b"old")
    assert set(os.listdir()) == others | {"out"}
    assert wait_for_log(r" end why=(\w+) ")[1] == "closed_by_caller"
