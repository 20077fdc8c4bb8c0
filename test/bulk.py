#!/usr/bin/env python3
"""A large download, many at once, and then as many as the server allows."""
import filecmp
import sys

sys.dont_write_bytecode = True
from harness import Caller, audit_log, make_file, server, start_get
from protocol import BUSY, DATA, REFUSAL

make_file("large", 200_000_000)
make_file("small", 2_000_000)
with server():
    assert start_get("large", "large").wait(300) == 0
    assert filecmp.cmp("large", "files/large", shallow=False)

    clients = [start_get("small", f"small-{index}") for index in range(63)]
    for index, client in enumerate(clients):
        assert client.wait(300) == 0
        assert filecmp.cmp(f"small-{index}", "files/small", shallow=False)

assert len(audit_log()) >= 64

with server():
    callers = [Caller(f"127.0.0.{1 + index // 64}") for index in range(512)]
    assert all(caller.request(b"small")[0] == DATA for caller in callers)
    assert Caller("127.0.0.9").request(b"small") == (REFUSAL, BUSY)

assert len(audit_log()) == 512
