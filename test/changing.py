#!/usr/bin/env python3
"""Files that change on a real disk while they're being downloaded."""
import os
import struct
import sys

sys.dont_write_bytecode = True
from harness import CHUNK, DATA, REFUSAL, Caller, audit_log, make_file, server

CHUNKS = 30  # This is more than the first window, so the rest is read after the change.


def download(name, change):
    """Calls `change` after the first packet, and returns the file or else the refusal's code."""
    caller, chunks = Caller(), {}
    kind, body = caller.request(name.encode())
    assert kind == DATA
    change(f"files/{name}")
    while kind == DATA:
        _, _, number, receipt, chunk = struct.unpack(">5Q", body[:40])
        chunks[chunk] = body[40:]
        caller.ack(number, number, receipt)
        if len(chunks) == CHUNKS:
            return b"".join(chunks[index] for index in range(CHUNKS))
        kind, body = caller.receive()
    assert kind == REFUSAL
    return body[0]


def overwrite(path):
    with open(path, "r+b") as file:
        file.write(bytes(CHUNKS * CHUNK))


def rename_over(path):
    make_file("newer", CHUNKS * CHUNK)
    os.replace("files/newer", path)


originals = {}
for name in ["overwritten", "replaced"]:
    make_file(name, CHUNKS * CHUNK)
    os.utime(f"files/{name}", (0, 0))  # A write now can't fall in the same tick of the disk's clock.
    with open(f"files/{name}", "rb") as file:
        originals[name] = file.read()

with server():
    assert download("overwritten", overwrite) == 5
    assert download("replaced", rename_over) == originals["replaced"]

assert len(audit_log()) == 2
