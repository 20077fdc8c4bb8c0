#!/usr/bin/env python3
"""Callers that ask for what they shouldn't, lie in their acknowledgments, or send noise."""
import filecmp
import os
import random
import sys
import time

sys.dont_write_bytecode = True
from harness import Caller, audit_log, make_file, server, start_get
from protocol import ACK, CHUNK, CLOSE, DATA, REFUSAL, parse_data

make_file("film", 1_000_000)
with open("secret", "w") as secret:
    secret.write("secret")
os.symlink("../secret", "files/link")
os.mkfifo("files/pipe")
with open("files/huge", "wb") as huge:
    huge.truncate(1 << 40)

with server():
    for name in [b"../secret", b"link", b"pipe", b"\xff", b"n" * 1212]:
        assert Caller().request(name)[0] == REFUSAL, name

    caller = Caller()
    kind, body = caller.request(b"huge")
    assert kind == DATA and parse_data(body).file_size == 1 << 40
    caller.send(CLOSE)

    # False acknowledgments never draw a chunk from beyond the first window.
    caller = Caller()
    packets = [caller.request(b"film")[1]] + [caller.receive()[1] for _ in range(9)]
    first = parse_data(packets[0])
    assert (first.number, first.chunk) == (0, 0)
    assert first.bytes == open("files/film", "rb").read(CHUNK)
    for last in range(1, 200):
        caller.ack(0, last, first.receipt)
    for _ in range(2):
        assert parse_data(caller.receive()[1]).chunk < 10
    caller.send(CLOSE)

    # A download gets through a stream of noise, some of which has a real download's id.
    noisy = Caller()
    noisy.request(b"film")
    client = start_get("film", "film")
    rng = random.Random(1)
    for count in range(20_000):
        kind = rng.choice([0, 2, 3, ACK, ACK, 5, 7, 8])
        noisy.send(kind, rng.choice([rng.randbytes(rng.randrange(1400)), bytes(24 * rng.randrange(20))]))
        if count % 100 == 0:
            time.sleep(0.001)
    assert client.wait(120) == 0 and filecmp.cmp("film", "files/film", shallow=False)

audit_log()
assert open("log").read().count("ignored_ack ") == 2
