#!/usr/bin/env python3
"""Floods of refused requests, with the log in a file and on a slow pipe."""
import filecmp
import os
import re
import resource
import subprocess
import sys
import threading
import time

sys.dont_write_bytecode = True
from harness import Caller, audit_log, make_file, server, start_get
from protocol import BUSY, NOT_FOUND, REFUSAL, REQUEST

LONG_NAME = b"/".join([b"x"] * 600)


def flood(name, count=2000):
    """Asks again as soon as it's refused. Returns the most refusals that may have been logged."""
    caller, started = Caller(), time.monotonic()
    cookie = caller.get_cookie()
    for _ in range(count):
        caller.send(REQUEST, cookie + name)
        assert caller.receive()[0] == REFUSAL
    return 10 * (int(time.monotonic() - started) + 1)


def check_log(most_logged, lines_each):
    lines = open("log").read().splitlines()
    if lines[0].startswith("A link that points outside"):  # Stet's runtime says this once.
        del lines[0]
    counts = [int(line.split("=")[1]) for line in lines if line.startswith("refusals_not_logged ")]
    logged = sum(line.startswith("refused ") for line in lines)
    assert 10 <= logged <= most_logged and logged + sum(counts) == 2000, (logged, counts)
    assert 0 not in counts and len(lines) - len(counts) == logged * lines_each


def read_slowly(pipe):
    with open("log", "wb", buffering=0) as log:
        while data := os.read(pipe.fileno(), 1000):
            log.write(data)
            time.sleep(len(data) / 100_000)


make_file("film", 100_000)
open("secret", "w").close()
os.symlink("../secret", "files/link")

with server(log=subprocess.PIPE) as process:
    reader = threading.Thread(target=read_slowly, args=[process.stderr])
    reader.start()
    flood(LONG_NAME)
    assert start_get("film", "film").wait(60) == 0
    assert filecmp.cmp("film", "files/film", shallow=False)
    time.sleep(2)
reader.join()
assert not re.search("drop|lost", open("log").read())
assert [events[-1][1]["why"] for events in audit_log()] == ["delivered"]

with server():
    most_logged = flood(LONG_NAME)
    time.sleep(2)
    check_log(most_logged, lines_each=1)

for name, lines_each in [(LONG_NAME, 1), (b"link", 2)]:
    with server():
        most_logged = flood(name)
    check_log(most_logged, lines_each)

# Being out of file descriptors is one way to be busy.
with server() as process:
    assert Caller().request(b"nope") == (REFUSAL, NOT_FOUND)
    _, hard_limit = resource.prlimit(process.pid, resource.RLIMIT_NOFILE)
    resource.prlimit(process.pid, resource.RLIMIT_NOFILE, (3, hard_limit))
    for _ in range(20):
        assert Caller().request(b"film") == (REFUSAL, BUSY)
assert "refus" not in open("log").read().split("\n", 1)[1]
