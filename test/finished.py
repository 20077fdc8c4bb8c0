#!/usr/bin/env python3
"""More finished downloads than the server remembers, and late copies of their requests."""
import os
import sys

sys.dont_write_bytecode = True
from harness import CHALLENGE, CLOSE, DATA, REQUEST, Caller, make_file, server

REMEMBERED, TOTAL, AT_ONCE = 100_000, 220_000, 20


def send_all(kind, bodies):
    for caller.id, body in bodies.items():
        caller.send(kind, body)


def ask_all(bodies, kind):
    """Sends a request for each id, and returns the answers, which have to be of this kind."""
    send_all(REQUEST, bodies)
    answers = {}
    while len(answers) < len(bodies):
        datagram = caller.socket.recv(2000)
        if datagram[4:12] in bodies:
            assert datagram[3] == kind, datagram
            answers[datagram[4:12]] = datagram[12:]
    return answers


make_file("note", 10)
caller, batches = Caller(), []
caller.socket.settimeout(10)
with server():
    while len(batches) * AT_ONCE < TOTAL:
        cookies = ask_all({os.urandom(8): bytes(8) for _ in range(AT_ONCE)}, CHALLENGE)
        requests = {id: cookie + b"note" for id, cookie in cookies.items()}
        ask_all(requests, DATA)
        send_all(CLOSE, dict.fromkeys(requests, b""))
        batches.append(requests)

        # These are the oldest that it has to remember.
        if len(batches) % 10 == 0:
            send_all(REQUEST, batches[max(len(batches) - REMEMBERED // AT_ONCE, 0)])

assert sum(" start " in line for line in open("log")) == TOTAL
