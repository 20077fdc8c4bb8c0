#!/usr/bin/env python3
"""More finished downloads than the server remembers, and late copies of their requests."""
import os
import sys

sys.dont_write_bytecode = True
from harness import Caller, make_file, server
from protocol import CHALLENGE, CLOSE, DATA, NO_COOKIE, REQUEST, parse

REMEMBERED, TOTAL, AT_ONCE = 100_000, 220_000, 20


def send_all(kind, bodies):
    for caller.id, body in bodies.items():
        caller.send(kind, body)


def ask_all(bodies, kind):
    """Sends a request for each id, and returns the answers, which have to be of this kind."""
    send_all(REQUEST, bodies)
    answers = {}
    while len(answers) < len(bodies):
        message = parse(caller.socket.recv(2000))
        if message.id in bodies:
            assert message.kind == kind, message
            answers[message.id] = message.body
    return answers


make_file("note", 10)
caller, batches = Caller(), []
caller.socket.settimeout(10)
with server():
    while len(batches) * AT_ONCE < TOTAL:
        cookies = ask_all({os.urandom(8): NO_COOKIE for _ in range(AT_ONCE)}, CHALLENGE)
        requests = {id: cookie + b"note" for id, cookie in cookies.items()}
        ask_all(requests, DATA)
        send_all(CLOSE, dict.fromkeys(requests, b""))
        batches.append(requests)

        # These are the oldest that it has to remember.
        if len(batches) % 10 == 0:
            send_all(REQUEST, batches[max(len(batches) - REMEMBERED // AT_ONCE, 0)])

assert sum(" start " in line for line in open("log")) == TOTAL
