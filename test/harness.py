"""What the scripts share: the built programs, their log, and a caller of their own."""
import collections
import contextlib
import os
import re
import socket
import struct
import subprocess
import time
from pathlib import Path

from protocol import ACK, CHALLENGE, CHUNK, NO_COOKIE, PLAIN, REQUEST, encode, parse

PORT = int(os.environ["PORT"])


@contextlib.contextmanager
def server(log=None, root="files"):
    """Serves a folder, with its log in ./log by default, and checks that it stops cleanly."""
    command = [os.environ["PROGRAM"], "--listen", f"127.0.0.1:{PORT}", "--root", root]
    with open("log", "w") as file:
        process = subprocess.Popen(command, stdout=subprocess.PIPE, stderr=log or file)
    try:
        assert process.stdout.readline().startswith(b"listening on")
        yield process
        process.terminate()
        assert process.wait(10) == 0
    finally:
        process.kill()


def make_file(name, size):
    os.makedirs("files", exist_ok=True)
    with open(f"files/{name}", "wb") as file:
        file.write(os.urandom(size))


def start_get(name, out, port=PORT, stderr=None, options=()):
    command = [f"{os.environ['BIN']}/get", "--from", f"127.0.0.1:{port}", *options, name, out]
    return subprocess.Popen(command, stderr=stderr)


# How a `get` ended: its exit code, its standard error, and what ./out then holds.
Outcome = collections.namedtuple("Outcome", "exit_code message out")


def saved(contents):
    return Outcome(0, b"", contents)


def served(name):
    """The Outcome of a download that gets this file as it is now."""
    return saved(Path(f"files/{name}").read_bytes())


def failed(reason):
    return Outcome(1, f"get: {reason}\n".encode(), b"old")


def start_get_over_old(name, port=PORT, options=()):
    """Starts `get NAME out`, where ./out holds "old"."""
    Path("out").write_bytes(b"old")
    return start_get(name, "out", port, subprocess.PIPE, options)


def outcome_of(client):
    return Outcome(client.wait(60), client.stderr.read(), Path("out").read_bytes())


def get(name):
    return outcome_of(start_get_over_old(name))


def wait_for_log(pattern):
    """Returns the first match in the server's log, which may take a moment to be written."""
    give_up_at = time.monotonic() + 10
    while not (match := re.search(pattern, Path("log").read_text())):
        assert time.monotonic() < give_up_at, pattern
        time.sleep(0.01)
    return match


def audit_log():
    """Checks that each delivered download's trace accounts for its speed and all its packets."""
    downloads = {}
    for line in open("log"):
        assert "panic" not in line, line
        if match := re.match(r"download=(\w+) at=\S+ (\w+) (.*)", line):
            fields = dict(re.findall(r"(\w+)=(\S+)", match[3]))
            downloads.setdefault(match[1], []).append((match[2], fields))

    for events in downloads.values():
        window, pace = "10", "200%"
        for _, fields in events:
            if "window" in fields:
                before, after = fields["window"].split("->")
                assert before == window, (window, fields)
                window = after
            if "pace" in fields:
                before, after = fields["pace"].split("->")
                assert before == pace, (pace, fields)
                pace = after

        (first_kind, start), (last_kind, end) = events[0], events[-1]
        assert (first_kind, last_kind) == ("start", "end")
        if end["why"] == "delivered":
            chunks = max(1, -(-int(start["bytes"]) // CHUNK))
            assert int(end["packets"]) == chunks + sum(kind == "resend" for kind, _ in events)

    return list(downloads.values())


class Caller:
    def __init__(self, address="127.0.0.1"):
        self.socket = socket.socket(socket.AF_INET, socket.SOCK_DGRAM)
        self.socket.bind((address, 0))
        self.socket.connect(("127.0.0.1", PORT))
        self.id = os.urandom(8)

    def send(self, kind, body=b""):
        self.socket.send(encode(kind, self.id, body))

    def receive(self, timeout=10):
        self.socket.settimeout(timeout)
        message = parse(self.socket.recv(2000))
        assert (message.version, message.id) == (PLAIN, self.id)
        return message.kind, message.body

    def get_cookie(self, name=b""):
        self.send(REQUEST, NO_COOKIE + name)
        kind, cookie = self.receive()
        assert kind == CHALLENGE
        return cookie

    def request(self, name):
        """Returns the server's first answer after the challenge."""
        self.send(REQUEST, self.get_cookie(name) + name)
        return self.receive()

    def ack(self, first, last, receipt):
        self.send(ACK, struct.pack(">3Q", first, last, receipt))
