#!/usr/bin/env python3
"""Files that change on a real disk while they're being downloaded."""
import itertools
import os
import signal
import struct
import subprocess
import sys
import time
from pathlib import Path

sys.dont_write_bytecode = True
from harness import Caller, audit_log, failed, make_file, saved, server
from protocol import CHANGED, CHUNK, DATA, REFUSAL, crc64, data_in, parse_data
from relay import Relay

CHUNKS = 30  # This is more than the first window, so the rest is read after the change.
A, B = b"a" * 1_000_000, b"b" * 1_000_000


def download(name, change):
    """Calls `change` after the first packet, and returns the file or else the message that ended it."""
    caller, chunks = Caller(), {}
    kind, body = caller.request(name.encode())
    assert kind == DATA
    change(f"files/{name}")
    while kind == DATA:
        data = parse_data(body)
        chunks[data.chunk] = data.bytes
        caller.ack(data.number, data.number, data.receipt)
        if len(chunks) == CHUNKS:
            return b"".join(chunks[index] for index in range(CHUNKS))
        kind, body = caller.receive()
    return kind, body


def overwrite(path):
    with open(path, "r+b") as file:
        file.write(bytes(CHUNKS * CHUNK))


def rename_over(path):
    make_file("newer", CHUNKS * CHUNK)
    os.replace("files/newer", path)


originals = {}
for name in ["overwritten", "replaced"]:
    make_file(name, CHUNKS * CHUNK)
    os.utime(f"files/{name}", (0, 0))  # A write now can't fall in the same tick of the disk's clock.
    with open(f"files/{name}", "rb") as file:
        originals[name] = file.read()

with server():
    assert download("overwritten", overwrite) == (REFUSAL, CHANGED)
    assert download("replaced", rename_over) == originals["replaced"]

assert len(audit_log()) == 2


def get_with_changes(partway):
    """Returns the Outcome of fetching f.

    `partway` maps a count of data packets to a shell line, which runs while the relay stands still.
    """
    def run_when_due(datagram, _is_from_server, _seconds):
        if data_in(datagram) and (line := partway.get(next(counts))):
            subprocess.run(line, shell=True, cwd="files", check=True)
        return datagram

    counts = itertools.count(1)
    return Relay(run_when_due, one_way=0).get("f", time_limit=120)


def make_versions(old=A, new=B):
    for name, contents in [("f", old), ("new", new)]:
        Path(f"files/{name}").write_bytes(contents)
        os.utime(f"files/{name}", (0, 0))
    time.sleep(0.02)  # A write now can't fall in the same tick of the disk's clock.


TOLD_OF_CHANGE = failed("the file changed during the download")

with server():
    make_versions()
    assert get_with_changes({20: "cp -p new f"}) == TOLD_OF_CHANGE
    assert get_with_changes({}) == saved(B)

    make_versions()
    assert get_with_changes({20: "mv new f"}) == saved(A)
    assert get_with_changes({}) == saved(B)

    make_versions()
    assert get_with_changes({20: "cat f > /dev/null", 100: "rm f"}) == saved(A)

    for line in ["cp -p new f && rm f", "cp -p new f && mv new f", "chmod 600 f", "mv f g"]:
        make_versions()
        assert get_with_changes({20: line}) == TOLD_OF_CHANGE, line

endings = [events[-1][1]["why"] for events in audit_log()]
assert endings == ["changed"] + ["delivered"] * 4 + ["changed"] * 4, endings


def page(letter):
    return letter * 4088 + struct.pack("<Q", crc64(letter * 4088))


# Pages that end with their own CRC-64 all look alike to that CRC.
OLD, NEW = page(b"a") * 2000, page(b"b") + page(b"a") * 1998 + page(b"b")
with server():
    for line, expected in [
        ("cp -p new f; ln f bak", TOLD_OF_CHANGE),
        ("cp -p new f; rm f", TOLD_OF_CHANGE),
        ("ln f bak2", saved(OLD)),
    ]:
        make_versions(OLD, NEW)
        assert get_with_changes({1000: f"sleep 0.03; {line}"}) == expected, line


def copy_behind_link(datagram, _is_from_server, _seconds):
    if (data := data_in(datagram)) and data.chunk == 1000 and not os.path.exists("files/bak"):
        time.sleep(0.03)

        # On a busy machine, the server could still be sending, and see a copy that's half done.
        process.send_signal(signal.SIGSTOP)
        os.waitpid(process.pid, os.WUNTRACED)
        subprocess.run("cp -p new f; ln f bak", shell=True, cwd="files", check=True)
        process.send_signal(signal.SIGCONT)
    return datagram


# If such a copy only changes bytes that haven't been sent, the new version arrives whole.
OLD = os.urandom(8000 * CHUNK - 1) + b"a"
NEW = OLD[:-1] + b"b"
os.remove("files/bak")
make_versions(OLD, NEW)
with server() as process:
    assert Relay(copy_behind_link).get("f") == saved(NEW)
