#!/usr/bin/env python3
"""Downloads over a path that flips bits, and passes them on with a good UDP checksum."""
import random
import sys

sys.dont_write_bytecode = True
from harness import audit_log, make_file, served, server
from protocol import CHECKED, CHUNK, NO_COOKIE, NUMBER, Data, Request
from protocol import crc64, data_in, offset_of, parse, request_in
from relay import Relay


def flip(datagram, at, bit=0):
    return datagram[:at] + bytes([datagram[at] ^ 1 << bit]) + datagram[at + 1:]


def flip_first(is_target, at):
    """Returns a path that flips a bit of this byte, in the first datagram that's a target."""
    def tamper(datagram, _is_from_server, _seconds):
        if tamper.has_flipped or not is_target(datagram):
            return datagram
        tamper.has_flipped = True
        return flip(datagram, at)

    tamper.has_flipped = False
    return tamper


def download(name, tamper):
    """Checks that the file arrives whole, and that no other was sent. Returns the trace."""
    with server():
        assert Relay(tamper).get(name) == served(name)
    [events] = audit_log()
    assert events[0][1]["file"] == name and events[-1][1]["ignored_acks"] == "0"
    return events


def has_chunk_1000(datagram):
    return (data := data_in(datagram)) and data.chunk == 1000


def has_cookie(datagram):
    return (request := request_in(datagram)) and request.cookie != NO_COOKIE


# The bit is amid the chunk's bytes, or is the lowest of a number.
make_file("film", 8000 * CHUNK)
last_bytes = [offset_of(Data, field) + NUMBER.size - 1 for field in ["chunk", "number", "receipt"]]
for at in [offset_of(Data, "bytes") + CHUNK // 2] + last_bytes:
    events = download("film", flip_first(has_chunk_1000, at))
    assert any(kind == "resend" and fields["chunk"] == "1000" for kind, fields in events), at

make_file("part0", 5000)
make_file("part1", 5000)
to_part1 = flip_first(has_cookie, offset_of(Request, "name") + len("part"))
download("part0", to_part1)
assert to_part1.has_flipped


def check_form(datagram, _is_from_server, _seconds):
    message = parse(datagram)
    assert message.version == CHECKED
    assert message.checksum == NUMBER.pack(crc64(datagram.removesuffix(message.checksum)))
    return datagram


download("part0", check_form)


def flip_some(datagram, _is_from_server, _seconds):
    if rng.random() >= 0.01:
        return datagram
    return flip(datagram, rng.randrange(len(datagram)), rng.randrange(8))


rng = random.Random(1)
make_file("film", 2000 * CHUNK)
download("film", flip_some)
