#!/usr/bin/env python3
"""The longest names, and names with odd bytes."""
import os
import sys
from pathlib import Path

sys.dont_write_bytecode = True
from harness import Caller, get, make_file, served, server, wait_for_log
from protocol import DATA, parse_data

# A plain request has no checksum, so it has room for 8 bytes more than `get`'s.
folder = "/".join(["d" * 199] * 6)
longest_checked, longest_plain = (f"{folder}/".ljust(size, "f") for size in [1204, 1212])
os.makedirs(f"files/{folder}")
make_file(longest_checked, 10)
make_file(longest_plain, 10)
with server():
    assert get(longest_checked) == served(longest_checked)

    too_long = get(longest_plain)
    assert (too_long.exit_code, too_long.out) == (2, b"old")

    kind, body = Caller().request(longest_plain.encode())
    assert kind == DATA and parse_data(body).bytes == Path(f"files/{longest_plain}").read_bytes()

odd = "a b\nc"
make_file(odd, 5)
os.symlink(odd, "files/in")
with server():
    assert get(odd) == served(odd)
    start_line = wait_for_log(r"download=\w+ at=\S+ start caller=\S+ (.*)\n")
    assert start_line[1] == r'file="a b\x0ac" bytes=5'
    assert get("in") == served(odd)
