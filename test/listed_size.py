#!/usr/bin/env python3
"""Files that hold more than their listed size, as procfs's do."""
import subprocess
import sys
from pathlib import Path

sys.dont_write_bytecode = True
from harness import Caller, make_file, server, start_get
from protocol import REFUSAL, UNREADABLE


def get(name):
    """Returns the exit code, message and file of `get NAME out`."""
    Path("out").write_bytes(b"old")
    client = start_get(name, "out", stderr=subprocess.PIPE)
    return client.wait(60), client.stderr.read(), Path("out").read_bytes()


REFUSED = (1, b"get: the server couldn't read the file\n", b"old")

with server(root="/proc/sys/kernel"):
    assert Caller().request(b"ostype") == (REFUSAL, UNREADABLE)
    assert get("ostype") == REFUSED

make_file("empty", 0)
with server():
    assert get("empty") == (0, b"", b"")

# Whatever a file in the kernel's folders lists, it arrives as `cat` gives it, or is refused.
for root in ["/proc/sys/kernel", "/proc/sys/fs"]:
    with server(root=root):
        for path in filter(Path.is_file, Path(root).iterdir()):
            if path.stat().st_mode & 0o444:
                result = get(path.name)
                assert result == REFUSED or result == (0, b"", path.read_bytes()), path
