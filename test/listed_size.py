#!/usr/bin/env python3
"""Files that hold more than their listed size, as procfs's do."""
import sys
from pathlib import Path

sys.dont_write_bytecode = True
from harness import Caller, failed, get, make_file, saved, server, wait_for_log
from protocol import REFUSAL, UNREADABLE

REFUSED = failed("the server couldn't read the file")

with server(root="/proc/sys/kernel"):
    assert Caller().request(b"ostype") == (REFUSAL, UNREADABLE)
    assert get("ostype") == REFUSED
    assert wait_for_log("couldn't read (.*)\n")[1] == (
        '"/proc/sys/kernel/ostype (it holds more than its listed size)": it\'s too large'
    )

make_file("empty", 0)
with server():
    assert get("empty") == saved(b"")

# Whatever a file in the kernel's folders lists, it arrives as `cat` gives it, or is refused.
for root in ["/proc/sys/kernel", "/proc/sys/fs"]:
    with server(root=root):
        for path in filter(Path.is_file, Path(root).iterdir()):
            if path.stat().st_mode & 0o444:
                result = get(path.name)
                assert result == REFUSED or result == saved(path.read_bytes()), path
