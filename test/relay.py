"""A path between `get` and the server, which can lose or damage what it carries."""
import heapq
import itertools
import select
import socket
import subprocess
import time

from harness import PORT, start_get

ONE_WAY = 0.01


def get_through(tamper, name, per_packet=0, queue=2000, options=()):
    """Runs `get NAME out`, and returns its exit code, its message and the seconds that it took.

    `tamper(datagram, is_from_server, seconds)` returns what to pass on, or None to lose it. What
    the server sends then waits in a queue, for a link that takes `per_packet` to send each.
    """
    with socket.socket(socket.AF_INET, socket.SOCK_DGRAM) as middle:
        middle.setsockopt(socket.SOL_SOCKET, socket.SO_RCVBUF, 4 << 20)
        middle.bind(("127.0.0.1", PORT + 1))
        started, due, order, busy_until, caller = time.monotonic(), [], itertools.count(), 0, None
        client = start_get(name, "out", PORT + 1, subprocess.PIPE, options)
        try:
            while client.poll() is None or due:
                assert time.monotonic() < started + 50, "the download is taking too long"
                wait = max(due[0][0] - time.monotonic(), 0) if due else 0.01
                if select.select([middle], [], [], wait)[0]:
                    datagram, sender = middle.recvfrom(2000)
                    datagram = tamper(datagram, sender[1] == PORT, time.monotonic() - started)
                    now = time.monotonic()
                    if datagram is not None and sender[1] != PORT:
                        caller, target = sender, ("127.0.0.1", PORT)
                        heapq.heappush(due, (now + ONE_WAY, next(order), datagram, target))
                    elif datagram is not None and busy_until - now <= queue * per_packet:
                        busy_until = max(busy_until, now) + per_packet
                        heapq.heappush(due, (busy_until + ONE_WAY, next(order), datagram, caller))
                while due and due[0][0] <= time.monotonic():
                    middle.sendto(*heapq.heappop(due)[2:])
        finally:
            client.kill()
    return client.returncode, client.stderr.read(), time.monotonic() - started
