"""A path between `get` and the server, which can delay, queue, lose or damage what it carries."""
import heapq
import itertools
import select
import socket
import time

from harness import PORT, outcome_of, start_get_over_old

SERVER, MIDDLE = ("127.0.0.1", PORT), ("127.0.0.1", PORT + 1)


def pass_on(datagram, _is_from_server, _seconds):
    return datagram


class Relay:
    """Carries one download.

    `tamper(datagram, is_from_server, seconds)` returns what to pass on, or None to lose it, and the
    relay stands still while it runs. What the server sends then waits in a queue, for a link that
    takes `per_packet` to send each, and is delayed by `detour()` as well as `one_way`.
    """

    def __init__(self, tamper=pass_on, one_way=0.01, per_packet=0, queue=2000, detour=lambda: 0):
        self.tamper, self.one_way, self.detour = tamper, one_way, detour
        self.per_packet, self.queue = per_packet, queue
        self.seconds = None  # how long the download took
        self.dropped = 0  # how many packets found the queue full
        self.delays = []  # the time that each of the others spent in it
        self._caller, self._busy_until, self._due, self._order = None, 0, [], itertools.count()

    def get(self, name, options=(), time_limit=50):
        """Runs `get NAME out`, and returns its Outcome once all that it sent has been carried."""
        with socket.socket(socket.AF_INET, socket.SOCK_DGRAM) as middle:
            middle.setsockopt(socket.SOL_SOCKET, socket.SO_RCVBUF, 4 << 20)
            middle.bind(MIDDLE)
            started = time.monotonic()
            client = start_get_over_old(name, MIDDLE[1], options)
            try:
                while client.poll() is None or self._due or is_readable(middle, 0):
                    assert time.monotonic() < started + time_limit, "it's taking too long"
                    wait = max(self._due[0][0] - time.monotonic(), 0) if self._due else 0.01
                    if is_readable(middle, wait):
                        self._accept(*middle.recvfrom(2000), time.monotonic() - started)
                    while self._due and self._due[0][0] <= time.monotonic():
                        middle.sendto(*heapq.heappop(self._due)[2:])
            finally:
                client.kill()
        self.seconds = time.monotonic() - started
        return outcome_of(client)

    def _accept(self, datagram, sender, seconds):
        is_from_server = sender == SERVER
        if not is_from_server:
            self._caller = sender
        elif self._caller is None:
            return  # It's left over from an earlier download.

        datagram = self.tamper(datagram, is_from_server, seconds)
        if datagram is None:
            return

        now = time.monotonic()
        if not is_from_server:
            self._post(datagram, SERVER, now + self.one_way)
        elif self._busy_until - now > self.queue * self.per_packet:
            self.dropped += 1
        else:
            self._busy_until = max(self._busy_until, now) + self.per_packet
            self.delays.append(self._busy_until - now)
            self._post(datagram, self._caller, self._busy_until + self.one_way + self.detour())

    def _post(self, datagram, target, arrival):
        heapq.heappush(self._due, (arrival, next(self._order), datagram, target))


def is_readable(middle, wait):
    return bool(select.select([middle], [], [], wait)[0])
