"""The protocol's datagrams, written from README.md alone."""
import collections
import struct

CHUNK = 1152
PLAIN, CHECKED = 1, 2
REQUEST, CHALLENGE, DATA, ACK, REFUSAL, CLOSE = range(1, 7)
NOT_FOUND, BAD_NAME, BUSY, UNREADABLE, CHANGED = (bytes([code]) for code in range(1, 6))

HEADER = struct.Struct(">2sBB8s")
NUMBER = struct.Struct(">Q")
DATA_NUMBERS = struct.Struct(">5Q")
NO_COOKIE = NUMBER.pack(0)

Message = collections.namedtuple("Message", "version kind id body checksum")
Data = collections.namedtuple("Data", "run file_size number receipt chunk bytes")
Request = collections.namedtuple("Request", "cookie name")


def encode(kind, download_id, body):
    """Returns a plain message."""
    return HEADER.pack(b"FS", PLAIN, kind, download_id) + body


def parse(datagram):
    """Takes a datagram of either version apart, without checking its checksum."""
    magic, version, kind, download_id = HEADER.unpack_from(datagram)
    assert magic == b"FS" and version in (PLAIN, CHECKED), datagram
    end = len(datagram) - (NUMBER.size if version == CHECKED else 0)
    return Message(version, kind, download_id, datagram[HEADER.size:end], datagram[end:])


def parse_data(body):
    return Data(*DATA_NUMBERS.unpack_from(body), body[DATA_NUMBERS.size:])


def data_in(datagram):
    """Returns None for another kind of message."""
    message = parse(datagram)
    return parse_data(message.body) if message.kind == DATA else None


def request_in(datagram):
    """Returns None for another kind of message."""
    message = parse(datagram)
    if message.kind != REQUEST:
        return None
    return Request(message.body[:NUMBER.size], message.body[NUMBER.size:])


def offset_of(layout, field):
    """Where a field of a Data or a Request begins in its datagram. Those before it are numbers."""
    return HEADER.size + layout._fields.index(field) * NUMBER.size


def crc64(data):
    """The CRC that xz uses."""
    crc = ones = (1 << 64) - 1
    for byte in data:
        crc ^= byte
        for _ in range(8):
            crc = crc >> 1 ^ (0xC96C5795D7870F42 if crc & 1 else 0)
    return crc ^ ones
