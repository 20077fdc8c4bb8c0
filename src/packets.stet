// What the server remembers of the packets that it has sent.
import sorted { SortedMap }
import /share/wire { AckRange }
import ./trace { Loss }

pub type Kind =
  | fresh   // Its chunk has never been sent before.
  | resend  // It replaces a packet that was taken for lost.
  | probe   // It repeats a packet that's still in flight.

pub data Packet {
  number: Size,
  chunk: Size,
  sent_at: Duration,
  kind: Kind,
  loss: Loss? = none,  // This is set once the packet is taken for lost.
}

pub fn Packet.known_loss(self) -> Loss { @loss else panic("the packet was taken for lost") }

// Packets in order of number. A caller chooses which to acknowledge, so removing one has to be
// quick wherever it is.
pub type Packets {
  by_number: SortedMap<Size, Packet> = SortedMap.new(),
  pub readonly probe_count: Int = 0,
}
  claim @by_number.is_valid()
  claim @probe_count == @by_number.entries().count(entry => entry.value.kind is :probe)
  claim every number: Size {
    if @by_number.get(number) is some(packet) { packet.number == number }
  }

pub spec fn Packets.has(self, packet: Packet) -> Bool { @get(packet.number) == packet }

pub spec fn Packets.has_number(self, number: Size) -> Bool { @get(number) is not none }

pub spec fn Packets.get(self, number: Size) -> Packet? { @by_number.get(number) }

// How many are numbered `first` or higher.
pub spec fn Packets.count_from(self, first: Size) -> Int {
  @by_number.entries().count(entry => entry.key >= first)
}

pub fn Packets.new() -> Packets { Packets {} }

pub fn Packets.size(self) -> Size {
  claim result == @count_from(0)
  claim (result == 0) == every number: Size { not @has_number(number) }

  proof @by_number.size_counts_entries()
  @by_number.size
}

pub fn Packets.add(edit self, packet: Packet) {
  claim @size() == old @size() + 1
  claim not (old self).has_number(packet.number) and @has(packet)
  claim every number: Size {
    number == packet.number or @get(number) == (old self).get(number)
  }

  if @by_number.put(packet.number, packet) is not none { panic("a number was used twice") }
  @probe_count += Int(packet.kind is :probe)
}

pub fn Packets.oldest(self) -> Packet? {
  claim if result is some(oldest) { @has(oldest) }
  claim every number: Size {
    if @has_number(number) { result is some(oldest) and oldest.number <= number }
  }

  @by_number.first()?.value
}

pub fn Packets.oldest_except_probes(self) -> Packet? {
  claim if result is some(oldest) { @has(oldest) and oldest.kind is not :probe }
  claim every number: Size {
    if @get(number) is some(packet) and packet.kind is not :probe {
      result is some(oldest) and oldest.number <= number
    }
  }

  @by_number.iter().first_where(entry => entry.value.kind is not :probe)?.value
}

// The latest packet with the highest of these chunks. This looks at every packet.
pub fn Packets.latest_with_highest(self, chunks: Set<Size>) -> Packet? {
  claim if result is some(found) { @has(found) and chunks.has(found.chunk) }
  claim every number: Size {
    if @get(number) is some(packet) and chunks.has(packet.chunk) {
      result is some(found)
        and packet.chunk <= found.chunk
        and (packet.chunk < found.chunk or number <= found.number)
    }
  }

  candidates = @by_number.values().filter(packet => chunks.has(packet.chunk))
  prove every packet in @by_number.entries().map(entry => entry.value) { @has(packet) }
  candidates.max_by(packet => (packet.chunk, packet.number))
}

pub fn Packets.take_oldest(edit self) -> Packet? {
  claim result == (old self).oldest()
  claim (result is none) == (old @size() == 0)
  claim @size() == max(old @size() - 1, 0)
  claim every number: Size {
    @get(number) == if result?.number == number { none } else { (old self).get(number) }
  }

  oldest = (try @by_number.pop_first()).value
  @probe_count -= Int(oldest.kind is :probe)
  oldest
}

pub spec fn covers(ranges: [AckRange], number: Int) -> Bool {
  any range in ranges { range.first <= number <= range.last }
}

pub proof fn covers_either(a: [AckRange], b: [AckRange]) {
  claim every number: Int {
    covers(a + b, number) == (covers(a, number) or covers(b, number))
  }
}

// Removes and returns the packets that the ranges cover.
pub fn Packets.take_covered(edit self, ranges: [AckRange]) -> List<Packet> {
  claim @size() + result.size == old @size()
  claim every number: Size {
    @get(number) == if covers(ranges, number) { none } else { (old self).get(number) }
  }

  claim is_split(old self, self, result)

  var taken = List<Packet>()
  for at, range in ranges {
    while @take_first_in(range) is some(found) {
      invariant is_split(old self, self, taken)
      invariant every number: Size {
        if covers(ranges[..at], number) { not @has_number(number) }
      }

      invariant every number: Size {
        @get(number) == (old self).get(number)
          or (not @has_number(number) and covers(ranges[..=at], number))
      }

      taken.push(found)
    }
  }

  taken
}

// `taken` has just the packets that were in `before` and aren't in `after`, once each.
pub spec fn is_split(before: Packets, after: Packets, taken: [Packet]) -> Bool {
  (every packet in taken { before.has(packet) and not after.has_number(packet.number) })
    and (every number: Size {
      if before.get(number) is some(packet) { after.has_number(number) or taken.has(packet) }
    })
    and every first: Size {
      taken.count(packet => packet.number >= first)
        == before.count_from(first) - after.count_from(first)
    }
}

fn Packets.take_first_in(edit self, range: AckRange) -> Packet? {
  claim if result is some(found) {
    (old self).has(found)
      and range.first <= found.number <= range.last
      and @size() == old @size() - 1
      and every first: Size {
        @count_from(first) == (old self).count_from(first) - Int(found.number >= first)
      }
  } else {
    identical(self, old self) and every number: Size {
      if range.first <= number <= range.last { not @has_number(number) }
    }
  }

  claim every number: Size {
    @get(number) == if result?.number == number { none } else { (old self).get(number) }
  }

  number = try @first_number_from(range.first)
  if not range.first <= number <= range.last { return none }
  packet = try @by_number.remove(number)
  @probe_count -= Int(packet.kind is :probe)
  packet
}

// Whether there's a packet numbered from `first` up to, but not including, `end`.
pub fn Packets.has_between(self, first: Size, end: Size) -> Bool {
  claim result == any number: Size { first <= number < end and @has_number(number) }

  @first_number_from(first) is some(number) and number < end
}

fn Packets.first_number_from(self, first: Size) -> Size? {
  claim if result is some(found) { found >= first and @has_number(found) }
  claim every number: Size {
    if number >= first and @has_number(number) { result is some(found) and found <= number }
  }

  var entries = @by_number.iter().at_least(first)
  entries.next()?.key
}
