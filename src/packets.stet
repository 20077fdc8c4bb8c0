// What the server remembers of the packets that it has sent.
import sorted { SortedMap }
import /share/wire { AckRange }
import ./trace { Loss }

pub data Packet {
  number: Size,
  chunk: Size,
  sent_at: Duration,
  is_resend: Bool = false,
  loss: Loss? = none,  // This is set once the packet is taken for lost.
}

// Packets in order of number. A caller chooses which to acknowledge, so removing one has to be
// quick wherever it is.
pub type Packets { by_number: SortedMap<Size, Packet> = SortedMap.new() }
  claim @by_number.is_valid()
  claim every number: Size {
    if @by_number.get(number) is some(packet) { packet.number == number }
  }

pub spec fn Packets.has(self, packet: Packet) -> Bool { @by_number.get(packet.number) == packet }

pub fn Packets.new() -> Packets { Packets {} }

pub fn Packets.size(self) -> Size { @by_number.size }

pub fn Packets.add(edit self, packet: Packet) {
  claim @size() == old @size() + 1
  claim every other: Packet { @has(other) == (other == packet or (old self).has(other)) }

  if @by_number.put(packet.number, packet) is not none { panic("a number was used twice") }
}

pub fn Packets.oldest(self) -> Packet? { @by_number.first()?.value }

pub fn Packets.take_oldest(edit self) -> Packet? {
  claim (result is none) == (old @size() == 0)
  claim @size() == max(old @size() - 1, 0)
  claim if result is some(oldest) { (old self).has(oldest) }
  claim every packet: Packet {
    if @has(packet) {
      (old self).has(packet) and result is some(oldest) and oldest.number < packet.number
    }
  }

  @by_number.pop_first()?.value
}

pub spec fn covers(ranges: [AckRange], number: Int) -> Bool {
  any range in ranges { range.first <= number <= range.last }
}

// Removes and returns the packets that the ranges cover.
pub fn Packets.take_covered(edit self, ranges: [AckRange]) -> List<Packet> {
  claim @size() + result.size == old @size()
  claim every packet in result { (old self).has(packet) and covers(ranges, packet.number) }
  claim every packet: Packet {
    if @has(packet) { (old self).has(packet) }
  }

  var taken = List<Packet>()
  for range in ranges {
    invariant @size() + taken.size == old @size()

    while @take_first_in(range) is some(found) {
      invariant @size() + taken.size == old @size()
      invariant every packet in taken { (old self).has(packet) and covers(ranges, packet.number) }
      invariant every packet: Packet {
        if @has(packet) { (old self).has(packet) }
      }

      taken.push(found)
    }
  }

  taken
}

fn Packets.take_first_in(edit self, range: AckRange) -> Packet? {
  claim if result is some(found) {
    (old self).has(found)
      and range.first <= found.number <= range.last
      and @size() == old @size() - 1
  } else {
    @size() == old @size()
  }

  claim every packet: Packet {
    if @has(packet) { (old self).has(packet) }
  }

  number = try @first_number_from(range.first)
  if range.first <= number <= range.last { @by_number.remove(number) } else { none }
}

// Whether there's a packet numbered from `first` up to, but not including, `end`.
pub fn Packets.has_between(self, first: Size, end: Size) -> Bool {
  @first_number_from(first) is some(number) and number < end
}

fn Packets.first_number_from(self, first: Size) -> Size? {
  var entries = @by_number.iter().at_least(first)
  entries.next()?.key
}
