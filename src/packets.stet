// What the server remembers of the packets that it has sent.
import /share/wire { AckRange }
import ./trace { Loss }

pub data Packet {
  number: Size,
  chunk: Size,
  sent_at: Duration,
  is_resend: Bool = false,
  loss: Loss? = none,  // This is set once the packet is taken for lost.
}

// Packets in rising order of number. Most acknowledgments are for the oldest, which a Deque removes
// quickly however large the window is.
pub type Packets { pub readonly queue: Deque<Packet> = Deque() }
  claim is_rising(@queue.items())

spec fn is_rising(packets: [Packet]) -> Bool {
  every later in 0..packets.size {
    every earlier in 0..later { packets[earlier].number < packets[later].number }
  }
}

pub fn Packets.new() -> Packets { Packets {} }

pub fn Packets.size(self) -> Size { @queue.size }

pub fn Packets.add(edit self, packet: Packet) {
  require @queue.last() is not some(last) or last.number < packet.number

  @queue.push_back(packet)
}

pub fn Packets.oldest(self) -> Packet? { @queue.first() }

pub fn Packets.take_oldest(edit self) -> Packet? {
  claim (result is none) == (old @size() == 0)
  claim if result is some(oldest) {
    (old @queue.items()).has(oldest) and @size() == old @size() - 1 and every packet in @queue {
      oldest.number < packet.number and (old @queue.items()).has(packet)
    }
  } else {
    @size() == 0
  }

  if @queue.is_empty() { return none }
  @queue.remove(0)
}

pub spec fn covers(ranges: [AckRange], number: Int) -> Bool {
  any range in ranges { range.first <= number <= range.last }
}

// Removes and returns the packets that the ranges cover.
pub fn Packets.take_covered(edit self, ranges: [AckRange]) -> List<Packet> {
  claim @size() + result.size == old @size()
  claim every packet in result {
    (old @queue.items()).has(packet) and covers(ranges, packet.number)
  }

  claim every packet in @queue { (old @queue.items()).has(packet) }

  var taken = List<Packet>()
  for range in ranges {
    at = @position_of(range.first)
    while at < @queue.size and range.first <= @queue[at].number <= range.last {
      // This step saves the prover a long search.
      prove covers(ranges, @queue[at].number) and (old @queue.items()).has(@queue[at])
      taken.push(@queue.remove(at))
    }
  }

  taken
}

// Whether there's a packet numbered from `first` up to, but not including, `end`.
pub fn Packets.has_between(self, first: Size, end: Size) -> Bool {
  @queue.get(@position_of(first)) is some(packet) and packet.number < end
}

// Returns the position of the first packet with this number or a higher one.
fn Packets.position_of(self, number: Int) -> Size {
  var low = 0, high = @queue.size
  while low < high {
    middle = (low + high) / 2
    if @queue[middle].number < number { low = middle + 1 } else { high = middle }
  }

  low
}
