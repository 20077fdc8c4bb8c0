type Small = Int where 0 <= it <= 12

test "ranges in any order, even overlapping, take just the packets in them" (
  numbers: Set<Small>,
  ends: List<(Small, Small)>,
) {
  held = numbers.keys().sorted()
  var packets = Packets.new()
  for number in held {
    packets.add(Packet { number, chunk: 0, sent_at: 0s, kind: Kind.all[number % 3] })
  }

  ranges = ends.map(((a, b)) => AckRange { first: min(a, b), last: max(a, b), receipt: 0 })

  taken = packets.take_covered(ranges).map(packet => packet.number)
  expected = held.filter(number => ranges.any(range => range.first <= number <= range.last))
  expect taken.sorted() == expected
  expect packets.by_number.keys() == held.filter(number => not taken.has(number))

  _ = packets.take_oldest()
  expect packets.probe_count == packets.by_number.values().count(packet => packet.kind is :probe)
}
