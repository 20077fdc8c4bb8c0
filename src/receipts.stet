// Each packet carries a receipt that only its receiver learns, and an acknowledgment has to give
// the XOR of the receipts in each range. Without that, a caller could acknowledge packets that were
// lost, or that it expects to be sent, and so take more than its share of the network.
//
// Packet n's receipt is mark(n) XOR mark(n + 1). The marks inside a range cancel out, so a range of
// any length is checked with two hashes, and nothing is stored.
import /share/wire { AckRange }
import ./keyed_hash { KeyedHash }

pub type Receipts { hash: KeyedHash }

pub fn Receipts.new() -> Receipts { Receipts { hash: KeyedHash.new() } }

pub fn Receipts.for_packet(self, number: Size) -> u64 {
  claim result == @mark(u64(number)) ^ @mark(u64(number) + 1)

  @for_range(number, number)
}

pub fn Receipts.confirms(self, range: AckRange) -> Bool {
  claim result == (range.receipt == @mark(u64(range.first)) ^ @mark(u64(range.last) + 1))

  range.receipt == @for_range(range.first, range.last)
}

fn Receipts.for_range(self, first: Size, last: Size) -> u64 {
  @mark(u64(first)) ^ @mark(u64(last) + 1)
}

fn Receipts.mark(self, boundary: u64) -> u64 { @hash.of_bytes(boundary.be_bytes()) }
