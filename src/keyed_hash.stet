// A hash whose values nobody else can predict.
import siphash

pub type KeyedHash { key: [u8; 16] }

pub fn KeyedHash.new() -> KeyedHash {
  var key = [u8(0); 16]
  for index, byte in Random.bytes(16) { key[index] = byte }
  KeyedHash { key }
}

pub fn KeyedHash.of_bytes(self, bytes: [u8]) -> u64 { siphash.siphash(@key, bytes) }

// This is SipHash's quicker form, for long inputs. The number is hashed along with the bytes.
pub fn KeyedHash.of_numbered(self, number: Size, bytes: [u8]) -> u64 {
  siphash.siphash13(@key, u64(number), bytes)
}
