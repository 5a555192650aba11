// The table's keyed hashes. Subscribers choose their packets' headers, so with a hash that they
// could work out, they could crowd one bucket and slow everyone down.
import siphash
import ./packets { Packet }

pub type Secret = [u8; 16]

pub const golden_ratio: u64 = 0x9e37_79b9_7f4a_7c15

// A chosen port is public, so it mustn't give away anything about a bucket.
type Purpose = bucket_keys | port_choice

// Nobody sees a bucket's hash, so it can be a keyed multiplication, which is far cheaper than
// SipHash.
pub type BucketHasher { left: u64, right: u64 }

pub fn BucketHasher.new(secret: Secret) -> BucketHasher {
  purpose = u64(Int(Purpose.bucket_keys)).le_bytes()
  BucketHasher {
    left: siphash.siphash13(secret, 0, purpose),
    right: siphash.siphash13(secret, 1, purpose),
  }
}

// The second multiplication keeps a run of consecutive keys from landing in a pattern.
pub inline fn BucketHasher.hash(self, key: (u64, u64)) -> u64 {
  (left, right) = (key.0 ^ @left, key.1 ^ @right)
  (left.mul_high(right) ^ (left *% right)) *% golden_ratio
}

// No two picks from a pool have the same number, so a packet's last port says nothing of its next.
pub fn port_hash(secret: Secret, packet: Packet, pick_number: Int) -> u64 {
  ports = (u64(packet.source.port) << 16) | u64(packet.destination.port)

  // Whole words are hashed, since reading bytes that were just stored one by one stalls the CPU.
  other_bits = (ports << 16) | (u64(Int(packet.protocol)) << 8) | u64(Int(Purpose.port_choice))
  var words = [u8(0); 16]
  words.store_le64(0, other_bits)
  words.store_le64(8, u64(pick_number))
  siphash.siphash13(secret, addresses_of(packet), words)
}

fn addresses_of(packet: Packet) -> u64 {
  (u64(u32(packet.source.address)) << 32) | u64(u32(packet.destination.address))
}
