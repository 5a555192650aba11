// The table's keyed hashes. Subscribers choose their packets' headers, so with a hash that they
// could work out, they could crowd one bucket and slow everyone down.
import siphash
import ./packets { Endpoint, Packet, Protocol }

pub type Secret = [u8; 16]

// A chosen port is public, so it mustn't give away anything about a bucket.
type Purpose = bucket_keys | port_choice

// Nobody sees a bucket's hash, so it can be a keyed multiplication, which is far cheaper than
// SipHash.
pub type BucketHasher { left: u64, right: u64 }

pub fn BucketHasher.new(secret: Secret) -> BucketHasher {
  purpose = u64(Int(Purpose.bucket_keys)).le_bytes()
  BucketHasher {
    left: siphash.siphash13(secret, 0, purpose),
    right: siphash.siphash13(secret, 1, purpose),
  }
}

// Hashes the headers that a connection's outgoing packets have before they're translated.
pub inline fn BucketHasher.inside(self, packet: Packet) -> u64 {
  Packet { protocol, source, destination } = packet
  ports = (u64(source.port) << 16) | u64(destination.port)
  @mix(addresses_of(packet), 2 * ports + u64(Int(protocol)))
}

pub inline fn BucketHasher.outside(self, protocol: Protocol, public: Endpoint) -> u64 {
  @mix(u32(public.address), 2 * u64(public.port) + u64(Int(protocol)))
}

// The second multiplication keeps a run of consecutive keys from landing in a pattern.
inline fn BucketHasher.mix(self, first: u64, second: u64) -> u64 {
  (left, right) = (first ^ @left, second ^ @right)
  (left.mul_high(right) ^ (left *% right)) *% 0x9e37_79b9_7f4a_7c15
}

pub fn port_hash(secret: Secret, packet: Packet) -> u64 {
  ports = (u64(packet.source.port) << 16) | u64(packet.destination.port)

  // Whole words are hashed, since reading bytes that were just stored one by one stalls the CPU.
  rest = (ports << 16) | (u64(Int(packet.protocol)) << 8) | u64(Int(Purpose.port_choice))
  siphash.siphash13(secret, addresses_of(packet), rest.le_bytes())
}

fn addresses_of(packet: Packet) -> u64 {
  (u64(u32(packet.source.address)) << 32) | u64(u32(packet.destination.address))
}
