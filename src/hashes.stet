// The table's keyed hashes. Subscribers choose their packets' headers, so with a hash that they
// could work out, they could crowd one bucket and slow everyone down.
import siphash
import ./packets { Endpoint, Packet, Protocol }

pub type Secret = [u8; 16]

// A chosen port is public, so it mustn't give away anything about a bucket.
type Purpose = outward_index | port_choice

// Hashes the headers that a connection's outgoing packets have before they're translated.
pub fn inside_hash(secret: Secret, packet: Packet) -> u64 {
  packet_hash(secret, packet, :outward_index)
}

pub fn port_hash(secret: Secret, packet: Packet) -> u64 {
  packet_hash(secret, packet, :port_choice)
}

pub fn outside_hash(secret: Secret, protocol: Protocol, public: Endpoint) -> u64 {
  key = (u64(u32(public.address)) << 32) | (u64(public.port) << 8) | u64(Int(protocol))
  siphash.siphash13(secret, key, [])
}

fn packet_hash(secret: Secret, packet: Packet, purpose: Purpose) -> u64 {
  Packet { protocol, source, destination } = packet
  addresses = (u64(u32(source.address)) << 32) | u64(u32(destination.address))
  ports = (u64(source.port) << 16) | u64(destination.port)

  // Whole words are hashed, since reading bytes that were just stored one by one stalls the CPU.
  rest = (ports << 16) | (u64(Int(protocol)) << 8) | u64(Int(purpose))
  siphash.siphash13(secret, addresses, rest.le_bytes())
}
