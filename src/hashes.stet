// The table's keyed hashes. Subscribers choose their packets' headers, so with a hash that they
// could work out, they could crowd one bucket and slow everyone down.
import siphash
import ./packets { Endpoint, Packet, Protocol }

pub type Secret = [u8; 16]

// A chosen port is public, so it mustn't give away anything about a bucket.
type Purpose = outward_index | port_choice

// Hashes the headers that a connection's outgoing packets have before they're translated.
pub fn inside_hash(secret: Secret, packet: Packet) -> u64 {
  packet_hash(secret, packet, :outward_index)
}

pub fn port_hash(secret: Secret, packet: Packet) -> u64 {
  packet_hash(secret, packet, :port_choice)
}

pub fn outside_hash(secret: Secret, protocol: Protocol, public: Endpoint) -> u64 {
  key = (u64(u32(public.address)) << 32) | (u64(public.port) << 8) | u64(Int(protocol))
  siphash.siphash13(secret, key, [])
}

fn packet_hash(secret: Secret, packet: Packet, purpose: Purpose) -> u64 {
  Packet { protocol, source, destination } = packet
  addresses = (u64(u32(source.address)) << 32) | u64(u32(destination.address))
  var rest = [u8(Int(purpose)), u8(Int(protocol)), 0, 0, 0, 0]
  rest.store_le16(2, source.port)
  rest.store_le16(4, destination.port)
  siphash.siphash13(secret, addresses, rest)
}
