// A connection or a socket in 32 bytes. Its fields are packed into words, since each load or test
// that waits for an entry to come from memory leaves the processor less room to start on the next
// packets.
import ./age_tree { Use }
import ./packets { Connection, Endpoint, Ipv4, Packet, Protocol }

// The public address isn't here, since it follows from the inside one.
pub type Entry {
  // An endpoint each, and in the top 16 bits, the public port, and the protocol and two flags.
  remote_word: u64,
  inside_word: u64,
  pub readonly last_use: Use,
}
  claim (@inside_word & ~(endpoint_mask | udp_bit | in_use_bit | oldest_bit)) == 0

pub const vacant_entry = Entry {
  remote_word: 0,
  inside_word: 0,
  last_use: Use { micros: 0, turn: 0 },
}

// What an entry keeps of its connection.
pub data EntryKey { outgoing: Packet, public_port: u16 }

pub spec fn key_of(connection: Connection) -> EntryKey {
  EntryKey { outgoing: connection.outgoing(), public_port: connection.public.port }
}

// These three let a proof read an entry without looking at its bits.
pub spec fn Entry.key(self) -> EntryKey? {
  opaque

  if @is_vacant() {
    none
  } else {
    EntryKey { outgoing: @outgoing(), public_port: @public_port() }
  }
}

pub spec fn Entry.use(self) -> Use? {
  opaque

  if @is_vacant() { none } else { @last_use }
}

pub spec fn Entry.mark(self) -> Bool {
  opaque

  @is_oldest()
}

const endpoint_mask: u64 = (1 << 48) - 1
const udp_bit: u64 = 1 << 48
const in_use_bit: u64 = 1 << 49
const oldest_bit: u64 = 1 << 63

pub inline fn Entry.new(connection: Connection, use: Use) -> Entry {
  claim result.key() == key_of(connection) and result.use() == use

  Entry {
    remote_word: pack(connection.remote, connection.public.port),
    inside_word: pack_inside(connection.inside, connection.protocol),
    last_use: use,
  }
}

pub inline fn Entry.is_vacant(self) -> Bool { (@inside_word & in_use_bit) == 0 }

// Whether it's marked as the longest idle holder of its block of ports.
pub inline fn Entry.is_oldest(self) -> Bool { (@inside_word & oldest_bit) != 0 }

pub inline fn Entry.protocol(self) -> Protocol {
  if (@inside_word & udp_bit) == 0 { :tcp } else { :udp }
}

pub inline fn Entry.inside(self) -> Endpoint { endpoint_in(@inside_word) }
pub inline fn Entry.remote(self) -> Endpoint { endpoint_in(@remote_word) }
pub inline fn Entry.public_port(self) -> u16 { u16(@remote_word >> 48) }

pub inline fn Entry.outgoing(self) -> Packet {
  Packet { protocol: @protocol(), source: @inside(), destination: @remote() }
}

// Whether it's in use, and is the connection of this packet from inside.
pub inline fn Entry.sends(self, packet: Packet) -> Bool {
  claim result == (@use() is not none and @key()?.outgoing == packet)

  (@inside_word & ~oldest_bit) == pack_inside(packet.source, packet.protocol)
    and (@remote_word & endpoint_mask) == pack(packet.destination, 0)
}

// The same for a packet from outside, in all but its public address.
pub inline fn Entry.expects(self, packet: Packet) -> Bool {
  claim result
    == (@use() is not none
      and @key() is some(key)
      and key.outgoing.protocol == packet.protocol
      and key.outgoing.destination == packet.source
      and key.public_port == packet.destination.port)

  @remote_word == pack(packet.source, packet.destination.port) and @is_in_use_as(packet.protocol)
}

// Whether it's in use, and has this protocol and public port.
pub inline fn Entry.holds(self, protocol: Protocol, public_port: u16) -> Bool {
  claim result
    == (@use() is not none
      and @key() is some(key)
      and key.outgoing.protocol == protocol
      and key.public_port == public_port)

  @public_port() == public_port and @is_in_use_as(protocol)
}

pub inline fn Entry.set_last_use(edit self, use: Use) {
  claim @key() == (old self).key() and (@use() == use or (old self).use() is none)
  claim @mark() == (old self).mark()

  @last_use = use
}

pub inline fn Entry.set_oldest(edit self, is_oldest: Bool) {
  claim @key() == (old self).key() and @use() == (old self).use() and @mark() == is_oldest

  @inside_word = if is_oldest { @inside_word | oldest_bit } else { @inside_word & ~oldest_bit }
}

// The words that `sends` compares, so that hashing a packet shares the work of packing it.
pub inline fn inside_key(packet: Packet) -> (u64, u64) {
  (pack_inside(packet.source, packet.protocol), pack(packet.destination, 0))
}

inline fn Entry.is_in_use_as(self, protocol: Protocol) -> Bool {
  u8.wrap(@inside_word >> 48) == (in_use_bit >> 48) + u64(Int(protocol))
}

inline fn pack_inside(inside: Endpoint, protocol: Protocol) -> u64 {
  pack(inside, u16(Int(protocol))) | in_use_bit
}

inline fn pack(endpoint: Endpoint, top: u16) -> u64 {
  u64(u32(endpoint.address)) | (u64(endpoint.port) << 32) | (u64(top) << 48)
}

inline fn endpoint_in(word: u64) -> Endpoint { Ipv4(u32.wrap(word)).at(u16.wrap(word >> 32)) }
