// A connection in 32 bytes. Its fields are packed into words, since each load or test that waits
// for an entry to come from memory leaves the processor less room to start on the next packets.
import ./age_tree { Use }
import ./packets { Connection, Endpoint, Ipv4, Packet, Protocol }

// A connection is queued once it's known to have expired.
type State = vacant | in_use | queued

// The public address isn't here, since it follows from the inside one.
pub type Entry {
  // An endpoint each, and in the top 16 bits, the public port, and the protocol and the state.
  remote_word: u64,
  inside_word: u64,
  pub readonly last_use: Use,
}
  claim ((@inside_word >> 48) & 0xff) <= 1

pub const vacant_entry = Entry {
  remote_word: 0,
  inside_word: 0,
  last_use: Use { micros: 0, turn: 0 },
}

// What an entry keeps of its connection.
pub data EntryKey { outgoing: Packet, public_port: u16 }

pub spec fn key_of(connection: Connection) -> EntryKey {
  EntryKey { outgoing: connection.outgoing(), public_port: connection.public.port }
}

// These two let a proof read an entry without looking at its bits.
pub spec fn Entry.key(self) -> EntryKey? {
  opaque

  if @is_vacant() {
    none
  } else {
    EntryKey { outgoing: @outgoing(), public_port: @public_port() }
  }
}

pub spec fn Entry.use(self) -> Use? {
  opaque

  if @is_in_use() { @last_use } else { none }
}

const endpoint_mask: u64 = (1 << 48) - 1
const state_mask: u64 = u64(0xff) << 56

pub inline fn Entry.new(connection: Connection, use: Use) -> Entry {
  claim result.key() == key_of(connection) and result.use() == use

  Entry {
    remote_word: pack(connection.remote, connection.public.port),
    inside_word: pack_inside(connection.inside, connection.protocol),
    last_use: use,
  }
}

pub inline fn Entry.is_vacant(self) -> Bool { @is_in(:vacant) }
pub inline fn Entry.is_in_use(self) -> Bool { @is_in(:in_use) }

pub inline fn Entry.protocol(self) -> Protocol {
  if ((@inside_word >> 48) & 1) == 0 { :tcp } else { :udp }
}

pub inline fn Entry.inside(self) -> Endpoint { endpoint_in(@inside_word) }
pub inline fn Entry.remote(self) -> Endpoint { endpoint_in(@remote_word) }
pub inline fn Entry.public_port(self) -> u16 { u16(@remote_word >> 48) }

pub inline fn Entry.outgoing(self) -> Packet {
  Packet { protocol: @protocol(), source: @inside(), destination: @remote() }
}

// Whether it's in use, and is the connection of this packet from inside.
pub inline fn Entry.sends(self, packet: Packet) -> Bool {
  claim result == (@use() is not none and @key()?.outgoing == packet)

  @inside_word == pack_inside(packet.source, packet.protocol)
    and (@remote_word & endpoint_mask) == pack(packet.destination, 0)
}

// The same for a packet from outside, in all but its public address.
pub inline fn Entry.expects(self, packet: Packet) -> Bool {
  claim result
    == (@use() is not none
      and @key() is some(key)
      and key.outgoing.protocol == packet.protocol
      and key.outgoing.destination == packet.source
      and key.public_port == packet.destination.port)

  @remote_word == pack(packet.source, packet.destination.port) and @is_in_use_as(packet.protocol)
}

// Whether it's in use, and has this protocol and public port.
pub inline fn Entry.holds(self, protocol: Protocol, public_port: u16) -> Bool {
  claim result
    == (@use() is not none
      and @key() is some(key)
      and key.outgoing.protocol == protocol
      and key.public_port == public_port)

  @public_port() == public_port and @is_in_use_as(protocol)
}

pub inline fn Entry.set_last_use(edit self, use: Use) {
  claim @key() == (old self).key() and (@use() == use or (old self).use() is none)

  @last_use = use
}

// Returns none unless it's in use, by a connection of this protocol.
pub inline fn Entry.last_use_as(self, protocol: Protocol) -> Use? {
  if @is_in_use() and @protocol() == protocol { @last_use } else { none }
}

pub fn Entry.mark_queued(edit self) {
  claim @use() is none and (@key() == (old self).key() or (old self).key() is none)

  @inside_word = (@inside_word & ~state_mask) | bits_of(:queued)
}

// The words that `sends` compares, so that hashing a packet shares the work of packing it.
pub inline fn inside_key(packet: Packet) -> (u64, u64) {
  (pack_inside(packet.source, packet.protocol), pack(packet.destination, 0))
}

inline fn Entry.is_in(self, state: State) -> Bool { (@inside_word >> 56) == Int(state) }

inline fn Entry.is_in_use_as(self, protocol: Protocol) -> Bool {
  (@inside_word >> 48) == (bits_of(:in_use) >> 48) + u64(Int(protocol))
}

inline fn bits_of(state: State) -> u64 { u64(Int(state)) << 56 }

inline fn pack_inside(inside: Endpoint, protocol: Protocol) -> u64 {
  pack(inside, u16(Int(protocol))) | bits_of(:in_use)
}

inline fn pack(endpoint: Endpoint, top: u16) -> u64 {
  u64(u32(endpoint.address)) | (u64(endpoint.port) << 32) | (u64(top) << 48)
}

inline fn endpoint_in(word: u64) -> Endpoint { Ipv4(u32.wrap(word)).at(u16.wrap(word >> 32)) }
