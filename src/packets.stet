// The addresses, packets, connections and events that the table speaks of.
import addr

pub type Ipv4 = distinct u32
pub type Protocol = tcp | udp
pub const protocol_count = Protocol.all.size

pub data Endpoint { address: Ipv4, port: u16 }

// It stands in for the remote end, in a key that has none.
pub const nowhere = Endpoint { address: Ipv4(0), port: 0 }

// The part of a packet's headers that a translation reads and rewrites.
pub data Packet { protocol: Protocol, source: Endpoint, destination: Endpoint }

// A conversation between `inside` and `remote`, who sees it as coming from `public`.
pub data Connection { protocol: Protocol, inside: Endpoint, public: Endpoint, remote: Endpoint }

pub type Event =
  | outward(Packet)
  | inward(Packet)
  | close(Packet)
  | tick(Duration, Size)  // Advances the clock to this time, and sweeps this dose.

// Makes the address a.b.c.d.
pub fn Ipv4.from_octets(a: u8, b: u8, c: u8, d: u8) -> Ipv4 { Ipv4([a, b, c, d].load_be32(0)) }

// Reads an address such as "203.0.113.7".
pub fn Ipv4.parse(text: Str) -> Ipv4? {
  :v4(bits) = try addr.parse(text) else return none
  Ipv4(bits)
}

pub fn Ipv4.at(self, port: u16) -> Endpoint { Endpoint { address: self, port } }

// Returns the packet that this one's receiver would answer with.
pub fn Packet.reply(self) -> Packet {
  Packet { protocol: @protocol, source: @destination, destination: @source }
}

// Returns the packet that the subscriber sends, before it's translated.
pub fn Connection.outgoing(self) -> Packet {
  Packet { protocol: @protocol, source: @inside, destination: @remote }
}

// Returns the packet that the remote end sends, before it's translated.
pub fn Connection.incoming(self) -> Packet {
  Packet { protocol: @protocol, source: @remote, destination: @public }
}

pub Ipv4 is Shown {
  fn text(self) -> Text { "{addr.Addr.v4(u32(self))}" }
}

pub Endpoint is Shown {
  fn text(self) -> Text { "{@address}:{@port}" }
}

pub Packet is Shown {
  fn text(self) -> Text { "{@protocol.name} {@source} > {@destination}" }
}
