// A fixed-size address translation table, for subscribers who share a few public addresses. Each
// connection is stored once, and indexed from both sides.

pub module

import ./src/config as configs
import ./src/hash_index { HashIndex, Slot }
import ./src/hashes { inside_hash, outside_hash, port_hash }
import ./src/packets
import ./src/port_pool { PortPool }

pub type Timeout = configs.Timeout

pub type Count = configs.Count

pub type Config = configs.Config
pub type ConfigError = configs.ConfigError
pub type PortRange = port_pool.PortRange
pub type Ipv4 = packets.Ipv4
pub type Protocol = packets.Protocol
pub type Endpoint = packets.Endpoint
pub type Packet = packets.Packet
pub type Connection = packets.Connection

// Why a packet wasn't translated. If several reasons apply, the first of these is given.
pub type Refusal =
  | not_a_subscriber
  | subscriber_at_limit
  | no_free_port
  | table_full
  | no_connection

pub Refusal is Shown {
  fn text(self) -> Text {
    match self {
      :not_a_subscriber => "the sender isn't a subscriber"
      :subscriber_at_limit => "the subscriber is at the port limit"
      :no_free_port => "the subscriber's public address has no free port"
      :table_full => "the table is at its capacity"
      :no_connection => "no live connection expects this packet"
    }
  }
}

const protocol_count = Protocol.all.size

// No list here changes size after `new`.
pub type Table {
  pub readonly config: Config,
  pub readonly port_limit: Size,
  secret: hashes.Secret,
  entries: List<Entry>,
  outward: HashIndex,
  inward: HashIndex,

  // A stack, of which the first `vacant_count` are the slots that aren't in use.
  vacant: List<Slot>,
  vacant_count: Size,

  // There's a pool for each public address and protocol, and a count for each subscriber.
  pools: List<PortPool>,
  ports_held: List<u32>,
}

// A subscriber's position in the block of inside addresses.
type Subscriber = distinct u32

// A Connection without the padding of its endpoints.
type Entry {
  inside_address: Ipv4 = Ipv4(0),
  public_address: Ipv4 = Ipv4(0),
  remote_address: Ipv4 = Ipv4(0),
  inside_port: u16 = 0,
  public_port: u16 = 0,
  remote_port: u16 = 0,
  protocol: Protocol = :tcp,
}

fn Entry.connection(self) -> Connection {
  Connection {
    protocol: @protocol,
    inside: @inside_address.at(@inside_port),
    public: @public_address.at(@public_port),
    remote: @remote_address.at(@remote_port),
  }
}

// Allocates all the memory that the table will use. The secret keys the hashes and the choice of
// ports, so outside a simulation it has to be random.
pub fn Table.new(take config: Config, secret: [u8; 16]) -> Table fails ConfigError {
  config.validate()
  capacity = u32(config.capacity)
  pool_count = config.public_addresses.size * protocol_count

  Table {
    port_limit: config.port_limit else config.fair_share(),
    secret,
    entries: List.filled(capacity, Entry {}),
    outward: HashIndex.new(capacity),
    inward: HashIndex.new(capacity),
    vacant: List.filled_by(capacity, slot => u32(slot)),
    vacant_count: capacity,
    pools: List.filled(pool_count, PortPool.new(config.ports)),
    ports_held: List.filled(config.subscriber_count, u32(0)),
    config,
  }
}

// Returns a subscriber's packet with its public source, and opens a connection if it has none.
pub fn Table.translate_outward(edit self, packet: Packet) -> Packet fails Refusal {
  slot = @outward_slot(packet) else @open(packet)
  Packet { ..packet, source: @entries[slot].connection().public }
}

// Returns a packet from outside with its inside destination. It never opens a connection.
pub fn Table.translate_inward(self, packet: Packet) -> Packet fails Refusal {
  slot = @inward_slot(packet) else fail :no_connection
  Packet { ..packet, destination: @entries[slot].connection().inside }
}

// Returns the connection that a subscriber's packet belongs to.
pub fn Table.find_outward(self, packet: Packet) -> Connection? {
  @entries[try @outward_slot(packet)].connection()
}

// Returns the connection that a packet from outside belongs to.
pub fn Table.find_inward(self, packet: Packet) -> Connection? {
  @entries[try @inward_slot(packet)].connection()
}

// Ends the connection that a subscriber's packet belongs to, and returns it if there was one.
pub fn Table.close(edit self, packet: Packet) -> Connection? {
  slot = try @outward_slot(packet)
  connection = @entries[slot].connection()
  @remove(slot)
  connection
}

fn Table.outward_slot(self, packet: Packet) -> Slot? {
  @outward.find(
    inside_hash(@secret, packet),
    slot => @entries[slot].connection().outgoing() == packet,
  )
}

fn Table.inward_slot(self, packet: Packet) -> Slot? {
  hash = outside_hash(@secret, packet.protocol, packet.destination)
  @inward.find(hash, slot => @entries[slot].connection().incoming() == packet)
}

fn Table.open(edit self, packet: Packet) -> Slot fails Refusal {
  Packet { protocol, source, destination } = packet
  subscriber = @subscriber_at(source.address) else fail :not_a_subscriber
  pool = @pool_of(subscriber, protocol)
  if @ports_held[u32(subscriber)] == @port_limit { fail :subscriber_at_limit }
  if @pools[pool].free_count == 0 { fail :no_free_port }
  if @vacant_count == 0 { fail :table_full }

  public_address = @config.public_addresses[Int(pool) / protocol_count]
  public_port = @pools[pool].acquire(port_hash(@secret, packet))
  @ports_held[u32(subscriber)] += 1
  @vacant_count -= 1
  slot = @vacant[@vacant_count]
  @entries[slot] = Entry {
    inside_address: source.address,
    public_address,
    remote_address: destination.address,
    inside_port: source.port,
    public_port,
    remote_port: destination.port,
    protocol,
  }

  @outward.insert(inside_hash(@secret, packet), slot)
  @inward.insert(outside_hash(@secret, protocol, public_address.at(public_port)), slot)
  slot
}

fn Table.remove(edit self, slot: Slot) {
  connection = @entries[slot].connection()
  Connection { protocol, inside, public, .. } = connection
  subscriber = @subscriber_at(inside.address) else panic("only a subscriber opens a connection")

  @outward.remove(inside_hash(@secret, connection.outgoing()), slot)
  @inward.remove(outside_hash(@secret, protocol, public), slot)
  @pools[@pool_of(subscriber, protocol)].release(public.port)
  @ports_held[u32(subscriber)] -= 1
  @vacant[@vacant_count] = slot
  @vacant_count += 1
}

fn Table.subscriber_at(self, address: Ipv4) -> Subscriber? {
  position = try u32(address).checked_sub(u32(@config.first_subscriber))
  if position < @config.subscriber_count { Subscriber(position) } else { none }
}

fn Table.pool_of(self, subscriber: Subscriber, protocol: Protocol) -> u32 {
  address_index = u32(subscriber) % u32(@config.public_addresses.size)
  u32(address_index * protocol_count + Int(protocol))
}
