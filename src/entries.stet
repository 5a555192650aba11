// The array in which each connection is stored once, and the two indexes that lead to it. It knows
// nothing of limits or timeouts, so it finds expired connections too.
import ./age_tree { Use }
import ./hash_index { HashIndex, Slot }
import ./hashes { BucketHasher, Secret }
import ./packets { Connection, Ipv4, Packet, Protocol }

// The endpoints are spelled out, to save their padding.
type Entry {
  // This is none if the slot is vacant, or its connection is known to have expired.
  last_use: Use? = none,
  inside_address: Ipv4 = Ipv4(0),
  public_address: Ipv4 = Ipv4(0),
  remote_address: Ipv4 = Ipv4(0),
  inside_port: u16 = 0,
  public_port: u16 = 0,
  remote_port: u16 = 0,
  protocol: Protocol = :tcp,
}

pub type Entries {
  pub readonly secret: Secret,
  hasher: BucketHasher,
  slots: List<Entry>,
  pub readonly outward: HashIndex,
  pub readonly inward: HashIndex,

  // A stack, of which the first `vacant_count` are the slots that aren't in use.
  vacant: List<Slot>,
  vacant_count: Size,
} where vacant_count <= slots.size

pub fn Entries.new(capacity: u32, secret: Secret) -> Entries {
  Entries {
    secret,
    hasher: BucketHasher.new(secret),
    slots: List.filled(capacity, Entry {}),
    outward: HashIndex.new(capacity, capacity),
    inward: HashIndex.new(capacity, capacity),
    vacant: List.filled_by(capacity, slot => u32(slot)),
    vacant_count: capacity,
  }
}

pub fn Entries.count(self) -> Size { @slots.size - @vacant_count }
pub fn Entries.is_full(self) -> Bool { @vacant_count == 0 }

pub spec fn Entries.has_slot(self, slot: Slot) -> Bool { slot < @slots.size }

pub fn Entries.connection(self, slot: Slot) -> Connection {
  entry = @slots[slot]
  Connection {
    protocol: entry.protocol,
    inside: entry.inside_address.at(entry.inside_port),
    public: entry.public_address.at(entry.public_port),
    remote: entry.remote_address.at(entry.remote_port),
  }
}

pub fn Entries.last_use(self, slot: Slot) -> Use? { @slots[slot].last_use }

pub fn Entries.set_last_use(edit self, slot: Slot, use: Use?) { @slots[slot].last_use = use }

// A search takes its hash from one of these two, so that the caller can prefetch by it first.
pub fn Entries.outward_hash(self, packet: Packet) -> u64 { @hasher.inside(packet) }

pub fn Entries.inward_hash(self, packet: Packet) -> u64 {
  @hasher.outside(packet.protocol, packet.destination)
}

pub fn Entries.find_outward(self, packet: Packet, hash: u64) -> Slot? {
  @outward.find(hash, slot => @connection(slot).outgoing() == packet)
}

pub fn Entries.find_inward(self, packet: Packet, hash: u64) -> Slot? {
  @inward.find(hash, slot => @connection(slot).incoming() == packet)
}

pub fn Entries.prefetch(self, slot: Slot) { @slots.prefetch(slot) }

// No stored connection may have either of this one's keys.
pub fn Entries.insert(edit self, connection: Connection, use: Use) -> Slot {
  require not @is_full()

  Connection { protocol, inside, public, remote } = connection
  @vacant_count -= 1
  slot = @vacant[@vacant_count]
  @slots[slot] = Entry {
    last_use: use,
    inside_address: inside.address,
    public_address: public.address,
    remote_address: remote.address,
    inside_port: inside.port,
    public_port: public.port,
    remote_port: remote.port,
    protocol,
  }

  @outward.insert(@outward_hash(connection.outgoing()), slot)
  @inward.insert(@inward_hash(connection.incoming()), slot)
  slot
}

pub fn Entries.remove(edit self, slot: Slot) -> Connection {
  connection = @connection(slot)
  @outward.remove(@outward_hash(connection.outgoing()), slot)
  @inward.remove(@inward_hash(connection.incoming()), slot)
  @slots[slot].last_use = none
  @vacant[@vacant_count] = slot
  @vacant_count += 1
  connection
}
