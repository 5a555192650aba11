// The two bucketed hash arrays. Each connection is stored once, in its bucket of the inward array,
// so a packet from outside reads one cache line. The outward array holds the numbers of those
// slots. They know nothing of limits or timeouts, so they find expired connections too.
// With one port for each socket, the sockets have a second pair, as connections with no remote end.
import ./age_tree { Use, nothing }
import ./config { Config }
import ./entry { Entry, inside_key, key_of, vacant_entry }
import ./groups { Group }
import ./hash_index { HashIndex, Slot }
import ./hashes { BucketHasher }
import ./layout { Layout, OutsideKey, home_is_exclusive, home_is_in_bounds, slots_per_bucket }
import ./packets { Connection, Endpoint, Ipv4, Packet, Protocol }
import ./port_pool { PortSet }
import ./spills { Spills, Trip }

pub type Entries {
  hasher: BucketHasher,
  pub readonly slots: List<Entry>,
  spills: Spills,  // It's empty if the layout is perfect.
  pub readonly outward: HashIndex,
  pub readonly count: Size = 0,

  // Each subscriber's public address.
  first_subscriber: Ipv4,
  public_addresses: List<Ipv4>,
  pub readonly layout: Layout,

  // What each slot holds: a connection and its last use unless it's vacant, and its entry's mark.
  pub readonly connections: ProofOnly<List<Connection?>>,
  pub readonly uses: ProofOnly<List<Use?>>,
  pub readonly marks: ProofOnly<List<Bool>>,
}
  claim @slots.size == @layout.bucket_count * slots_per_bucket and @slots.size < 1 << 32
  claim @connections.size == @slots.size and @uses.size == @slots.size
  claim @marks.size == @slots.size
  claim @outward.hashes.size == @slots.size and @spills.trips.size == @slots.size
  claim @layout.is_perfect() or @spills.bucket_count() == @layout.bucket_count
  claim @first_subscriber == @layout.config.first_subscriber
  claim are_dealt(@public_addresses, @layout.config)
  claim @count == @connections.count(stored => stored is not none)
  // The lists that are kept for the proof say what the slots really hold.
  claim every slot in 0..@slots.size {
    @slots[slot].use() == @uses[slot]
      and if @connections[slot] is some(connection) {
        @slots[slot].key() == key_of(connection)
          and @layout.config.allows(connection)
          and @uses[slot] is not none
      } else {
        @slots[slot].key() is none and @uses[slot] is none
      }
  }
  claim every slot in 0..@slots.size { not @marks[slot] or @slots[slot].mark() }
  claim is_indexed_outward(@connections, @outward.hashes, @hasher)
  claim is_indexed_inward(@connections, @spills.trips, @layout)
  claim have_distinct_keys(@connections, @layout.outside_key)

internal fn Entries.new(
  config: Config,
  capacity: u32,
  outside_key: OutsideKey,
  hasher: BucketHasher,
) -> Entries {
  proved require config.has_distinct_addresses() and capacity > 0

  claim result.layout.config == config
    and result.layout.outside_key == outside_key
    and result.count == 0
  claim every slot in 0..result.slots.size {
    result.connections[slot] is none and result.uses[slot] is none
  }

  layout = Layout.new(config, capacity, outside_key, hasher)
  slot_count = u32(layout.bucket_count * slots_per_bucket)
  addresses = config.public_addresses
  Entries {
    hasher,
    slots: List.filled(slot_count, vacant_entry),
    spills: Spills.new(if layout.is_perfect() { 0 } else { layout.bucket_count }, slot_count),
    outward: HashIndex.new(capacity, slot_count),
    first_subscriber: config.first_subscriber,
    public_addresses: List.filled_by(config.subscriber_count, n => addresses[n % addresses.size]),
    layout,
    connections: proof_only(List<Connection?>.filled(slot_count, none)),
    uses: proof_only(List<Use?>.filled(slot_count, none)),
    marks: proof_only(List.filled(slot_count, false)),
  }
}

pub inline fn Entries.has_slot(self, slot: Int) -> Bool { 0 <= slot < @slots.size }

// The slot mustn't be vacant.
pub inline fn Entries.connection(self, slot: Slot) -> Connection {
  claim @has_slot(slot) and (@connections[slot] is none or @connections[slot] == result)

  entry = @slots[slot]
  public = @public_address_of(entry.inside().address).at(entry.public_port())
  Connection { protocol: entry.protocol(), inside: entry.inside(), public, remote: entry.remote() }
}

pub inline fn Entries.public_address_of(self, inside: Ipv4) -> Ipv4 {
  claim result == @layout.config.public_addresses[@layout.config.address_index_of(inside)]

  @public_addresses[Int(u32(inside)) - u32(@first_subscriber)]
}

pub inline fn Entries.last_use(self, slot: Slot) -> Use {
  claim @has_slot(slot) and (@uses[slot] is none or @uses[slot] == result)

  @slots[slot].last_use
}

internal inline fn Entries.set_last_use(edit self, slot: Int, use: Use) {
  proved require @has_slot(slot) and @uses[slot] is not none

  claim @uses == (old @uses).with_item_at(slot, use)

  @slots[slot].set_last_use(use)
  @uses = proof_only(@uses.with_item_at(slot, use))
}

internal inline fn Entries.set_oldest(edit self, slot: Slot, is_oldest: Bool) {
  proved require @has_slot(slot)

  claim @marks == (old @marks).with_item_at(slot, is_oldest)

  @slots[slot].set_oldest(is_oldest)
  @marks = proof_only(@marks.with_item_at(slot, is_oldest))
}

pub inline fn Entries.outward_hash(self, packet: Packet) -> u64 {
  claim result == hash_of(@hasher, packet)

  @hasher.hash(inside_key(packet))
}

pub inline fn Entries.guess_inward(self, packet: Packet) -> Int {
  @layout.home(packet.protocol, packet.destination, packet.source)
}

pub fn Entries.find_outward(self, packet: Packet) -> Slot? {
  claim if result is some(slot) { @has_slot(slot) }
  claim every slot in 0..@slots.size {
    (result == u32(slot)) == (@connections[slot] is some(stored) and stored.outgoing() == packet)
  }

  @outward.find(@outward_hash(packet), slot => @sends(slot, packet))
}

pub inline fn Entries.find_inward(self, packet: Packet) -> Slot? {
  claim if result is some(slot) { @has_slot(slot) }
  claim every slot in 0..@slots.size {
    (result == u32(slot)) == (@connections[slot] is some(stored) and stored.incoming() == packet)
  }

  home = @layout.home(packet.protocol, packet.destination, packet.source)
  if not @has_slot(home) { return none }
  if @layout.is_perfect() {
    return if @receives(u32(home), packet) { u32(home) } else { none }
  }

  @spills.search(home / slots_per_bucket, bucket => @receiver_in(bucket, packet))
}

// Returns the entry that has been idle for longest, of those on these ports of an address.
internal fn Entries.oldest_on(self, protocol: Protocol, address: Ipv4, ports: PortSet) -> Slot? {
  proved require @layout.outside_key == :public_end

  claim if result is some(oldest) { @is_on(oldest, protocol, address, ports) }
  claim every slot in 0..@slots.size {
    if @is_on(slot, protocol, address, ports) {
      result is some(oldest) and @slots[oldest].last_use.turn <= @slots[slot].last_use.turn
    }
  }

  var coming = ports
  while coming.pop() is some(port) {
    decreases coming.bits

    @slots.prefetch(@layout.port_home(protocol, address.at(port)))
  }

  var remaining = ports, oldest: Slot? = none
  while remaining.pop() is some(port) {
    invariant every other: u16 { not remaining.has(other) or ports.has(other) }
    invariant every slot in 0..@slots.size {
      if @is_on(slot, protocol, address, ports) and not @is_on(slot, protocol, address, remaining) {
        oldest is some(best) and @slots[best].last_use.turn <= @slots[slot].last_use.turn
      }
    }

    decreases remaining.bits

    slot = @find_public(protocol, address.at(port)) else continue
    if oldest is some(best) and @slots[best].last_use.turn <= @slots[slot].last_use.turn {
      continue
    }

    oldest = slot
  }

  oldest
}

internal fn Entries.insert(edit self, connection: Connection, use: Use) -> Slot {
  proved require @layout.config.allows(connection)
  proved require every slot in 0..@slots.size {
    if @connections[slot] is some(stored) {
      not share_a_key(stored, connection, @layout.outside_key)
    }
  }

  claim @has_slot(result) and (old @connections)[result] is none
  claim @connections == (old @connections).with_item_at(result, connection)
  claim @uses == (old @uses).with_item_at(result, use) and @count == old @count + 1
  claim @marks == (old @marks).with_item_at(result, false)

  proof home_is_in_bounds(@layout, connection)
  hash = @outward_hash(connection.outgoing())
  home = u32(@layout.home(connection.protocol, connection.public, connection.remote))
  slot = if @layout.is_perfect() { home } else { find_room(edit @spills, @slots, home) }
  proof if @layout.is_perfect() and @connections[slot] is some(stored) {
    home_is_exclusive(@layout, stored, connection.protocol, connection.public)
  }

  prove @connections[slot] is none
  @slots[slot] = Entry.new(connection, use)
  @outward.insert(hash, slot)
  @count += 1
  @connections = proof_only(@connections.with_item_at(slot, connection))
  @uses = proof_only(@uses.with_item_at(slot, use))
  @marks = proof_only(@marks.with_item_at(slot, false))
  slot
}

internal fn Entries.remove(edit self, slot: Slot) {
  proved require @has_slot(slot) and @connections[slot] is not none

  claim @connections == (old @connections).with_item_at(slot, none)
  claim @uses == (old @uses).with_item_at(slot, none) and @count == old @count - 1
  claim @marks == (old @marks).with_item_at(slot, false)

  connection = @connection(slot)
  hash = @outward_hash(connection.outgoing())
  if not @layout.is_perfect() {
    home = @layout.home(connection.protocol, connection.public, connection.remote)
    @spills.remove(slot, home / slots_per_bucket, bucket => bucket == slot / slots_per_bucket)
  }

  @outward.remove(hash, slot)
  @slots[slot] = vacant_entry
  @count -= 1
  @connections = proof_only(@connections.with_item_at(slot, none))
  @uses = proof_only(@uses.with_item_at(slot, none))
  @marks = proof_only(@marks.with_item_at(slot, false))
}

inline fn Entries.sends(self, slot: Slot, packet: Packet) -> Bool {
  claim result
    == (@has_slot(slot) and @connections[slot] is some(stored) and stored.outgoing() == packet)
  claim never panics

  @has_slot(slot) and not @slots[slot].is_vacant() and @slots[slot].outgoing() == packet
}

internal inline fn Entries.find_public(self, protocol: Protocol, public: Endpoint) -> Slot? {
  proved require @layout.outside_key == :public_end

  claim if result is some(slot) { @has_slot(slot) }
  claim every slot in 0..@slots.size { (result == u32(slot)) == @is_at(slot, protocol, public) }

  home = @layout.port_home(protocol, public)
  if not @has_slot(home) { return none }
  if @layout.is_perfect() {
    return if @holds(u32(home), protocol, public) { u32(home) } else { none }
  }

  @spills.search(home / slots_per_bucket, bucket => @holder_in(bucket, protocol, public))
}

inline fn Entries.holder_in(self, bucket: Int, protocol: Protocol, public: Endpoint) -> Slot? {
  require 0 <= bucket < @layout.bucket_count

  claim if result is some(slot) { @is_at(slot, protocol, public) }
  claim every slot in 0..@slots.size {
    if result is none and slot / slots_per_bucket == bucket { not @is_at(slot, protocol, public) }
  }

  first_where(bucket, slot => @holds(slot, protocol, public))
}

inline fn Entries.holds(self, slot: Slot, protocol: Protocol, public: Endpoint) -> Bool {
  claim @has_slot(slot) and result == @is_at(slot, protocol, public)

  @slots[slot].holds(protocol, public.port)
    and @public_address_of(@slots[slot].inside().address) == public.address
}

inline fn Entries.receiver_in(self, bucket: Int, packet: Packet) -> Slot? {
  require 0 <= bucket < @layout.bucket_count

  claim if result is some(slot) {
    @has_slot(slot) and @connections[slot] is some(stored) and stored.incoming() == packet
  }

  claim every slot in 0..@slots.size {
    if result is none and slot / slots_per_bucket == bucket and @connections[slot] is some(stored) {
      stored.incoming() != packet
    }
  }

  first_where(bucket, slot => @receives(slot, packet))
}

inline fn Entries.receives(self, slot: Slot, packet: Packet) -> Bool {
  claim @has_slot(slot)
    and result == (@connections[slot] is some(stored) and stored.incoming() == packet)

  not @slots[slot].is_vacant() and @connection(slot).incoming() == packet
}

inline fn find_room(edit spills: Spills, slots: [Entry], home: Slot) -> Slot {
  proved require slots.size == spills.bucket_count() * slots_per_bucket and home < slots.size
  proved require spills.trips.size == slots.size
    and every slot in 0..slots.size { (slots[slot].key() is none) == (spills.trips[slot] is none) }

  claim result < slots.size and slots[result].key() is none
  claim spills.bucket_count() == (old spills).bucket_count()
  claim spills.trips == (old spills.trips).with_item_at(result, Trip {
    home: home / slots_per_bucket,
    end: result / slots_per_bucket,
  })

  spills.add(home / slots_per_bucket, bucket => vacancy(slots, bucket, home)).1
}

// The home slot comes first, since it's the one that a burst guesses.
fn vacancy(slots: [Entry], bucket: Int, home: Slot) -> Slot? {
  require 0 <= bucket < slots.size / slots_per_bucket

  claim if result is some(slot) {
    slot / slots_per_bucket == bucket and slots[slot].key() is none
  }

  if home / slots_per_bucket == bucket and slots[home].is_vacant() { return home }
  first_where(bucket, slot => slots[slot].is_vacant())
}

inline fn first_where(bucket: Int, is_wanted: fn(Slot) -> Bool) -> Slot? {
  for lane in 0..slots_per_bucket {
    slot = u32(bucket * slots_per_bucket + lane)
    if is_wanted(slot) { return slot }
  }

  none
}

pub spec fn Entries.stores(self, slot: Int) -> Bool {
  0 <= slot < @slots.size and @connections[slot] is not none
}

pub spec fn Entries.stores_in(self, group: Group, slot: Int) -> Bool {
  @stores(slot) and @connections[slot] is some(stored) and group.has(@layout.config, stored)
}

pub spec fn Entries.has_sender_of(self, packet: Packet) -> Bool {
  any slot in 0..@slots.size {
    @connections[slot] is some(stored) and stored.outgoing() == packet
  }
}

// Whether this is a pool's longest idle entry, or none if it has none.
pub spec fn Entries.is_oldest_in(self, pool: Int, found: Slot?) -> Bool {
  (if found is some(oldest) { @stores_in(:pool(pool), oldest) } else { true })
    and every slot in 0..@slots.size {
      if @stores_in(:pool(pool), slot) {
        found is some(oldest) and @stores(oldest) and @turn_of(oldest) <= @turn_of(slot)
      }
    }
}

pub spec fn Entries.turn_of(self, slot: Int) -> Int {
  if 0 <= slot < @uses.size and @uses[slot] is some(use) { use.turn } else { -1 }
}

// Whether every entry was last used before this.
pub spec fn Entries.precedes(self, use: Use) -> Bool {
  use.turn < nothing.turn and every slot in 0..@uses.size {
    if @uses[slot] is some(earlier) { earlier.turn < use.turn }
  }
}

// These three say how one slot has changed since `before`, and that no other has.
pub spec fn Entries.has_added(self, before: Entries, slot: Int, packet: Packet, use: Use) -> Bool {
  identical(@layout, before.layout)
    and @stores(slot)
    and slot < before.slots.size
    and not before.stores(slot)
    and @connections[slot] is some(added)
    and added.outgoing() == packet
    and @connections == before.connections.with_item_at(slot, added)
    and @uses == before.uses.with_item_at(slot, use)
    and @count == before.count + 1
}

pub spec fn Entries.has_removed(self, before: Entries, slot: Int) -> Bool {
  identical(@layout, before.layout)
    and before.stores(slot)
    and @connections == before.connections.with_item_at(slot, none)
    and @uses == before.uses.with_item_at(slot, none)
    and @count == before.count - 1
}

pub spec fn Entries.has_stamped(self, before: Entries, slot: Int, use: Use) -> Bool {
  identical(@layout, before.layout)
    and before.stores(slot)
    and @connections == before.connections
    and @uses == before.uses.with_item_at(slot, use)
    and @count == before.count
}

pub spec fn Entries.is_at(self, slot: Int, protocol: Protocol, public: Endpoint) -> Bool {
  0 <= slot < @slots.size
    and @connections[slot] is some(stored)
    and stored.protocol == protocol
    and stored.public == public
}

// Whether another entry is on this one's port.
pub spec fn Entries.shares_its_port(self, slot: Int) -> Bool {
  opaque

  0 <= slot < @slots.size
    and @connections[slot] is some(own)
    and any other in 0..@slots.size { other != slot and @is_at(other, own.protocol, own.public) }
}

pub spec fn Entries.is_on(
  self,
  slot: Int,
  protocol: Protocol,
  address: Ipv4,
  ports: PortSet,
) -> Bool {
  0 <= slot < @slots.size
    and @connections[slot] is some(stored)
    and stored.protocol == protocol
    and stored.public.address == address
    and ports.has(stored.public.port)
}

// Whether two connections have the same packets from inside, or the same outside key.
pub spec fn share_a_key(one: Connection, other: Connection, outside_key: OutsideKey) -> Bool {
  one.outgoing() == other.outgoing()
    or (one.protocol == other.protocol
      and one.public == other.public
      and (outside_key == :public_end or one.remote == other.remote))
}

pub spec fn have_distinct_keys(connections: [Connection?], outside_key: OutsideKey) -> Bool {
  opaque

  every slot in 0..connections.size {
    every other_slot in 0..connections.size {
      if connections[slot] is some(one)
          and connections[other_slot] is some(other)
          and share_a_key(one, other, outside_key) {
        slot == other_slot
      }
    }
  }
}

spec fn are_dealt(addresses: [Ipv4], config: Config) -> Bool {
  opaque

  addresses.size == config.subscriber_count
    and config.public_addresses.size > 0
    and every number in 0..addresses.size {
      addresses[number] == config.public_addresses[number % config.public_addresses.size]
    }
}

spec fn hash_of(hasher: BucketHasher, packet: Packet) -> u64 {
  opaque

  hasher.hash(inside_key(packet))
}

// Whether the outward array has just these connections, each under its hash.
spec fn is_indexed_outward(
  connections: [Connection?],
  hashes: [u64?],
  hasher: BucketHasher,
) -> Bool {
  hashes.size == connections.size and every slot in 0..connections.size {
    if connections[slot] is some(connection) {
      hashes[slot] == hash_of(hasher, connection.outgoing())
    } else {
      hashes[slot] is none
    }
  }
}

// Whether each connection is in its home slot, or in a shared layout, at the end of a trip from it.
spec fn is_indexed_inward(connections: [Connection?], trips: [Trip?], layout: Layout) -> Bool {
  trips.size == connections.size and every slot in 0..connections.size {
    if connections[slot] is some(connection) {
      home = layout.home_of(connection.protocol, connection.public, connection.remote)
      0 <= home < connections.size
        and if layout.is_perfect() {
          home == slot
        } else {
          trips[slot] is some(trip)
            and trip.home == home / slots_per_bucket
            and trip.end == slot / slots_per_bucket
        }
    } else {
      layout.is_perfect() or trips[slot] is none
    }
  }
}
