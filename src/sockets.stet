// With one port for each socket, it's the sockets that hold the ports. Each socket that has a
// stored connection has an entry here, with no remote end. That's stamped as its newest connection
// is, so it expires just when the last of them does.
import ./age_tree { Use, nothing }
import ./config { Config }
import ./entries { Entries }
import ./hash_index { Slot }
import ./hashes { BucketHasher }
import ./packets { Connection, Packet, nowhere, protocol_count }
import ./ports { Ports }
import ./queues { Queues, Rank }
import ./roster { Roster, Subscriber }

pub type Sockets {
  pub readonly holders: Entries,
  pub readonly roster: Roster,

  // The connections of each holder and of each pool, in order of last use.
  by_holder: Queues,
  by_pool: Queues,
  newest: ProofOnly<List<Int>>,  // The slot of each holder's newest connection.
}
  claim @roster.config == @holders.layout.config and @roster.connections == @holders.connections
  claim @holders.layout.outside_key == :public_end and @roster.most_unordered is none

// Makes room for `capacity` sockets, whose connections will be in `entries`.
internal fn Sockets.new(
  config: Config,
  capacity: u32,
  hasher: BucketHasher,
  entries: Entries,
) -> Sockets {
  proved require entries.layout.config == config
    and entries.layout.outside_key == :both_ends
    and capacity > 0
  proved require every slot in 0..entries.slots.size { entries.connections[slot] is none }

  claim result.are_those_of(entries) and result.turn_count() == 0
  claim every slot in 0..result.holders.slots.size { result.holders.connections[slot] is none }

  holders = Entries.new(config, capacity, :public_end, hasher)
  Sockets {
    // A close can set a holder's stamp back, so the holders can't be kept in order.
    roster: Roster.new(config, u32(holders.slots.size), most_unordered: none),
    by_holder: Queues.new(holders.slots.size, u32(entries.slots.size)),
    by_pool: Queues.new(config.public_addresses.size * protocol_count, u32(entries.slots.size)),
    newest: proof_only(List.filled(holders.slots.size, 0)),
    holders,
  }
}

// Returns the holder that stands for a packet's socket, even if it has expired.
pub fn Sockets.find(self, packet: Packet) -> Slot? {
  claim if result is some(holder) { @holders.has_slot(holder) }
  claim every holder in 0..@holders.slots.size {
    (result == u32(holder))
      == (@holders.connections[holder] is some(socket)
        and socket.outgoing() == without_remote(packet))
  }

  @holders.find_outward(without_remote(packet))
}

// Returns the connection of a pool that has been idle for longest.
internal inline fn Sockets.oldest_in(self, pool: u32, _entries: Entries) -> Slot? {
  proved require @are_those_of(_entries)

  claim _entries.is_oldest_in(pool, result)

  @by_pool.front(pool)
}

// The same for a holder. Removing its connections in this order leaves its stamp alone.
internal inline fn Sockets.oldest_on(self, holder: Slot, _entries: Entries) -> Slot? {
  proved require @are_those_of(_entries)

  claim if result is some(slot) {
    _entries.stores(slot) and @holder_of(slot) == holder
  } else {
    not @holders.stores(holder)
  }

  claim every other in 0.._entries.slots.size {
    if result is some(slot) and _entries.stores(other) and @holder_of(other) == holder {
      _entries.turn_of(slot) <= _entries.turn_of(other)
    }
  }

  @by_holder.front(holder)
}

// Returns the slot of a packet's new connection. Its socket is given `port` if it has none.
internal fn Sockets.open(
  edit self,
  edit ports: Ports,
  edit entries: Entries,
  subscriber: Subscriber,
  pool: u32,
  packet: Packet,
  port: u16,
  use: Use,
) -> Slot {
  spec config = (old entries).layout.config

  proved require @are_those_of(entries) and ports.are_held_by(@holders) and @is_next(use)
  proved require config.is_subscriber(packet.source.address)
    and u32(subscriber) == config.number_of(packet.source.address)
    and pool == config.pool_of(packet.source.address, packet.protocol)
  proved require not entries.has_sender_of(packet)

  claim @are_those_of(entries) and ports.are_held_by(@holders) and @turn_count() == use.turn + 1
  claim entries.has_added(old entries, result, packet, use)
  claim if (old @holders).has_sender_of(without_remote(packet)) {
    @holders.connections == old @holders.connections
  } else {
    @holders.has_added(old @holders, @holder_of(result), without_remote(packet), use)
  }

  claim if (old @holders).has_sender_of(without_remote(packet)) {
    entries.shares_its_port(result)
  } else {
    entries.connections[result]?.public.port == port
  }

  holder = if @find(packet) is some(found) {
    ports.renew(edit @holders, pool, found, use)
    found
  } else {
    added = ports.give(edit @holders, pool, without_remote(packet), port, use)
    @roster.add(subscriber, @holders.connection(added), added, use)
    added
  }

  slot =
    entries.insert(Connection { ..@holders.connection(holder), remote: packet.destination }, use)
  proof if (old @holders).stores(holder) {
    joins_its_socket(old self, old entries, holder, entries, slot)
  }

  @by_holder.push_back(holder, slot)
  @by_pool.push_back(pool, slot)
  @newest = proof_only(@newest.with_item_at(holder, slot))
  slot
}

// Stamps a connection and its socket with a new use.
internal fn Sockets.renew(
  edit self,
  edit ports: Ports,
  edit entries: Entries,
  pool: u32,
  slot: Slot,
  use: Use,
) {
  proved require @are_those_of(entries) and ports.are_held_by(@holders) and @is_next(use)
  proved require entries.stores_in(:pool(pool), slot)

  claim @are_those_of(entries) and ports.are_held_by(@holders) and @turn_count() == use.turn + 1
  claim entries.has_stamped(old entries, slot, use)
  claim @holders.connections == old @holders.connections

  @by_pool.move_to_back(pool, slot)
  connection = entries.connection(slot)
  holder = holder_for(@holders, connection)
  @by_holder.move_to_back(holder, slot)
  entries.set_last_use(slot, use)
  ports.renew(edit @holders, pool, holder, use)
  @newest = proof_only(@newest.with_item_at(holder, slot))
}

// Removes a connection. If it was its socket's last, this frees the port and returns true.
internal fn Sockets.remove(
  edit self,
  edit ports: Ports,
  edit entries: Entries,
  subscriber: Subscriber,
  pool: u32,
  slot: Slot,
) -> ignorable Bool {
  proved require @are_those_of(entries) and ports.are_held_by(@holders)
  proved require entries.stores_in(:pool(pool), slot)
    and entries.stores_in(:subscriber(u32(subscriber)), slot)

  claim @are_those_of(entries) and ports.are_held_by(@holders)
  claim @turn_count() == (old self).turn_count() and entries.has_removed(old entries, slot)
  claim @holders.connections == old @holders.connections
    or @holders.has_removed(old @holders, (old self).holder_of(slot))
  claim result == not (old entries).shares_its_port(slot)

  holder = holder_for(@holders, entries.connection(slot))
  prove @by_holder.members[slot] == holder and @holders.stores(holder)
  prove @by_holder.members.size == entries.uses.size and every other in 0..entries.uses.size {
    @by_holder.members[other] is none or entries.uses[other] is not none
  }

  @by_holder.remove(holder, slot)
  @by_pool.remove(pool, slot)
  left = @by_holder.back(holder)
  if left is some(newest) {
    // If that was the newest, the socket now expires sooner, or has expired already.
    use = entries.last_use(newest)
    if use != @holders.last_use(holder) { ports.restamp(edit @holders, pool, holder, use) }
    proof stamp_goes_back(old self, entries.uses, slot, holder, newest)
    @newest = proof_only(@newest.with_item_at(holder, newest))
  } else {
    @roster.remove(subscriber, @holders.connection(holder), holder)
    ports.take_back(edit @holders, pool, holder)
  }

  entries.remove(slot)
  left is none
}

inline fn holder_for(holders: Entries, connection: Connection) -> Slot {
  proved require holders.layout.outside_key == :public_end

  claim every slot in 0..holders.slots.size {
    (result == slot) == holders.is_at(slot, connection.protocol, connection.public)
  }

  holders.find_public(connection.protocol, connection.public)
    else panic("a connection's socket holds its port")
}

pub fn without_remote(packet: Packet) -> Packet { Packet { ..packet, destination: nowhere } }

// Whether these are just the sockets of these connections, and are in step with them.
pub spec fn Sockets.are_those_of(self, entries: Entries) -> Bool {
  opaque

  entries.layout.outside_key == :both_ends
    and @holders.layout.config == entries.layout.config
    and are_grouped(@by_holder.members, entries.connections, @holders.connections)
    and are_pooled(@by_pool.members, entries.connections, entries.layout.config)
    and are_ranked(@by_holder.ranks, entries.uses)
    and are_ranked(@by_pool.ranks, entries.uses)
    and @by_pool.next_rank == @by_holder.next_rank
    and are_stamped(@holders.uses, @newest, @by_holder.members, entries.uses)
}

// Each turn puts one connection at the back of its queues.
pub spec fn Sockets.turn_count(self) -> Int { @by_holder.next_rank.value }

pub spec fn Sockets.is_next(self, use: Use) -> Bool {
  use.turn == @turn_count() and use.turn < nothing.turn
}

pub spec fn Sockets.holder_of(self, slot: Int) -> Int {
  if 0 <= slot < @by_holder.members.size and @by_holder.members[slot] is some(holder) {
    holder
  } else {
    -1
  }
}

pub spec fn Sockets.newest_of(self, holder: Int) -> Int {
  if 0 <= holder < @newest.size { @newest[holder] } else { -1 }
}

// Whether each holder's queue has just the connections of its socket, which are all on its port.
spec fn are_grouped(members: [u32?], connections: [Connection?], sockets: [Connection?]) -> Bool {
  opaque

  members.size == connections.size and every slot in 0..members.size {
    if connections[slot] is some(connection) {
      members[slot] is some(holder)
        and holder < sockets.size
        and sockets[holder] == Connection { ..connection, remote: nowhere }
    } else {
      members[slot] is none
    }
  }
}

spec fn are_pooled(members: [u32?], connections: [Connection?], config: Config) -> Bool {
  opaque

  members.size == connections.size and every slot in 0..members.size {
    if connections[slot] is some(connection) {
      members[slot] is some(pool)
        and pool == config.pool_of(connection.inside.address, connection.protocol)
    } else {
      members[slot] is none
    }
  }
}

spec fn are_ranked(ranks: [Rank], uses: [Use?]) -> Bool {
  opaque

  ranks.size == uses.size and every slot in 0..uses.size {
    if uses[slot] is some(use) { ranks[slot].value == use.turn and use.turn < nothing.turn }
  }
}

// Whether each holder has the stamp of one of its connections, and none of them has a later one.
spec fn are_stamped(stamps: [Use?], newest: [Int], members: [u32?], uses: [Use?]) -> Bool {
  opaque

  newest.size == stamps.size
    and members.size == uses.size
    and (every holder in 0..stamps.size {
      if stamps[holder] is not none {
        0 <= newest[holder] < uses.size
          and members[newest[holder]] is some(own)
          and own == holder
          and uses[newest[holder]] == stamps[holder]
      }
    })
    and every slot in 0..uses.size {
      if members[slot] is some(holder) and uses[slot] is some(use) {
        holder < stamps.size and stamps[holder] is some(stamp) and use.turn <= stamp.turn
      }
    }
}

// Once a connection has gone, its holder can take the stamp of the newest that's left.
proof fn stamp_goes_back(before: Sockets, uses: [Use?], gone: Int, holder: Slot, left: Int) {
  spec members = before.by_holder.members
  spec ranks = before.by_holder.ranks

  require are_stamped(before.holders.uses, before.newest, members, uses), are_ranked(ranks, uses)
  require members.size == uses.size, 0 <= gone < uses.size, 0 <= left < uses.size, left != gone
  require members[gone] == holder, members[left] == holder, uses[left] is not none
  require every slot in 0..uses.size {
    if slot != gone and members[slot] == holder { ranks[slot].value <= ranks[left].value }
  }

  claim holder < before.holders.uses.size
    and holder < before.newest.size
    and are_stamped(
      before.holders.uses.with_item_at(holder, uses[left]),
      before.newest.with_item_at(holder, left),
      members.with_item_at(gone, none),
      uses.with_item_at(gone, none),
    )
}

// A stored socket has a connection, so a new one on its port isn't alone there.
proof fn joins_its_socket(
  sockets: Sockets,
  before: Entries,
  holder: Slot,
  after: Entries,
  slot: Int,
) {
  require sockets.are_those_of(before),
    after.stores(slot),
    after.slots.size == before.slots.size,
    not before.stores(slot)
  require after.connections == before.connections.with_item_at(slot, after.connections[slot])
  require after.connections[slot] is some(added)
    and sockets.holders.is_at(holder, added.protocol, added.public)

  claim after.shares_its_port(slot)

  if after.connections[slot] is some(added) {
    prove before.is_at(sockets.newest_of(holder), added.protocol, added.public)
  }
}
