// The public ports, each of which is free or has one entry as its holder. For each public address
// and protocol there's a pool, and a tree that has its longest idle holder.
//
// A holder's stamp only matters to the tree if it's marked as the oldest of its block.
import ./age_tree { AgeTree, Sighting, Use, nothing, oldest_is_a_blocks }
import ./config { Config }
import ./entries { Entries }
import ./groups { one_slot_changes_counts, stored_in }
import ./hash_index { Slot }
import ./packets { Connection, Packet, protocol_count }
import ./port_pool { Block, PortPool, block_of }

pub type Ports { pools: List<PortPool>, ages: List<AgeTree> }

// Whether these are the holders, and the pools and trees are in step with them.
pub spec fn Ports.are_held_by(self, holders: Entries) -> Bool {
  opaque

  config = holders.layout.config
  holders.layout.outside_key == :public_end
    and @pools.size == 2 * config.public_addresses.size
    and @ages.size == @pools.size
    and are_taken(@pools, holders.connections, config)
    and are_sighted(@ages, holders.connections, holders.uses, holders.marks, config, none)
}

internal fn Ports.new(config: Config, _holders: Entries) -> Ports {
  proved require _holders.layout.config == config and _holders.layout.outside_key == :public_end
  proved require every slot in 0.._holders.slots.size { _holders.connections[slot] is none }

  claim result.are_held_by(_holders)

  pool_count = config.public_addresses.size * protocol_count
  Ports {
    pools: List.filled(pool_count, PortPool.new(config.ports)),
    ages: List.filled(pool_count, AgeTree.new()),
  }
}

pub inline fn Ports.are_all_taken(self, pool: u32, _holders: Entries) -> Bool {
  spec config = _holders.layout.config

  claim if @are_held_by(_holders) {
    taken = stored_in(_holders.connections, config, :pool(pool))
    taken <= config.ports.count() and result == (taken == config.ports.count())
  }

  @pools[pool].free_count == 0
}

pub inline fn Ports.pick_count_of(self, pool: u32) -> Int { @pools[pool].pick_count }

// Returns the holder of a pool that has been idle for longest.
internal inline fn Ports.oldest_in(self, pool: u32, _holders: Entries) -> Slot? {
  proved require @are_held_by(_holders)

  claim _holders.is_oldest_in(pool, result)

  oldest = @ages[pool].oldest()
  proof oldest_is_a_blocks(@ages[pool])
  if oldest == nothing { none } else { oldest.slot }
}

// The same for one block of its ports.
pub inline fn Ports.oldest_in_block(self, pool: u32, block: Block) -> Slot? {
  oldest = @ages[pool].oldest_in(block)
  if oldest == nothing { none } else { oldest.slot }
}

// Here a port is only free once it has been taken back, and not when its holder expires.
pub inline fn Ports.is_free(self, pool: u32, port: u16) -> Bool { @pools[pool].is_free(port) }

pub inline fn Ports.has_free_in(self, pool: u32, block: Block) -> Bool {
  @pools[pool].has_free_in(block)
}

// Gives a free port to a new holder, which sends this packet, and returns its slot.
internal inline fn Ports.give(
  edit self,
  edit holders: Entries,
  pool: u32,
  packet: Packet,
  port: u16,
  use: Use,
) -> Slot {
  spec config = (old holders).layout.config

  proved require @are_held_by(holders) and holders.precedes(use)
  proved require config.is_subscriber(packet.source.address)
    and pool == config.pool_of(packet.source.address, packet.protocol)
  proved require not holders.has_sender_of(packet)

  claim @are_held_by(holders) and holders.has_added(old holders, result, packet, use)
  claim holders.connections[result]?.public.port == port

  Packet { protocol, source, destination } = packet
  @pools[pool].acquire(port)
  public = holders.public_address_of(source.address).at(port)
  connection = Connection { protocol, inside: source, public, remote: destination }
  spec before = holders.connections
  slot = holders.insert(connection, use)
  proof one_slot_changes_counts(before, config, slot, connection)
  prove are_sighted(@ages, holders.connections, holders.uses, holders.marks, config, connection)
  if @ages[pool].oldest_in(block_of(public.port)) == nothing {
    look_again(edit @ages, edit holders, @pools, pool, connection)
  }

  slot
}

// Removes a holder, and frees its port.
internal inline fn Ports.take_back(edit self, edit holders: Entries, pool: u32, slot: Slot) {
  spec config = (old holders).layout.config

  proved require @are_held_by(holders) and holders.stores_in(:pool(pool), slot)

  claim @are_held_by(holders) and holders.has_removed(old holders, slot)

  connection = holders.connection(slot)
  proof one_slot_changes_counts(holders.connections, config, slot, none)
  proof port_is_its_own(holders, slot)
  was_oldest = holders.slots[slot].is_oldest()
  holders.remove(slot)
  @pools[pool].release(connection.public.port)
  prove are_taken(@pools, holders.connections, config)
  if was_oldest {
    look_again(edit @ages, edit holders, @pools, pool, connection)
  }
}

// Changes a holder's last use, after which another may be the oldest of its block.
internal inline fn Ports.restamp(
  edit self,
  edit holders: Entries,
  pool: u32,
  slot: Slot,
  use: Use,
) {
  proved require @are_held_by(holders) and holders.stores_in(:pool(pool), slot)
  proved require use.turn < nothing.turn

  claim @are_held_by(holders) and holders.has_stamped(old holders, slot, use)

  connection = holders.connection(slot)
  holders.set_last_use(slot, use)
  holders.set_oldest(slot, false)
  look_again(edit @ages, edit holders, @pools, pool, connection)
}

// The same for a new use.
internal inline fn Ports.renew(edit self, edit holders: Entries, pool: u32, slot: Slot, use: Use) {
  proved require @are_held_by(holders) and holders.stores_in(:pool(pool), slot)
  proved require holders.precedes(use)

  claim @are_held_by(holders) and holders.has_stamped(old holders, slot, use)

  if holders.slots[slot].is_oldest() {
    @restamp(edit holders, pool, slot, use)
  } else {
    @stamp_unmarked(edit holders, slot, use)
  }
}

// A new use of a holder that isn't marked changes no tree.
internal inline fn Ports.stamp_unmarked(self, edit holders: Entries, slot: Int, use: Use) {
  proved require @are_held_by(holders) and holders.precedes(use)
  proved require holders.stores(slot) and not holders.slots[slot].is_oldest()

  claim @are_held_by(holders) and holders.has_stamped(old holders, slot, use)

  holders.set_last_use(slot, use)
}

// Finds and marks the oldest holder of a block, after one there was opened, used or removed.
fn look_again(
  edit ages: [AgeTree],
  edit entries: Entries,
  pools: [PortPool],
  pool: u32,
  changed: Connection,
) {
  spec config = (old entries).layout.config

  proved require entries.layout.outside_key == :public_end
  proved require config.allows(changed)
    and pool == config.pool_of(changed.inside.address, changed.protocol)
  proved require ages.size == pools.size and hold_ports(pools, entries.connections, config)
  proved require are_sighted(
    ages, entries.connections, entries.uses, entries.marks, config, changed,
  )

  claim are_sighted(ages, entries.connections, entries.uses, entries.marks, config, none)
  claim entries.connections == old entries.connections
    and entries.uses == old entries.uses
    and entries.count == old entries.count
    and identical(entries.layout, old entries.layout)

  block = block_of(changed.public.port)
  found = entries.oldest_on(changed.protocol, changed.public.address, pools[pool].taken_in(block))
  slot = found else return ages[pool].record(block, nothing)
  entries.set_oldest(slot, true)
  ages[pool].record(block, Sighting { turn: entries.slots[slot].last_use.turn, slot })
}

// One of a pool's ports.
pub spec data Port { pool: Int, number: u16 }

pub spec fn port_of(config: Config, connection: Connection) -> Port {
  Port {
    pool: config.pool_of(connection.inside.address, connection.protocol),
    number: connection.public.port,
  }
}

pub spec fn Port.is_in(self, config: Config) -> Bool {
  0 <= @pool < 2 * config.public_addresses.size
    and config.ports.first <= @number <= config.ports.last
}

// Whether each pool has given out the ports of its stored holders, and no more.
spec fn are_taken(pools: [PortPool], connections: [Connection?], config: Config) -> Bool {
  opaque

  (every pool in 0..pools.size {
    pools[pool].range == config.ports
      and pools[pool].free_count + stored_in(connections, config, :pool(pool))
        == config.ports.count()
  }) and hold_ports(pools, connections, config)
}

spec fn hold_ports(pools: [PortPool], connections: [Connection?], config: Config) -> Bool {
  every slot in 0..connections.size {
    if connections[slot] is some(connection) {
      pool = config.pool_of(connection.inside.address, connection.protocol)
      0 <= pool < pools.size
        and pools[pool].range == config.ports
        and not pools[pool].is_free(connection.public.port)
    }
  }
}

// Whether the trees have the oldest holder of each block, and it's marked. That leaves out the
// block of a holder that has just changed.
spec fn are_sighted(
  ages: [AgeTree],
  connections: [Connection?],
  uses: [Use?],
  marks: [Bool],
  config: Config,
  changed: Connection?,
) -> Bool {
  opaque

  uses.size == connections.size
    and marks.size == connections.size
    and (every slot in 0..connections.size {
      if connections[slot] is some(connection) and uses[slot] is some(use) {
        pool = config.pool_of(connection.inside.address, connection.protocol)
        block = block_of(connection.public.port)
        0 <= pool < ages.size
          and use.turn < nothing.turn
          and (is_in_block(changed, config, pool, block)
            or ages[pool].oldest_in(block).turn <= use.turn)
      }
    })
    and every pool in 0..ages.size {
      every block: Block {
        oldest = ages[pool].oldest_in(block)
        oldest == nothing
          or is_in_block(changed, config, pool, block)
          or (oldest.slot < connections.size
            and is_in_block(connections[oldest.slot], config, pool, block)
            and uses[oldest.slot]?.turn == oldest.turn
            and marks[oldest.slot])
      }
    }
}

spec fn is_in_block(stored: Connection?, config: Config, pool: Int, block: Int) -> Bool {
  stored is some(connection)
    and config.pool_of(connection.inside.address, connection.protocol) == pool
    and block_of(connection.public.port) == block
}

// No other holder of its pool has this one's port, so that can be released when it leaves.
proof fn port_is_its_own(holders: Entries, slot: Int) {
  spec config = holders.layout.config

  require holders.stores(slot), holders.layout.outside_key == :public_end

  claim every other_slot in 0..holders.slots.size {
    if other_slot != slot
        and holders.connections[slot] is some(one)
        and holders.connections[other_slot] is some(other)
        and one.public.port == other.public.port {
      config.pool_of(one.inside.address, one.protocol)
        != config.pool_of(other.inside.address, other.protocol)
    }
  }
}
