// How the table's leases, limits and clock stay in step with its entries. None of it is run.
part of table

// Whether `leases` has just the stored connections that were used less than their timeout ago.
spec fn are_leased(
  leases: [Lease?],
  connections: [Connection?],
  uses: [Use?],
  config: Config,
  now: Int,
) -> Bool {
  leases.size == connections.size
    and uses.size == connections.size
    and every slot in 0..leases.size {
      if connections[slot] is some(connection)
          and uses[slot] is some(use)
          and now < expiry_of(config, connection, use.micros) {
        leases[slot] == Lease { connection, expiry: expiry_of(config, connection, use.micros) }
      } else {
        leases[slot] is none
      }
    }
}

// Whether no subscriber has more of these than the limit.
spec fn are_within(limit: Int, connections: [Connection?], config: Config) -> Bool {
  opaque

  every number in 0..config.subscriber_count {
    stored_in(connections, config, :subscriber(number)) <= limit
  }
}

// Whether turns were taken in order of time, and each last use is one of them.
spec fn are_timed(times: [Int], uses: [Use?], now: Int) -> Bool {
  opaque

  (every turn in 0..times.size {
    times[turn] <= now and every earlier in 0..turn { times[earlier] <= times[turn] }
  })
    and every slot in 0..uses.size {
      if uses[slot] is some(use) { 0 <= use.turn < times.size and times[use.turn] == use.micros }
    }
}

spec fn Table.stored_count_in(self, group: Group) -> Int {
  stored_in(@entries.connections, @config, group)
}

spec fn Table.holder_count_in(self, group: Group) -> Int {
  stored_in(@holders().connections, @config, group)
}

// Each connection's port has one holder, which is stamped as the newest connection on it.
proof fn holders_follow_connections(table: Table) {
  spec holders = table.holders()

  claim holders.layout.config == table.config and holders.layout.outside_key == :public_end
  claim every slot in 0..table.leases.size {
    if table.entries.connections[slot] is some(connection) {
      holder = table.holder_of(slot)
      holders.stores(holder)
        and holders.connections[holder] is some(stored)
        and stored == Connection { ..connection, remote: stored.remote }
        and table.entries.turn_of(slot) <= holders.turn_of(holder)
    }
  }

  claim every holder in 0..holders.slots.size {
    if holders.stores(holder) {
      newest = table.newest_of(holder)
      table.entries.stores(newest)
        and table.holder_of(newest) == holder
        and table.entries.uses[newest] == holders.uses[holder]
    }
  }
}

proof fn held_until_stamp_expires(table: Table, holder: Int) {
  spec holders = table.holders()

  claim if holders.stores(holder) {
    newest = table.newest_of(holder)
    table.entries.stores(newest)
      and table.is_held(holder) == (table.leases[newest] is not none)
      and table.entries.slots[newest].last_use == holders.slots[holder].last_use
      and table.entries.connections[newest]?.protocol == holders.connections[holder]?.protocol
  }

  holders_follow_connections(table)
  if holders.stores(holder) and holders.connections[holder] is some(stored) {
    newest = table.newest_of(holder)
    prove every slot in 0..table.leases.size {
      if table.leases[slot] is some(lease) and share_a_port(lease.connection, stored) {
        table.leases[newest] is not none
      }
    } by {
      prove table.holder_of(slot) == holder
      older_expires_first(table, slot)
    }
  }
}

// While a port is held, so is each of its protocol that was used after it.
proof fn older_port_expires_first(table: Table, older: Int) {
  spec holders = table.holders()

  require holders.stores(older)

  claim every holder in 0..holders.slots.size {
    if table.is_held(older)
        and holders.connections[holder]?.protocol == holders.connections[older]?.protocol
        and holders.slots[older].last_use.turn <= holders.slots[holder].last_use.turn {
      table.is_held(holder)
    }
  } by {
    held_until_stamp_expires(table, older)
    held_until_stamp_expires(table, holder)
    older_expires_first(table, table.newest_of(older))
  }
}

// A socket holds a port just when its holder is stored and hasn't expired.
proof fn socket_is_held(table: Table, packet: Packet) {
  spec holders = table.holders()

  claim every holder in 0..holders.slots.size {
    if table.config.one_port_per_socket
        and holders.connections[holder]?.outgoing() == without_remote(packet) {
      table.is_held(holder) == table.snapshot().holds_a_port(packet)
    }
  }

  claim if table.snapshot().holds_a_port(packet) { holders.has_sender_of(without_remote(packet)) }

  prove every slot in 0..table.leases.size {
    if table.config.one_port_per_socket and table.leases[slot] is some(lease) {
      holders.stores(table.holder_of(slot))
        and holders.connections[table.holder_of(slot)]
          == Connection { ..lease.connection, remote: nowhere }
    }
  }
}

// Counting the different ports of some leases is the same as counting the holders that they use.
proof fn ports_are_holders(leases: [Lease?], holders: [Connection?], config: Config, group: Group) {
  require have_distinct_keys(holders, :public_end)
  require every slot in 0..leases.size {
    if leases[slot] is some(lease) { has_holder(holders, lease.connection) }
  }

  decreases leases.size

  claim ports_in(leases, config, group)
    == holders.count(holder => is_used(holder, leases, config, group))

  if leases.size > 0 {
    earlier = leases[..leases.size - 1]
    ports_are_holders(earlier, holders, config, group)
    if leases[leases.size - 1] is some(lease)
        and group.has(config, lease.connection)
        and not use_port_of(earlier, lease.connection)
        and holders.find_where(holder => is_holder_of(holder, lease.connection)) is some(at) {
      // Just this holder is used now, and wasn't before.
      fewer_pass(
        holders,
        holders.with_item_at(at, none),
        holder => is_used(holder, earlier, config, group),
        holder => is_used(holder, leases, config, group),
      )
    }
  }
}

spec fn is_holder_of(holder: Connection?, connection: Connection) -> Bool {
  holder is some(stored) and share_a_port(stored, connection) and stored.inside == connection.inside
}

spec fn has_holder(holders: [Connection?], connection: Connection) -> Bool {
  any at in 0..holders.size { is_holder_of(holders[at], connection) }
}

spec fn is_used(holder: Connection?, leases: [Lease?], config: Config, group: Group) -> Bool {
  holder is some(stored) and group.has(config, stored) and use_port_of(leases, stored)
}

proof fn ports_are_used_holders(table: Table, group: Group) {
  spec holders = table.holders().connections

  claim table.snapshot().port_count(group)
    == holders.count(holder => is_used(holder, table.leases, table.config, group))

  holders_follow_connections(table)
  ports_are_holders(table.leases, holders, table.config, group)
}

// A group holds as many ports as it has holders just when none of those has expired.
proof fn held_are_stored(table: Table, group: Group) {
  spec holders = table.holders().connections

  claim table.snapshot().port_count(group) <= table.holder_count_in(group)
  claim (table.snapshot().port_count(group) == table.holder_count_in(group))
    == every holder in 0..table.holders().slots.size {
      if table.holders().stores_in(group, holder) { table.is_held(holder) }
    }

  ports_are_used_holders(table, group)
  fewer_pass(
    holders,
    holders,
    holder => is_used(holder, table.leases, table.config, group),
    stored => stored is some(connection) and group.has(table.config, connection),
  )
}

proof fn live_connections_hold_all(table: Table, group: Group) {
  require every slot in 0..table.leases.size {
    if table.entries.stores_in(group, slot) { table.leases[slot] is not none }
  }

  claim table.snapshot().port_count(group) == table.holder_count_in(group)

  holders_follow_connections(table)
  prove every holder in 0..table.holders().slots.size {
    if table.holders().stores_in(group, holder) { table.is_held(holder) }
  } by {
    held_until_stamp_expires(table, holder)
  }

  held_are_stored(table, group)
}

proof fn ports_are_connections(table: Table, group: Group) {
  claim table.config.one_port_per_socket
    or table.snapshot().port_count(group) == table.snapshot().live_count(group)

  if not table.config.one_port_per_socket {
    ports_are_used_holders(table, group)
    fewer_pass(
      table.leases,
      table.holders().connections,
      held => held is some(lease) and group.has(table.config, lease.connection),
      holder => is_used(holder, table.leases, table.config, group),
    )
  }
}

proof fn one_more_is_within(
  limit: Int,
  before: [Connection?],
  after: [Connection?],
  config: Config,
  slot: Int,
) {
  require are_within(limit, before, config), 0 <= slot < before.size, after.size == before.size
  require after == before.with_item_at(slot, after[slot])
  require after[slot] is some(added)
    and stored_in(before, config, :subscriber(config.number_of(added.inside.address))) < limit

  claim are_within(limit, after, config)
}

proof fn limits_hold(table: Table, number: Int) {
  claim if 0 <= number < table.config.subscriber_count {
    table.holder_count_in(:subscriber(number)) <= table.port_limit
      and table.stored_count_in(:subscriber(number)) <= table.connection_limit
  }

  unfold are_within(table.port_limit, table.holders().connections, table.config)
  unfold are_within(table.connection_limit, table.entries.connections, table.config)
}

// A group has as many live connections as stored ones just when none of them has expired.
proof fn live_are_stored(table: Table, group: Group) {
  claim table.snapshot().live_count(group) <= table.stored_count_in(group)
  claim (table.snapshot().live_count(group) == table.stored_count_in(group))
    == every slot in 0..table.leases.size {
      if table.entries.stores_in(group, slot) { table.leases[slot] is not none }
    }

  claim if group is :everyone { table.stored_count_in(group) == table.entries.count }

  fewer_pass(
    table.leases,
    table.entries.connections,
    held => held is some(lease) and group.has(table.config, lease.connection),
    stored => stored is some(connection) and group.has(table.config, connection),
  )
}

spec fn no_lease() -> Lease? { none }

// While a connection is live, so is each of its protocol that was used after it.
proof fn older_expires_first(table: Table, older: Int) {
  require table.entries.stores(older)

  claim every slot in 0..table.leases.size {
    if table.leases[older] is not none
        and table.entries.connections[slot]?.protocol == table.entries.connections[older]?.protocol
        and table.entries.slots[older].last_use.turn <= table.entries.slots[slot].last_use.turn {
      table.leases[slot] is not none
    }
  }
}

proof fn fewer_are_stored(table: Table, before: Table, group: Group) {
  require table.has_added_none(before), table.config == before.config

  claim table.stored_count_in(group) <= before.stored_count_in(group)
  claim table.holder_count_in(group) <= before.holder_count_in(group)

  fewer_pass(
    table.holders().connections,
    before.holders().connections,
    stored => stored is some(connection) and group.has(table.config, connection),
    stored => stored is some(connection) and group.has(before.config, connection),
  )
  fewer_pass(
    table.entries.connections,
    before.entries.connections,
    stored => stored is some(connection) and group.has(table.config, connection),
    stored => stored is some(connection) and group.has(before.config, connection),
  )
}

spec fn new_lease(config: Config, stored: Connection?, now: Duration) -> Lease? {
  connection = try stored
  Lease { connection, expiry: expiry_of(config, connection, now.micros()) }
}

spec fn Table.leases_renewing(self, slot: Int) -> [Lease?] {
  require 0 <= slot < @leases.size

  @leases.with_item_at(slot, new_lease(@config, @entries.connections[slot], @now))
}

// A packet belongs to at most one live connection, so it doesn't matter how that's searched for.
proof fn finds_the_one(table: Table, direction: Direction, packet: Packet) {
  spec found = table.snapshot().find(direction, packet)

  claim every slot in 0..table.leases.size {
    if table.leases[slot] is some(lease) and carries(lease.connection, direction, packet) {
      found == lease.connection
    }
  }

  claim if found is some(connection) {
    table.snapshot().is_live(connection) and carries(connection, direction, packet)
  }
}

// This is why `translate_inward` needn't compare the public address.
proof fn home_has_its_address(table: Table, packet: Packet, home: Int) {
  spec layout = table.entries.layout

  require layout.is_perfect(), layout.has_pool(packet.protocol, packet.destination.address)
  require home == layout.home_of(packet.protocol, packet.destination, packet.source)
  require table.entries.has_slot(home) and table.entries.slots[home].expects(packet)

  claim table.entries.connections[home]?.public == packet.destination

  if table.entries.connections[home] is some(stored) {
    home_is_exclusive(layout, stored, packet.protocol, packet.destination)
  }
}

proof fn renews_one(before: Table, after: Table, slot: Int) {
  require after.config == before.config,
    after.now == before.now,
    identical(after.endings, before.endings),
    after.entries.stores(slot),
    slot < before.leases.size
  require before.leases[slot] is none
    or before.entries.connections[slot] == after.entries.connections[slot]
  require after.leases == before.leases.with_item_at(
    slot,
    new_lease(after.config, after.entries.connections[slot], after.now),
  )

  claim if after.entries.connections[slot] is some(connection) {
    before.snapshot().renews(connection, after.snapshot())
  }

  prove every other in 0..before.leases.size {
    other == slot or before.leases[other]?.connection != after.entries.connections[slot]
  }
}
