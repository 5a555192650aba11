// How the counts of stored connections and holders relate to the live connections and held ports
// that the rules count against each limit. None of it is run.
part of table

// Whether no subscriber has more of these than the limit.
spec fn are_within(limit: Int, connections: [Connection?], config: Config) -> Bool {
  opaque

  every number in 0..config.subscriber_count {
    stored_in(connections, config, :subscriber(number)) <= limit
  }
}

spec fn Table.stored_count_in(self, group: Group) -> Int {
  stored_in(@entries.connections, @config, group)
}

spec fn Table.holder_count_in(self, group: Group) -> Int {
  stored_in(@holders().connections, @config, group)
}

proof fn one_more_is_within(
  limit: Int,
  before: [Connection?],
  after: [Connection?],
  config: Config,
  slot: Int,
) {
  require are_within(limit, before, config), 0 <= slot < before.size, after.size == before.size
  require after == before.with_item_at(slot, after[slot])
  require after[slot] is some(added)
    and stored_in(before, config, :subscriber(config.number_of(added.inside.address))) < limit

  claim are_within(limit, after, config)
}

proof fn limits_hold(table: Table, number: Int) {
  claim if 0 <= number < table.config.subscriber_count {
    table.holder_count_in(:subscriber(number)) <= table.port_limit
      and table.stored_count_in(:subscriber(number)) <= table.connection_limit
  }

  unfold are_within(table.port_limit, table.holders().connections, table.config)
  unfold are_within(table.connection_limit, table.entries.connections, table.config)
}

proof fn fewer_are_stored(table: Table, before: Table, group: Group) {
  require table.has_added_none(before), table.config == before.config

  claim table.stored_count_in(group) <= before.stored_count_in(group)
  claim table.holder_count_in(group) <= before.holder_count_in(group)

  fewer_pass(
    table.holders().connections,
    before.holders().connections,
    stored => stored is some(connection) and group.has(table.config, connection),
    stored => stored is some(connection) and group.has(before.config, connection),
  )
  fewer_pass(
    table.entries.connections,
    before.entries.connections,
    stored => stored is some(connection) and group.has(table.config, connection),
    stored => stored is some(connection) and group.has(before.config, connection),
  )
}

// A group has as many live connections as stored ones just when none of them has expired.
proof fn live_are_stored(table: Table, group: Group) {
  claim table.snapshot().live_count(group) <= table.stored_count_in(group)
  claim (table.snapshot().live_count(group) == table.stored_count_in(group))
    == every slot in 0..table.leases.size {
      if table.entries.stores_in(group, slot) { table.leases[slot] is not none }
    }

  claim if group is :everyone { table.stored_count_in(group) == table.entries.count }

  fewer_pass(
    table.leases,
    table.entries.connections,
    held => held is some(lease) and group.has(table.config, lease.connection),
    stored => stored is some(connection) and group.has(table.config, connection),
  )
}

// Counting the different ports of some leases is the same as counting the holders that they use.
proof fn ports_are_holders(leases: [Lease?], holders: [Connection?], config: Config, group: Group) {
  require have_distinct_keys(holders, :public_end)
  require every slot in 0..leases.size {
    if leases[slot] is some(lease) { has_holder(holders, lease.connection) }
  }

  decreases leases.size

  claim ports_in(leases, config, group)
    == holders.count(holder => is_used(holder, leases, config, group))

  if leases.size > 0 {
    earlier = leases[..leases.size - 1]
    ports_are_holders(earlier, holders, config, group)
    if leases[leases.size - 1] is some(lease)
        and group.has(config, lease.connection)
        and not use_port_of(earlier, lease.connection)
        and holders.find_where(holder => is_holder_of(holder, lease.connection)) is some(at) {
      // Just this holder is used now, and wasn't before.
      fewer_pass(
        holders,
        holders.with_item_at(at, none),
        holder => is_used(holder, earlier, config, group),
        holder => is_used(holder, leases, config, group),
      )
    }
  }
}

spec fn is_holder_of(holder: Connection?, connection: Connection) -> Bool {
  holder is some(stored) and share_a_port(stored, connection) and stored.inside == connection.inside
}

spec fn has_holder(holders: [Connection?], connection: Connection) -> Bool {
  any at in 0..holders.size { is_holder_of(holders[at], connection) }
}

spec fn is_used(holder: Connection?, leases: [Lease?], config: Config, group: Group) -> Bool {
  holder is some(stored) and group.has(config, stored) and use_port_of(leases, stored)
}

proof fn ports_are_used_holders(table: Table, group: Group) {
  spec holders = table.holders().connections

  claim table.snapshot().port_count(group)
    == holders.count(holder => is_used(holder, table.leases, table.config, group))

  holders_follow_connections(table)
  ports_are_holders(table.leases, holders, table.config, group)
}

// A group holds as many ports as it has holders just when none of those has expired.
proof fn held_are_stored(table: Table, group: Group) {
  spec holders = table.holders().connections

  claim table.snapshot().port_count(group) <= table.holder_count_in(group)
  claim (table.snapshot().port_count(group) == table.holder_count_in(group))
    == every holder in 0..table.holders().slots.size {
      if table.holders().stores_in(group, holder) { table.is_held(holder) }
    }

  ports_are_used_holders(table, group)
  fewer_pass(
    holders,
    holders,
    holder => is_used(holder, table.leases, table.config, group),
    stored => stored is some(connection) and group.has(table.config, connection),
  )
}

proof fn live_connections_hold_all(table: Table, group: Group) {
  require every slot in 0..table.leases.size {
    if table.entries.stores_in(group, slot) { table.leases[slot] is not none }
  }

  claim table.snapshot().port_count(group) == table.holder_count_in(group)

  holders_follow_connections(table)
  prove every holder in 0..table.holders().slots.size {
    if table.holders().stores_in(group, holder) { table.is_held(holder) }
  } by {
    held_until_stamp_expires(table, holder)
  }

  held_are_stored(table, group)
}

proof fn ports_are_connections(table: Table, group: Group) {
  claim table.config.one_port_per_socket
    or table.snapshot().port_count(group) == table.snapshot().live_count(group)

  if not table.config.one_port_per_socket {
    ports_are_used_holders(table, group)
    fewer_pass(
      table.leases,
      table.holders().connections,
      held => held is some(lease) and group.has(table.config, lease.connection),
      holder => is_used(holder, table.leases, table.config, group),
    )
  }
}
