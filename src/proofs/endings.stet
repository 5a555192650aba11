// How the times at which ports were freed stay in step with the connections that have ended. None
// of it is run.
part of table

// The ending that a stored connection has had, or will have unless it's used or closed first.
spec fn ending_at(connections: [Connection?], uses: [Use?], config: Config, slot: Int) -> Ending? {
  if not (0 <= slot < connections.size and slot < uses.size) { return none }
  connection = try connections[slot]
  Ending {
    port: port_of(config, connection),
    time: expiry_of(config, connection, (try uses[slot]).micros),
  }
}

spec fn Table.ending_of(self, slot: Int) -> Ending? {
  ending_at(@entries.connections, @entries.uses, @config, slot)
}

spec fn Table.freed_times(self) -> [FreedTimes] {
  if @rests is some(rests) { rests.freed } else { [] }
}

// Whether a stored connection on a port lasts until this time or later.
spec fn lasts_until(
  connections: [Connection?],
  uses: [Use?],
  config: Config,
  port: Port,
  time: Int,
) -> Bool {
  any slot in 0..connections.size {
    ending_at(connections, uses, config, slot) is some(due)
      and due.port == port
      and time <= due.time
  }
}

// Whether each port with no stored connection has the time of its last ending. Any other is marked
// as not free, and one of its stored connections lasts as long as any that has ended there.
spec fn are_endings_recorded(
  freed: [FreedTimes],
  endings: SpecSet<Ending>,
  connections: [Connection?],
  uses: [Use?],
  config: Config,
  now: Int,
) -> Bool {
  opaque

  if config.port_rest is none { return true }
  (every slot in 0..connections.size {
    if ending_at(connections, uses, config, slot) is some(due) {
      freed_in(freed, due.port) == not_free and (now < due.time or endings.has(due))
    }
  })
    and (every ending: Ending {
      if endings.has(ending) {
        ending.time <= now
          and if freed_in(freed, ending.port) == not_free {
            lasts_until(connections, uses, config, ending.port, ending.time)
          } else {
            ending.time <= freed_in(freed, ending.port)
          }
      }
    })
    and every port: Port {
      time = freed_in(freed, port)
      if time == not_free {
        not port.is_in(config) or lasts_until(connections, uses, config, port, never_used)
      } else {
        time == never_used or endings.has(Ending { port, time })
      }
    }
}

// Whether a connection can be removed without making its port seem to have been freed too soon.
spec fn Table.is_next_to_go(self, slot: Int) -> Bool {
  @config.port_rest is none or goes_first(@entries.connections, @entries.uses, @leases, slot)
}

spec fn goes_first(connections: [Connection?], uses: [Use?], leases: [Lease?], slot: Int) -> Bool {
  opaque

  0 <= slot < connections.size
    and uses.size == connections.size
    and leases.size == connections.size
    and every other in 0..connections.size {
      if connections[slot] is some(own)
          and connections[other] is some(stored)
          and share_a_port(own, stored)
          and uses[slot] is some(own_use)
          and uses[other] is some(use) {
        own_use.turn <= use.turn or leases[other] is not none
      }
    }
}

// Only a live connection ends by being removed.
spec fn Table.endings_without(self, slot: Int) -> SpecSet<Ending> {
  if 0 <= slot < @leases.size and @leases[slot] is some(lease) {
    @endings.with_key(Ending { port: port_of(@config, lease.connection), time: @now.micros() })
  } else {
    @endings
  }
}

spec fn with_expiries(
  endings: SpecSet<Ending>,
  leases: [Lease?],
  config: Config,
  now: Int,
) -> SpecSet<Ending> {
  opaque

  claim are_expiries_added(result, endings, leases, config, now)

  last = leases.last() else return endings
  earlier = with_expiries(endings, leases[..leases.size - 1], config, now)
  if last is some(lease) and lease.expiry <= now {
    earlier.with_key(Ending { port: port_of(config, lease.connection), time: lease.expiry })
  } else {
    earlier
  }
}

// The lemmas from here on carry `are_endings_recorded` through each kind of change.
proof fn time_passes(table: Table, endings: SpecSet<Ending>, now: Int) {
  require table.now.micros() <= now,
    are_expiries_added(endings, table.endings, table.leases, table.config, now)

  claim are_endings_recorded(
    table.freed_times(),
    endings,
    table.entries.connections,
    table.entries.uses,
    table.config,
    now,
  )
}

proof fn renewal_ends_later(table: Table, slot: Int, use: Use) {
  require table.entries.stores(slot), use.micros == table.now.micros()

  claim are_endings_recorded(
    table.freed_times(),
    table.endings,
    table.entries.connections,
    table.entries.uses.with_item_at(slot, use),
    table.config,
    use.micros,
  )
}

proof fn one_more_will_end(
  table: Table,
  freed: [FreedTimes],
  entries: Entries,
  slot: Int,
  packet: Packet,
  use: Use,
) {
  require entries.has_added(table.entries, slot, packet, use), use.micros == table.now.micros()
  require entries.connections[slot] is some(added)
    and (have_recorded(freed, table.freed_times(), port_of(table.config, added), not_free)
      or (identical(freed, table.freed_times()) and entries.shares_its_port(slot)))

  claim are_endings_recorded(
    freed, table.endings, entries.connections, entries.uses, table.config, use.micros,
  )

  // The new connection's port is marked as taken, and no other port's time has changed.
  if table.config.port_rest is not none and entries.connections[slot] is some(added) {
    port = port_of(table.config, added)
    if not have_recorded(freed, table.freed_times(), port, not_free) {
      shared_port_is_taken(table, entries, slot, packet, use)
    }

    prove have_recorded(freed, table.freed_times(), port, not_free)
  }
}

proof fn shared_port_is_taken(table: Table, entries: Entries, slot: Int, packet: Packet, use: Use) {
  require table.config.port_rest is not none
  require entries.has_added(table.entries, slot, packet, use), entries.shares_its_port(slot)

  claim entries.connections[slot] is some(added)
    and freed_in(table.freed_times(), port_of(table.config, added)) == not_free

  if entries.connections[slot] is some(added)
      and range_list(0, table.leases.size).first_where(
        other => other != slot and entries.is_at(other, added.protocol, added.public)
      ) is some(other) {
    prove table.ending_of(other)?.port == port_of(table.config, added)
  }
}

proof fn one_has_ended(table: Table, freed: [FreedTimes], slot: Int, ended: Int) {
  require table.entries.stores(slot), table.is_next_to_go(slot)
  require table.ending_of(slot) is some(due)
    and ended == min(table.now.micros(), due.time)
    and if table.entries.shares_its_port(slot) {
      identical(freed, table.freed_times())
    } else {
      have_recorded(freed, table.freed_times(), due.port, ended)
    }

  claim are_endings_recorded(
    freed,
    table.endings_without(slot),
    table.entries.connections.with_item_at(slot, none),
    table.entries.uses.with_item_at(slot, none),
    table.config,
    table.now.micros(),
  )

  if table.config.port_rest is not none and table.ending_of(slot) is some(due) {
    (connections, uses, now) = (table.entries.connections, table.entries.uses, table.now.micros())
    prove every ending: Ending {
      table.endings_without(slot).has(ending)
        == (table.endings.has(ending) or ending == Ending { port: due.port, time: ended })
    }

    if table.entries.shares_its_port(slot) {
      another_outlasts(table, slot)
      one_of_several_ends(
        freed,
        table.endings,
        table.endings_without(slot),
        connections,
        uses,
        table.config,
        now,
        slot,
      )
    } else {
      last_one_ends(
        freed,
        table.freed_times(),
        table.endings,
        table.endings_without(slot),
        connections,
        uses,
        table.config,
        now,
        slot,
      )
    }
  }
}

proof fn one_of_several_ends(
  freed: [FreedTimes],
  before: SpecSet<Ending>,
  after: SpecSet<Ending>,
  connections: [Connection?],
  uses: [Use?],
  config: Config,
  now: Int,
  slot: Int,
) {
  require are_endings_recorded(freed, before, connections, uses, config, now),
    0 <= slot < connections.size,
    uses.size == connections.size
  require ending_at(connections, uses, config, slot) is some(due)
    and (every ending: Ending {
      after.has(ending)
        == (before.has(ending) or ending == Ending { port: due.port, time: min(now, due.time) })
    })
    and lasts_until(
      connections.with_item_at(slot, none),
      uses.with_item_at(slot, none),
      config,
      due.port,
      min(now, due.time),
    )

  claim are_endings_recorded(
    freed,
    after,
    connections.with_item_at(slot, none),
    uses.with_item_at(slot, none),
    config,
    now,
  )
}

proof fn last_one_ends(
  freed: [FreedTimes],
  freed_before: [FreedTimes],
  before: SpecSet<Ending>,
  after: SpecSet<Ending>,
  connections: [Connection?],
  uses: [Use?],
  config: Config,
  now: Int,
  slot: Int,
) {
  require are_endings_recorded(freed_before, before, connections, uses, config, now),
    0 <= slot < connections.size,
    uses.size == connections.size,
    now < not_free
  require ending_at(connections, uses, config, slot) is some(due)
    and (every ending: Ending {
      after.has(ending)
        == (before.has(ending) or ending == Ending { port: due.port, time: min(now, due.time) })
    })
    and have_recorded(freed, freed_before, due.port, min(now, due.time))
    and every other in 0..connections.size {
      other == slot or ending_at(connections, uses, config, other)?.port != due.port
    }

  claim are_endings_recorded(
    freed,
    after,
    connections.with_item_at(slot, none),
    uses.with_item_at(slot, none),
    config,
    now,
  )
}

proof fn another_outlasts(table: Table, slot: Int) {
  require table.entries.stores(slot),
    table.is_next_to_go(slot),
    table.config.port_rest is not none,
    table.entries.shares_its_port(slot)

  claim table.ending_of(slot) is some(due)
    and lasts_until(
      table.entries.connections.with_item_at(slot, none),
      table.entries.uses.with_item_at(slot, none),
      table.config,
      due.port,
      min(table.now.micros(), due.time),
    )

  if table.entries.connections[slot] is some(own)
      and range_list(0, table.leases.size).first_where(
        other => other != slot and table.entries.is_at(other, own.protocol, own.public)
      ) is some(other) {
    port_has_one_holder(table, slot)
    prove table.entries.turn_of(slot) <= table.entries.turn_of(other)
      or table.leases[other] is not none
    prove table.ending_of(slot) is some(due)
      and ending_at(
        table.entries.connections.with_item_at(slot, none),
        table.entries.uses.with_item_at(slot, none),
        table.config,
        other,
      ) is some(later)
      and later.port == due.port
      and min(table.now.micros(), due.time) <= later.time
  } else {
    prove not table.entries.shares_its_port(slot)
  }
}
