// How the times at which ports were freed stay in step with the connections that have ended, so
// that a new connection's port is one that the rules let it pick. None of it is run.
part of table

// The ending that a stored connection has had, or will have unless it's used or closed first.
spec fn ending_at(connections: [Connection?], uses: [Use?], config: Config, slot: Int) -> Ending? {
  if not (0 <= slot < connections.size and slot < uses.size) { return none }
  connection = try connections[slot]
  Ending {
    port: port_of(config, connection),
    time: expiry_of(config, connection, (try uses[slot]).micros),
  }
}

spec fn Table.ending_of(self, slot: Int) -> Ending? {
  ending_at(@entries.connections, @entries.uses, @config, slot)
}

// Whether a stored connection on a port lasts until this time or later.
spec fn lasts_until(
  connections: [Connection?],
  uses: [Use?],
  config: Config,
  port: Port,
  time: Int,
) -> Bool {
  any slot in 0..connections.size {
    ending_at(connections, uses, config, slot) is some(due)
      and due.port == port
      and time <= due.time
  }
}

// Whether each port with no stored connection has the time of its last ending. Any other is marked
// as not free, and one of its stored connections lasts as long as any that has ended there.
spec fn are_timed_by(
  rests: [Rests],
  endings: SpecSet<Ending>,
  connections: [Connection?],
  uses: [Use?],
  config: Config,
  now: Int,
) -> Bool {
  opaque

  if config.port_rest is none { return true }
  (every slot in 0..connections.size {
    if ending_at(connections, uses, config, slot) is some(due) {
      freed_in(rests, due.port) == not_free and (now < due.time or endings.has(due))
    }
  })
    and (every ending: Ending {
      if endings.has(ending) {
        ending.time <= now
          and if freed_in(rests, ending.port) == not_free {
            lasts_until(connections, uses, config, ending.port, ending.time)
          } else {
            ending.time <= freed_in(rests, ending.port)
          }
      }
    })
    and every port: Port {
      time = freed_in(rests, port)
      if time == not_free {
        not port.is_in(config) or lasts_until(connections, uses, config, port, never_used)
      } else {
        time == never_used or endings.has(Ending { port, time })
      }
    }
}

// Whether a connection can be removed without making its port seem to have been freed too soon.
spec fn Table.is_next_to_go(self, slot: Int) -> Bool {
  @config.port_rest is none or goes_first(@entries.connections, @entries.uses, @leases, slot)
}

spec fn goes_first(connections: [Connection?], uses: [Use?], leases: [Lease?], slot: Int) -> Bool {
  opaque

  0 <= slot < connections.size
    and uses.size == connections.size
    and leases.size == connections.size
    and every other in 0..connections.size {
      if connections[slot] is some(own)
          and connections[other] is some(stored)
          and share_a_port(own, stored)
          and uses[slot] is some(own_use)
          and uses[other] is some(use) {
        own_use.turn <= use.turn or leases[other] is not none
      }
    }
}

// Only a live connection ends by being removed.
spec fn Table.endings_without(self, slot: Int) -> SpecSet<Ending> {
  if 0 <= slot < @leases.size and @leases[slot] is some(lease) {
    @endings.with_key(Ending { port: port_of(@config, lease.connection), time: @now.micros() })
  } else {
    @endings
  }
}

spec fn with_expiries(
  endings: SpecSet<Ending>,
  leases: [Lease?],
  config: Config,
  now: Int,
) -> SpecSet<Ending> {
  opaque

  claim are_expiries_added(result, endings, leases, config, now)

  last = leases.last() else return endings
  earlier = with_expiries(endings, leases[..leases.size - 1], config, now)
  if last is some(lease) and lease.expiry <= now {
    earlier.with_key(Ending { port: port_of(config, lease.connection), time: lease.expiry })
  } else {
    earlier
  }
}

// These four carry `are_timed_by` through each kind of change.
proof fn time_passes(table: Table, endings: SpecSet<Ending>, now: Int) {
  require table.now.micros() <= now,
    are_expiries_added(endings, table.endings, table.leases, table.config, now)

  claim are_timed_by(
    table.ports.rests, endings, table.entries.connections, table.entries.uses, table.config, now,
  )
}

proof fn renewal_ends_later(table: Table, slot: Int, use: Use) {
  require table.entries.stores(slot), use.micros == table.now.micros()

  claim are_timed_by(
    table.ports.rests,
    table.endings,
    table.entries.connections,
    table.entries.uses.with_item_at(slot, use),
    table.config,
    use.micros,
  )
}

proof fn one_more_will_end(
  table: Table,
  rests: [Rests],
  entries: Entries,
  slot: Int,
  packet: Packet,
  use: Use,
) {
  require entries.has_added(table.entries, slot, packet, use), use.micros == table.now.micros()
  require entries.connections[slot] is some(added)
    and (have_recorded(
      rests,
      table.ports.rests,
      port_of(table.config, added),
      table.config,
      not_free,
    ) or (identical(rests, table.ports.rests[..]) and entries.shares_its_port(slot)))

  claim are_timed_by(
    rests, table.endings, entries.connections, entries.uses, table.config, use.micros,
  )

  // The new connection's port is marked as taken, and no other port's time has changed.
  if table.config.port_rest is not none and entries.connections[slot] is some(added) {
    port = port_of(table.config, added)
    if not have_recorded(rests, table.ports.rests, port, table.config, not_free) {
      shared_port_is_taken(table, entries, slot, packet, use)
    }

    prove have_recorded(rests, table.ports.rests, port, table.config, not_free)
  }
}

proof fn shared_port_is_taken(table: Table, entries: Entries, slot: Int, packet: Packet, use: Use) {
  require table.config.port_rest is not none
  require entries.has_added(table.entries, slot, packet, use), entries.shares_its_port(slot)

  claim entries.connections[slot] is some(added)
    and freed_in(table.ports.rests, port_of(table.config, added)) == not_free

  if entries.connections[slot] is some(added)
      and range_list(0, table.leases.size).first_where(
        other => other != slot and entries.is_at(other, added.protocol, added.public)
      ) is some(other) {
    prove table.ending_of(other)?.port == port_of(table.config, added)
  }
}

proof fn one_has_ended(table: Table, rests: [Rests], slot: Int, ended: Int) {
  require table.entries.stores(slot), table.is_next_to_go(slot)
  require table.ending_of(slot) is some(due)
    and ended == min(table.now.micros(), due.time)
    and if table.entries.shares_its_port(slot) {
      identical(rests, table.ports.rests[..])
    } else {
      have_recorded(rests, table.ports.rests, due.port, table.config, ended)
    }

  claim are_timed_by(
    rests,
    table.endings_without(slot),
    table.entries.connections.with_item_at(slot, none),
    table.entries.uses.with_item_at(slot, none),
    table.config,
    table.now.micros(),
  )

  if table.config.port_rest is not none and table.ending_of(slot) is some(due) {
    (connections, uses, now) = (table.entries.connections, table.entries.uses, table.now.micros())
    prove every ending: Ending {
      table.endings_without(slot).has(ending)
        == (table.endings.has(ending) or ending == Ending { port: due.port, time: ended })
    }

    if table.entries.shares_its_port(slot) {
      another_outlasts(table, slot)
      one_of_several_ends(
        rests,
        table.endings,
        table.endings_without(slot),
        connections,
        uses,
        table.config,
        now,
        slot,
      )
    } else {
      last_one_ends(
        rests,
        table.ports.rests,
        table.endings,
        table.endings_without(slot),
        connections,
        uses,
        table.config,
        now,
        slot,
      )
    }
  }
}

proof fn one_of_several_ends(
  rests: [Rests],
  before: SpecSet<Ending>,
  after: SpecSet<Ending>,
  connections: [Connection?],
  uses: [Use?],
  config: Config,
  now: Int,
  slot: Int,
) {
  require are_timed_by(rests, before, connections, uses, config, now),
    0 <= slot < connections.size,
    uses.size == connections.size
  require ending_at(connections, uses, config, slot) is some(due)
    and (every ending: Ending {
      after.has(ending)
        == (before.has(ending) or ending == Ending { port: due.port, time: min(now, due.time) })
    })
    and lasts_until(
      connections.with_item_at(slot, none),
      uses.with_item_at(slot, none),
      config,
      due.port,
      min(now, due.time),
    )

  claim are_timed_by(
    rests,
    after,
    connections.with_item_at(slot, none),
    uses.with_item_at(slot, none),
    config,
    now,
  )
}

proof fn last_one_ends(
  rests: [Rests],
  rests_before: [Rests],
  before: SpecSet<Ending>,
  after: SpecSet<Ending>,
  connections: [Connection?],
  uses: [Use?],
  config: Config,
  now: Int,
  slot: Int,
) {
  require are_timed_by(rests_before, before, connections, uses, config, now),
    0 <= slot < connections.size,
    uses.size == connections.size,
    now < not_free
  require ending_at(connections, uses, config, slot) is some(due)
    and (every ending: Ending {
      after.has(ending)
        == (before.has(ending) or ending == Ending { port: due.port, time: min(now, due.time) })
    })
    and have_recorded(rests, rests_before, due.port, config, min(now, due.time))
    and every other in 0..connections.size {
      other == slot or ending_at(connections, uses, config, other)?.port != due.port
    }

  claim are_timed_by(
    rests,
    after,
    connections.with_item_at(slot, none),
    uses.with_item_at(slot, none),
    config,
    now,
  )
}

proof fn another_outlasts(table: Table, slot: Int) {
  require table.entries.stores(slot),
    table.is_next_to_go(slot),
    table.config.port_rest is not none,
    table.entries.shares_its_port(slot)

  claim table.ending_of(slot) is some(due)
    and lasts_until(
      table.entries.connections.with_item_at(slot, none),
      table.entries.uses.with_item_at(slot, none),
      table.config,
      due.port,
      min(table.now.micros(), due.time),
    )

  if table.entries.connections[slot] is some(own)
      and range_list(0, table.leases.size).first_where(
        other => other != slot and table.entries.is_at(other, own.protocol, own.public)
      ) is some(other) {
    port_has_one_holder(table, slot)
    prove table.entries.turn_of(slot) <= table.entries.turn_of(other)
      or table.leases[other] is not none
    prove table.ending_of(slot) is some(due)
      and ending_at(
        table.entries.connections.with_item_at(slot, none),
        table.entries.uses.with_item_at(slot, none),
        table.config,
        other,
      ) is some(later)
      and later.port == due.port
      and min(table.now.micros(), due.time) <= later.time
  } else {
    prove not table.entries.shares_its_port(slot)
  }
}

// The connections on a port are those of one holder.
proof fn port_has_one_holder(table: Table, slot: Int) {
  require table.entries.stores(slot)

  claim every other in 0..table.leases.size {
    if table.entries.connections[slot] is some(own)
        and table.entries.connections[other] is some(stored) {
      share_a_port(own, stored) == (table.holder_of(other) == table.holder_of(slot))
        and share_a_port(own, stored)
          == (port_of(table.config, own) == port_of(table.config, stored))
        and (not share_a_port(own, stored) or own.inside == stored.inside)
    }
  }

  holders_follow_connections(table)
}

spec fn Table.expiry_of_holder(self, holder: Int) -> Int {
  ending_at(@holders().connections, @holders().uses, @config, holder)?.time else never_used
}

spec fn Table.is_holder_on(self, holder: Int, port: Port) -> Bool {
  @holders().stores(holder)
    and @holders().connections[holder] is some(stored)
    and port_of(@config, stored) == port
}

// It says nothing if ports don't rest.
spec fn Table.has_no_ending_after(self, time: Int, port: Port) -> Bool {
  opaque

  @config.port_rest is none or every ending: Ending {
    if @endings.has(ending) and ending.port == port { ending.time <= time }
  }
}

// Whether a port that was freed at this time has rested, or else no free one was freed before it.
spec fn Table.is_fair_cutoff(self, pool: Int, cutoff: Int) -> Bool {
  rest = @config.port_rest else return true
  cutoff + rest.micros() <= @now.micros()
    or were_all_held_until(@endings, @leases, @config, pool, cutoff)
}

proof fn freed_by_cutoff_is_best(table: Table, port: Port, cutoff: Int) {
  require table.is_fair_cutoff(port.pool, cutoff), table.has_no_ending_after(cutoff, port)

  claim is_best_rested(table.endings, table.leases, table.config, table.now.micros(), port)
}

proof fn first_to_expire(table: Table, pool: Int, oldest: Slot) {
  require table.holders().is_oldest_in(pool, oldest)

  claim every holder in 0..table.holders().slots.size {
    if table.holders().stores_in(:pool(pool), holder) {
      table.expiry_of_holder(oldest) <= table.expiry_of_holder(holder)
    }
  }

  holders_follow_connections(table)
}

// A free port has either been taken back, or has a holder that has expired.
proof fn free_ports_were_held(table: Table, pool: Int, time: Int) {
  require time <= first_freed_in(table.ports.rests, pool)
  require every holder in 0..table.holders().slots.size {
    if table.holders().stores_in(:pool(pool), holder) {
      table.is_held(holder) or time <= table.expiry_of_holder(holder)
    }
  }

  claim if table.config.port_rest is not none and time > never_used {
    were_all_held_until(table.endings, table.leases, table.config, pool, time)
  }

  prove every port: Port {
    if table.config.port_rest is not none
        and time > never_used
        and port.pool == pool
        and is_free(table.leases, table.config, port) {
      was_held_until(table.endings, port, time)
    }
  } by {
    first_freed_is_first(table.ports.rests, port)
    if freed_in(table.ports.rests, port) == not_free { expired_holder_has_ended(table, port) }
  }
}

proof fn expired_holder_has_ended(table: Table, port: Port) {
  require table.config.port_rest is not none,
    is_free(table.leases, table.config, port),
    freed_in(table.ports.rests, port) == not_free

  claim any holder in 0..table.holders().slots.size {
    table.holders().stores_in(:pool(port.pool), holder)
      and not table.is_held(holder)
      and table.endings.has(Ending { port, time: table.expiry_of_holder(holder) })
  }

  prove lasts_until(table.entries.connections, table.entries.uses, table.config, port, never_used)

  if range_list(0, table.leases.size).first_where(slot => table.ending_of(slot)?.port == port)
      is some(slot) {
    holder_ends_last(table, slot)
    holder = table.holder_of(slot)
    held_until_stamp_expires(table, holder)
    prove table.leases[table.newest_of(holder)] is none
    prove table.endings.has(Ending { port, time: table.expiry_of_holder(holder) })
  }
}

// A holder is on its connections' port, and expires with the last of them.
proof fn holder_ends_last(table: Table, slot: Int) {
  spec holder = table.holder_of(slot)

  require table.entries.stores(slot)

  claim table.ending_of(slot) is some(due)
    and table.holders().stores_in(:pool(due.port.pool), holder)
    and due.time <= table.expiry_of_holder(holder)
    and table.ending_of(table.newest_of(holder))
      == Ending { port: due.port, time: table.expiry_of_holder(holder) }

  holders_follow_connections(table)
}

proof fn none_ends_after_holder(table: Table, holder: Int) {
  require table.holders().stores(holder), table.config.port_rest is not none

  claim table.holders().connections[holder] is some(stored) and every ending: Ending {
    if table.endings.has(ending) and ending.port == port_of(table.config, stored) {
      ending.time <= table.expiry_of_holder(holder)
    }
  }

  holder_outlasts_its_port(table, holder)
}

proof fn holder_outlasts_its_port(table: Table, holder: Int) {
  spec expiry = table.expiry_of_holder(holder)

  require table.holders().stores(holder)

  claim table.holders().connections[holder] is some(stored)
    and lasts_until(
      table.entries.connections,
      table.entries.uses,
      table.config,
      port_of(table.config, stored),
      expiry,
    )
    and not lasts_until(
      table.entries.connections,
      table.entries.uses,
      table.config,
      port_of(table.config, stored),
      expiry + 1,
    )

  holders_follow_connections(table)
  newest = table.newest_of(holder)
  port_has_one_holder(table, newest)
  holder_ends_last(table, newest)
  prove table.holders().connections[holder] is some(stored)
    and table.ending_of(newest) == Ending { port: port_of(table.config, stored), time: expiry }
  prove every slot in 0..table.leases.size {
    if table.ending_of(slot) is some(due) and due.port == table.ending_of(newest)?.port {
      due.time <= expiry
    }
  } by {
    prove table.holder_of(slot) == holder
    holder_ends_last(table, slot)
  }
}
