// Why a port that was freed by the cutoff is one that the rules let a new connection pick. None of
// it is run.
part of table

// When the last connection on a holder's port ended, or will unless it's used or closed first.
spec fn Table.last_ending_on(self, holder: Int) -> Int {
  ending_at(@holders().connections, @holders().uses, @config, holder)?.time else never_used
}

spec fn Table.is_holder_on(self, holder: Int, port: Port) -> Bool {
  @holders().stores(holder)
    and @holders().connections[holder] is some(stored)
    and port_of(@config, stored) == port
}

// It says nothing if ports don't rest.
spec fn Table.has_no_ending_after(self, time: Int, port: Port) -> Bool {
  opaque

  @config.port_rest is none or every ending: Ending {
    if @endings.has(ending) and ending.port == port { ending.time <= time }
  }
}

// Whether a port that was freed at this time has rested, or else no free one was freed before it.
spec fn Table.is_fair_cutoff(self, pool: Int, cutoff: Int) -> Bool {
  rest = @config.port_rest else return true
  cutoff + rest.micros() <= @now.micros()
    or were_all_held_until(@endings, @leases, @config, pool, cutoff)
}

proof fn freed_by_cutoff_is_best(table: Table, port: Port, cutoff: Int) {
  require table.is_fair_cutoff(port.pool, cutoff), table.has_no_ending_after(cutoff, port)

  claim is_best_rested(table.endings, table.leases, table.config, table.now.micros(), port)
}

proof fn first_to_expire(table: Table, pool: Int, oldest: Slot) {
  require table.holders().is_oldest_in(pool, oldest)

  claim every holder in 0..table.holders().slots.size {
    if table.holders().stores_in(:pool(pool), holder) {
      table.last_ending_on(oldest) <= table.last_ending_on(holder)
    }
  }

  holders_follow_connections(table)
}

// A free port has either been taken back, or has a holder that has expired.
proof fn free_ports_were_held(table: Table, pool: Int, time: Int) {
  require time <= first_freed_in(table.freed_times(), pool)
  require every holder in 0..table.holders().slots.size {
    if table.holders().stores_in(:pool(pool), holder) {
      table.is_held(holder) or time <= table.last_ending_on(holder)
    }
  }

  claim if table.config.port_rest is not none and time > never_used {
    were_all_held_until(table.endings, table.leases, table.config, pool, time)
  }

  prove every port: Port {
    if table.config.port_rest is not none
        and time > never_used
        and port.pool == pool
        and is_free(table.leases, table.config, port) {
      was_held_until(table.endings, port, time)
    }
  } by {
    first_freed_is_first(table.freed_times(), port)
    if freed_in(table.freed_times(), port) == not_free { expired_holder_has_ended(table, port) }
  }
}

proof fn expired_holder_has_ended(table: Table, port: Port) {
  require table.config.port_rest is not none,
    is_free(table.leases, table.config, port),
    freed_in(table.freed_times(), port) == not_free

  claim any holder in 0..table.holders().slots.size {
    table.holders().stores_in(:pool(port.pool), holder)
      and not table.is_held(holder)
      and table.endings.has(Ending { port, time: table.last_ending_on(holder) })
  }

  prove lasts_until(table.entries.connections, table.entries.uses, table.config, port, never_used)

  if range_list(0, table.leases.size).first_where(slot => table.ending_of(slot)?.port == port)
      is some(slot) {
    holder_ends_last(table, slot)
    holder = table.holder_of(slot)
    held_until_stamp_expires(table, holder)
    prove table.leases[table.newest_of(holder)] is none
    prove table.endings.has(Ending { port, time: table.last_ending_on(holder) })
  }
}

// A holder is on its connections' port, and expires with the last of them.
proof fn holder_ends_last(table: Table, slot: Int) {
  spec holder = table.holder_of(slot)

  require table.entries.stores(slot)

  claim table.ending_of(slot) is some(due)
    and table.holders().stores_in(:pool(due.port.pool), holder)
    and due.time <= table.last_ending_on(holder)
    and table.ending_of(table.newest_of(holder))
      == Ending { port: due.port, time: table.last_ending_on(holder) }

  holders_follow_connections(table)
}

proof fn none_ends_after_holder(table: Table, holder: Int) {
  require table.holders().stores(holder), table.config.port_rest is not none

  claim table.holders().connections[holder] is some(stored) and every ending: Ending {
    if table.endings.has(ending) and ending.port == port_of(table.config, stored) {
      ending.time <= table.last_ending_on(holder)
    }
  }

  holder_outlasts_its_port(table, holder)
}

proof fn holder_outlasts_its_port(table: Table, holder: Int) {
  spec expiry = table.last_ending_on(holder)

  require table.holders().stores(holder)

  claim table.holders().connections[holder] is some(stored)
    and lasts_until(
      table.entries.connections,
      table.entries.uses,
      table.config,
      port_of(table.config, stored),
      expiry,
    )
    and not lasts_until(
      table.entries.connections,
      table.entries.uses,
      table.config,
      port_of(table.config, stored),
      expiry + 1,
    )

  holders_follow_connections(table)
  newest = table.newest_of(holder)
  port_has_one_holder(table, newest)
  holder_ends_last(table, newest)
  prove table.holders().connections[holder] is some(stored)
    and table.ending_of(newest) == Ending { port: port_of(table.config, stored), time: expiry }
  prove every slot in 0..table.leases.size {
    if table.ending_of(slot) is some(due) and due.port == table.ending_of(newest)?.port {
      due.time <= expiry
    }
  } by {
    prove table.holder_of(slot) == holder
    holder_ends_last(table, slot)
  }
}
