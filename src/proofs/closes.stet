// How the ledgers stay in step with the closes that have freed ports, so that a subscriber gets its
// own port back just when the rules say. None of it is run.
part of table

// Whether each port that a close freed has that close's time, and is listed for its subscriber
// unless it has rested. No other port is listed, and each ledger is in order of time.
spec fn are_charged(
  allowances: Allowances,
  closes: SpecMap<Port, Close>,
  freed: [FreedTimes],
  config: Config,
  now: Int,
) -> Bool {
  opaque

  rest = config.port_rest else return true
  (every port: Port {
    if closes.get(port) is some(close) {
      shares_pool(config, close.inside, port.pool)
        and freed_in(freed, port) == close.time
        and close.time <= now
        and (allowances.lists(place_of(config, config.number_of(close.inside)), port)
          or (allowances.closer_of(port) is none and close.time + rest.micros() <= now))
    } else {
      allowances.closer_of(port) is none
    }
  })
    and every port: Port {
      every later: Port {
        if later.pool == port.pool
            and allowances.closer_of(port) is not none
            and allowances.closer_of(later) is not none
            and allowances.rank_of(port) <= allowances.rank_of(later) {
          freed_in(freed, port) <= freed_in(freed, later)
        }
      }
    }
}

spec fn shares_pool(config: Config, inside: Ipv4, pool: Int) -> Bool {
  config.is_subscriber(inside) and 0 <= pool - 2 * config.address_index_of(inside) < 2
}

// What a close leaves its port as.
spec fn Table.is_just_freed_or_held(self, port: Port) -> Bool {
  @config.port_rest is none
    or freed_in(@freed_times(), port)
      == if is_free(@leases, @config, port) { @now.micros() } else { not_free }
}

// These six carry `are_charged` through each kind of change.
proof fn rests_run_on(table: Table, now: Int) {
  require table.now.micros() <= now

  claim if table.rests is some(rests) {
    are_charged(rests.allowances, table.closes, rests.freed, table.config, now)
  }
}

proof fn removal_spares_closes(table: Table, freed: [FreedTimes], slot: Int, ended: Int) {
  require table.entries.stores(slot)
  require table.ending_of(slot) is some(due)
    and (identical(freed, table.freed_times())
      or have_recorded(freed, table.freed_times(), due.port, ended))

  claim if table.rests is some(rests) {
    are_charged(rests.allowances, table.closes, freed, table.config, table.now.micros())
  }

  if table.rests is not none and table.ending_of(slot) is some(due) {
    prove freed_in(table.freed_times(), due.port) == not_free
    prove table.closes.get(due.port) is none
  }
}

proof fn port_is_charged(table: Table, allowances: Allowances, port: Port, close: Close) {
  spec config = table.config

  require shares_pool(config, close.inside, port.pool),
    close.time == table.now.micros(),
    freed_in(table.freed_times(), port) == close.time
  require table.rests is some(rests)
    and allowances.has_charged(
      rests.allowances,
      place_of(config, config.number_of(close.inside)),
      port,
    )

  claim are_charged(
    allowances,
    table.closes.with_entry(port, close),
    table.freed_times(),
    config,
    close.time,
  )
}

proof fn port_is_given_out(table: Table, after: Rests, port: Port) {
  require table.rests is some(rests)
    and after.allowances.has_discharged(rests.allowances, port)
    and have_recorded(after.freed, rests.freed, port, not_free)

  claim are_charged(
    after.allowances,
    table.closes.without(port),
    after.freed,
    table.config,
    table.now.micros(),
  )
}

proof fn taken_port_has_no_close(table: Table, port: Port) {
  require freed_in(table.freed_times(), port) == not_free

  claim if table.rests is some(rests) {
    are_charged(
      rests.allowances,
      table.closes.without(port),
      rests.freed,
      table.config,
      table.now.micros(),
    )
  }
}

proof fn rested_ports_may_go(table: Table, allowances: Allowances) {
  require table.rests is some(rests)
    and allowances.has_dropped_rested(rests.allowances, rests.freed, rests.rested_by(table.now))

  claim are_charged(allowances, table.closes, table.freed_times(), table.config, table.now.micros())
}

// The connections that a close leaves on its port are live, since the expired ones went before it.
proof fn close_frees_unless_shared(before: Table, after: Table, slot: Int) {
  require before.entries.stores(slot), before.leases[slot] is not none, before.is_next_to_go(slot)
  require after.config == before.config,
    after.now == before.now,
    after.entries.connections == before.entries.connections.with_item_at(slot, none),
    after.leases == before.leases.with_item_at(slot, none),
    identical(after.endings, before.endings_without(slot))

  claim before.entries.connections[slot] is some(closed)
    and after.is_just_freed_or_held(port_of(after.config, closed))

  if after.config.port_rest is not none and before.entries.connections[slot] is some(closed) {
    port = port_of(after.config, closed)
    port_has_one_holder(before, slot)
    older_expires_first(before, slot)
    prove after.endings.has(Ending { port, time: after.now.micros() })
    if range_list(0, after.leases.size).first_where(other => after.ending_of(other)?.port == port)
        is some(other) {
      prove before.leases[other] is not none
      prove not is_free(after.leases, after.config, port)
      prove freed_in(after.freed_times(), port) == not_free
    } else {
      prove every other in 0..after.leases.size { after.ending_of(other)?.port != port }
      prove is_free(after.leases, after.config, port)
      prove not lasts_until(
        after.entries.connections,
        after.entries.uses,
        after.config,
        port,
        after.now.micros(),
      )
    }
  }
}

// A ledger has every port that counts against a subscriber. If its first is resting, it has no
// others.
proof fn ledger_gives_the_count(
  table: Table,
  allowances: Allowances,
  inside: Ipv4,
  pool: u32,
  own: u16?,
) {
  spec config = table.config
  spec now = table.now.micros()
  spec place = place_of(config, config.number_of(inside))
  spec count = count_against(table.closes, config, now, inside, pool)

  require shares_pool(config, inside, pool),
    table.rests is some(rests) and identical(allowances, rests.allowances)
  require config.port_rest is some(rest)
    and if own is some(number) {
      allowances.is_first_of(place, Port { pool, number })
        and freed_in(table.freed_times(), Port { pool, number }) > now - rest.micros()
    } else {
      true
    }

  claim count <= allowances.count_of(pool, place)
  claim if own is some(number) {
    count == allowances.count_of(pool, place)
      and is_longest_rested_of(table.closes, config, now, inside, Port { pool, number })
  }

  prove every port: Port {
    if port.pool == pool and own is not none and allowances.lists(place, port) {
      counts_against(table.closes, config, now, inside, port)
    }
  }

  members = allowances.ledgers[pool].queues.members
  prove every at in 0..members.size {
    members[at] == allowances.closer_of(port_at(config, pool, at))
  }

  fewer_pass(
    range_list(0, config.ports.count()),
    members,
    at => counts_against(table.closes, config, now, inside, port_at(config, pool, at)),
    member => member is some(closer) and closer == place,
  )
}
