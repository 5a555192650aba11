// The lemmas that only proved.stet needs, to get from the rules to its promises. None of it is run.
part of table

// A lookup finds a packet's connection just when that has a lease.
pub proof fn lookups_follow_leases(table: Table, packet: Packet) {
  claim is_found_by_lease(table.snapshot(), :outward, packet)
  claim is_found_by_lease(table.snapshot(), :inward, packet)

  // Each direction has its own unique key.
  finds_the_one(table, :outward, packet)
  finds_the_one(table, :inward, packet)
}

spec fn is_found_by_lease(table: Snapshot, direction: Direction, packet: Packet) -> Bool {
  found = find_in(table.leases, direction, packet)
  (if found is some(lease) {
    table.has(lease) and carries(lease.connection, direction, packet) and table.now < lease.expiry
  } else {
    true
  })
    and every lease: Lease {
      if table.has(lease) and carries(lease.connection, direction, packet) {
        found?.connection == lease.connection
      }
    }
}

pub proof fn found_is_on_a_public_address(table: Table, packet: Packet) {
  claim if table.snapshot().find(:outward, packet) is some(found) {
    table.config.can_get_replies_at(found.public.address)
  }
}

// With the setting on, two live connections share a port just when they share a socket.
pub proof fn ports_follow_sockets(table: Table, one: Connection, other: Connection) {
  claim if table.config.one_port_per_socket
      and table.snapshot().is_live(one)
      and table.snapshot().is_live(other)
      and one.protocol == other.protocol {
    (one.inside == other.inside) == (one.public == other.public)
  }

  socket_is_stored(table, one)
  socket_is_stored(table, other)
}

proof fn socket_is_stored(table: Table, connection: Connection) {
  claim if table.config.one_port_per_socket and table.snapshot().is_live(connection) {
    table.holders().connections.has(Connection { ..connection, remote: nowhere })
  }
}

// Nothing calls this. Its `about` has the prover use it wherever a connection is renewed.
proof fn renewal_gives_a_lease(before: Snapshot, connection: Connection, after: Snapshot) {
  require before.renews(connection, after)

  about before.renews(connection, after)

  claim after.has(Lease { connection, expiry: expiry_of(before.config, connection, before.now) })
}

// The rules let no event end another connection while the clock stands.
pub proof fn events_spare_others(
  before: Table,
  packet: Packet,
  event: Event,
  outcome: Outcome,
  after: Table,
) {
  spec found = before.snapshot().find(:outward, packet)

  require before.snapshot().allows(event, outcome, after.snapshot())
  require found is not none,
    event != :close(packet),
    not (event is :tick(time, _) and time > before.now)

  claim after.snapshot().find(:outward, packet) == found

  lookups_follow_leases(before, packet)
  lookups_follow_leases(after, packet)
  if event is :close(other) { lookups_follow_leases(before, other) }
  unfold before.snapshot().allows(event, outcome, after.snapshot())
  if find_in(before.leases, :outward, packet) is some(lease) {
    renewed = Lease {
      ..lease,
      expiry: expiry_of(before.config, lease.connection, before.now.micros()),
    }

    prove after.snapshot().has(lease) or after.snapshot().has(renewed)
  }
}

// Whether a connection's close freed its port at this time, and nothing has had that port since.
spec fn Table.has_been_free_since(self, connection: Connection, time: Duration) -> Bool {
  port = port_of(@config, connection)
  @config.allows(connection)
    and is_free(@leases, @config, port)
    and @endings.has(Ending { port, time: time.micros() })
    and not was_held_until(@endings, port, time.micros() + 1)
    and @closes.get(port) == Close { inside: connection.inside.address, time: time.micros() }
}

pub proof fn close_frees_its_port(before: Table, packet: Packet, after: Table) {
  spec found = before.snapshot().find(:outward, packet)

  require after.config == before.config,
    before.config.port_rest is not none,
    not before.config.one_port_per_socket
  require found is some(closed) and before.snapshot().ends(closed, after.snapshot())

  claim found is some(closed) and after.has_been_free_since(closed, after.now)
  claim found is some(closed) and before.snapshot().is_live(closed)

  lookups_follow_leases(before, packet)
  if found is some(closed) {
    prove every slot in 0..after.leases.size {
      if after.leases[slot] is some(lease) {
        port_of(after.config, lease.connection) != port_of(after.config, closed)
      }
    } by {
      if after.leases[slot] is some(held) {
        prove after.snapshot().has(held)
        prove before.snapshot().has(held) and held.connection != closed
      }
    }
  }
}

// A port keeps its time while the clock moves, or another connection is closed.
pub proof fn port_stays_free(before: Table, after: Table, connection: Connection, time: Duration) {
  require after.config == before.config, before.has_been_free_since(connection, time)
  require before.snapshot().advances(after.now, after.snapshot()) or any closed: Connection {
    before.snapshot().is_live(closed) and before.snapshot().ends(closed, after.snapshot())
  }

  claim after.has_been_free_since(connection, time)

  prove every slot in 0..after.leases.size {
    if after.leases[slot] is some(lease) { before.snapshot().has(lease) }
  } by {
    if after.leases[slot] is some(held) { prove after.snapshot().has(held) }
  }
}

pub proof fn later_port_waits(
  before: Table,
  packet: Packet,
  sent: Packet,
  after: Table,
  first: Connection,
  first_freed: Duration,
  second: Connection,
  second_freed: Duration,
) {
  require after.config == before.config, not before.config.one_port_per_socket
  require before.snapshot().allows_outward(packet, :translated(sent), after.snapshot())
  require before.has_been_free_since(first, first_freed),
    before.has_been_free_since(second, second_freed)
  require first.protocol == second.protocol, first.public.address == second.public.address
  require packet.source.address != second.inside.address
  require first_freed < second_freed,
    before.config.port_rest is some(rest)
      and before.now.micros() - second_freed.micros() < rest.micros()

  claim sent.protocol != second.protocol or sent.source != second.public

  lookups_follow_leases(before, packet)
  lookups_follow_leases(after, packet)
  prove port_of(before.config, first).pool == port_of(before.config, second).pool
  prove not were_all_held_until(
    before.endings,
    before.leases,
    before.config,
    port_of(before.config, second).pool,
    second_freed.micros(),
  )
  prove not before.snapshot().may_pick(packet.source.address, port_of(before.config, second))
}
