// The rules that the table's calls are proved to follow. They know nothing of hashes, queues or
// trees, and none of this is ever run.
part of table

// A live connection, and the time in microseconds at which it expires unless it's used first.
spec data Lease { connection: Connection, expiry: Int }

// That a connection on a port was closed or expired, at this time in microseconds.
spec data Ending { port: Port, time: Int }

// That a close by the subscriber at this address freed a port, at this time in microseconds.
spec data Close { inside: Ipv4, time: Int }

// What the rules see of a table. The order of the leases and the gaps between them mean nothing.
spec data Snapshot {
  config: Config,
  port_limit: Int,
  connection_limit: Int,
  now: Int,
  leases: List<Lease?>,
  endings: SpecSet<Ending>,
  closes: SpecMap<Port, Close>,
  stored_count: Int,
}

spec fn Table.snapshot(self) -> Snapshot {
  Snapshot {
    config: @config,
    port_limit: @port_limit,
    connection_limit: @connection_limit,
    now: @now.micros(),
    leases: @leases,
    endings: @endings,
    closes: @closes,
    stored_count: @stored_count(),
  }
}

// When a connection expires, if it's not used again.
spec fn expiry_of(config: Config, connection: Connection, last_use: Int) -> Int {
  match connection.protocol {
    :tcp => last_use + config.tcp_timeout.micros()
    :udp => last_use + config.udp_timeout.micros()
  }
}

spec fn Snapshot.has(self, lease: Lease) -> Bool {
  any slot in 0..@leases.size { @leases[slot] == lease }
}

spec fn Snapshot.is_live(self, connection: Connection) -> Bool {
  any slot in 0..@leases.size { @leases[slot]?.connection == connection }
}

type Direction = outward | inward

spec fn carries(connection: Connection, direction: Direction, packet: Packet) -> Bool {
  Connection { protocol, inside, public, remote } = connection
  match direction {
    :outward => packet == Packet { protocol, source: inside, destination: remote }
    :inward => packet == Packet { protocol, source: remote, destination: public }
  }
}

// The live connection that a packet belongs to.
spec fn Snapshot.find(self, direction: Direction, packet: Packet) -> Connection? {
  find_in(@leases, direction, packet)?.connection
}

spec fn find_in(leases: [Lease?], direction: Direction, packet: Packet) -> Lease? {
  opaque

  slot = try leases.find_where(
    held => held is some(lease) and carries(lease.connection, direction, packet)
  )
  leases[slot]
}

spec fn Snapshot.live_count(self, group: Group) -> Int { live_in(@leases, @config, group) }

spec fn live_in(leases: [Lease?], config: Config, group: Group) -> Int {
  opaque

  leases.count(held => held is some(lease) and group.has(config, lease.connection))
}

// How many different ports a group's live connections are on.
spec fn Snapshot.port_count(self, group: Group) -> Int { ports_in(@leases, @config, group) }

spec fn ports_in(leases: [Lease?], config: Config, group: Group) -> Int {
  opaque

  last = leases.last() else return 0
  earlier = leases[..leases.size - 1]
  ports_in(earlier, config, group) + Int(
    last is some(lease)
      and group.has(config, lease.connection)
      and not use_port_of(earlier, lease.connection)
  )
}

spec fn use_port_of(leases: [Lease?], connection: Connection) -> Bool {
  any slot in 0..leases.size {
    leases[slot] is some(lease) and share_a_port(lease.connection, connection)
  }
}

spec fn share_a_port(one: Connection, other: Connection) -> Bool {
  one.protocol == other.protocol and one.public == other.public
}

// Whether a packet's socket has a port for its new connections.
spec fn Snapshot.holds_a_port(self, packet: Packet) -> Bool {
  @config.one_port_per_socket and any slot in 0..@leases.size {
    @leases[slot] is some(lease)
      and lease.connection.protocol == packet.protocol
      and lease.connection.inside == packet.source
  }
}

// Why a packet that has no connection can't open one. Only live connections count.
spec fn Snapshot.refusal(self, packet: Packet) -> Refusal? {
  inside = packet.source.address
  if not @config.is_subscriber(inside) { return :not_a_subscriber }
  own = Group.subscriber(@config.number_of(inside))
  needs_port = not @holds_a_port(packet)
  if needs_port and @port_count(own) >= @port_limit { return :subscriber_at_limit }
  if @live_count(own) >= @connection_limit { return :too_many_connections }
  if needs_port
      and @port_count(:pool(@config.pool_of(inside, packet.protocol)))
        > @config.ports.last - @config.ports.first {
    return :no_free_port
  }

  if @live_count(:everyone) >= @config.capacity { :table_full } else { none }
}

// A subscriber who has reached their allowance gets their own port back, and anyone else gets one
// of the best rested.
spec fn Snapshot.may_pick(self, inside: Ipv4, port: Port) -> Bool {
  count = count_against(@closes, @config, @now, inside, port.pool)
  if 4 * count > @config.ports.last - @config.ports.first and count >= @port_limit {
    is_longest_rested_of(@closes, @config, @now, inside, port)
  } else {
    is_best_rested(@endings, @leases, @config, @now, port)
  }
}

// A port counts from the subscriber's close that frees it, until it has rested or is given out.
spec fn counts_against(
  closes: SpecMap<Port, Close>,
  config: Config,
  now: Int,
  inside: Ipv4,
  port: Port,
) -> Bool {
  config.port_rest is some(rest)
    and closes.get(port) is some(close)
    and close.inside == inside
    and now < close.time + rest.micros()
}

spec fn count_against(
  closes: SpecMap<Port, Close>,
  config: Config,
  now: Int,
  inside: Ipv4,
  pool: Int,
) -> Int {
  opaque

  range_list(0, config.ports.count())
    .count(at => counts_against(closes, config, now, inside, port_at(config, pool, at)))
}

spec fn port_at(config: Config, pool: Int, at: Int) -> Port {
  number = config.ports.first + at
  Port { pool, number: if 0 <= number <= 65_535 { u16(number) } else { 0 } }
}

spec fn is_longest_rested_of(
  closes: SpecMap<Port, Close>,
  config: Config,
  now: Int,
  inside: Ipv4,
  port: Port,
) -> Bool {
  opaque

  counts_against(closes, config, now, inside, port) and every other: Port {
    if other.pool == port.pool
        and counts_against(closes, config, now, inside, other)
        and closes.get(port) is some(first)
        and closes.get(other) is some(later) {
      first.time <= later.time
    }
  }
}

// Whether a port isn't resting, or else each free one of its pool has at least as long to go.
spec fn is_best_rested(
  endings: SpecSet<Ending>,
  leases: [Lease?],
  config: Config,
  now: Int,
  port: Port,
) -> Bool {
  opaque

  rest = config.port_rest else return true
  every ending: Ending {
    if endings.has(ending) and ending.port == port and now < ending.time + rest.micros() {
      were_all_held_until(endings, leases, config, port.pool, ending.time)
    }
  }
}

// Whether each of a pool's free ports had a connection that ended at this time or later.
spec fn were_all_held_until(
  endings: SpecSet<Ending>,
  leases: [Lease?],
  config: Config,
  pool: Int,
  time: Int,
) -> Bool {
  opaque

  every port: Port {
    if port.pool == pool and is_free(leases, config, port) { was_held_until(endings, port, time) }
  }
}

spec fn was_held_until(endings: SpecSet<Ending>, port: Port, time: Int) -> Bool {
  any ending: Ending {
    endings.has(ending) and ending.port == port and time <= ending.time
  }
}

// Whether a port is in the range, and has no live connection.
spec fn is_free(leases: [Lease?], config: Config, port: Port) -> Bool {
  port.is_in(config) and every slot in 0..leases.size {
    if leases[slot] is some(lease) { port_of(config, lease.connection) != port }
  }
}

// Whether an event may have this outcome, and leave the table like this. All that's left open is
// which port a new connection gets of those that it may, and which expired connections are removed.
spec fn Snapshot.allows(self, event: Event, outcome: Outcome, after: Snapshot) -> Bool {
  opaque

  after.config == @config
    and after.port_limit == @port_limit
    and after.connection_limit == @connection_limit
    and match event {
      :outward(packet) => @allows_outward(packet, outcome, after)
      :inward(packet) => @allows_inward(packet, outcome, after)
      :close(packet) => @allows_close(packet, outcome, after)
      :tick(time, dose) =>
        @advances(time, after) and outcome is :swept(count) and @sweeps(dose, count, after)
    }
}

spec fn Snapshot.allows_outward(self, packet: Packet, outcome: Outcome, after: Snapshot) -> Bool {
  if @find(:outward, packet) is some(found) {
    outcome == :translated(Packet { ..packet, source: found.public })
      and @renews(found, after)
      and identical(after.closes, @closes)
  } else if @refusal(packet) is some(why) {
    outcome == :refused(why) and @keeps_all(after)
  } else {
    after.find(:outward, packet) is some(opened)
      and @config.allows(opened)
      and (@holds_a_port(packet) or @may_pick(packet.source.address, port_of(@config, opened)))
      and outcome == :translated(Packet { ..packet, source: opened.public })
      and @renews(opened, after)
      and identical(after.closes, @closes.without(port_of(@config, opened)))
  }
}

spec fn Snapshot.allows_inward(self, packet: Packet, outcome: Outcome, after: Snapshot) -> Bool {
  if @find(:inward, packet) is some(found) {
    outcome == :translated(Packet { ..packet, destination: found.inside })
      and @renews(found, after)
      and identical(after.closes, @closes)
  } else {
    outcome == :refused(:no_connection) and @keeps_all(after)
  }
}

spec fn Snapshot.allows_close(self, packet: Packet, outcome: Outcome, after: Snapshot) -> Bool {
  if @find(:outward, packet) is some(found) {
    outcome == :closed(found) and @ends(found, after)
  } else {
    outcome == :refused(:no_connection) and @keeps_all(after)
  }
}

spec fn Snapshot.keeps_all(self, after: Snapshot) -> Bool {
  after.now == @now
    and after.leases == @leases
    and identical(after.endings, @endings)
    and identical(after.closes, @closes)
}

// Whether this connection has its whole timeout ahead of it, and no other has changed.
spec fn Snapshot.renews(self, connection: Connection, after: Snapshot) -> Bool {
  opaque

  after.now == @now and identical(after.endings, @endings) and every lease: Lease {
    after.has(lease)
      == if lease.connection == connection {
        lease.expiry == expiry_of(@config, connection, @now)
      } else {
        @has(lease)
      }
  }
}

spec fn Snapshot.ends(self, connection: Connection, after: Snapshot) -> Bool {
  opaque

  after.now == @now
    and identical(after.endings, @endings.with_key(Ending {
      port: port_of(@config, connection),
      time: @now,
    }))
    and identical(after.closes, with_close(@closes, after.leases, @config, @now, connection))
    and every lease: Lease {
      after.has(lease) == (@has(lease) and lease.connection != connection)
    }
}

// A close only counts if it leaves no live connection on its port.
spec fn with_close(
  closes: SpecMap<Port, Close>,
  leases: [Lease?],
  config: Config,
  now: Int,
  closed: Connection,
) -> SpecMap<Port, Close> {
  opaque

  port = port_of(config, closed)
  if config.port_rest is none or not is_free(leases, config, port) { return closes }
  closes.with_entry(port, Close { inside: closed.inside.address, time: now })
}

// Whether just those connections are gone whose time has run out.
spec fn Snapshot.advances(self, time: Duration, after: Snapshot) -> Bool {
  after.now == max(@now, time.micros())
    and are_expiries_added(after.endings, @endings, @leases, @config, after.now)
    and identical(after.closes, @closes)
    and every lease: Lease {
      after.has(lease) == (@has(lease) and after.now < lease.expiry)
    }
}

// Whether the only new endings are those of the leases that have run out, each at its expiry.
spec fn are_expiries_added(
  endings: SpecSet<Ending>,
  before: SpecSet<Ending>,
  leases: [Lease?],
  config: Config,
  now: Int,
) -> Bool {
  opaque

  every ending: Ending {
    endings.has(ending)
      == (before.has(ending)
        or (ending.time <= now and any slot in 0..leases.size {
          leases[slot] is some(lease)
            and ending == Ending { port: port_of(config, lease.connection), time: lease.expiry }
        }))
  }
}

// Whether a whole dose of expired connections was removed, or else all of them.
spec fn Snapshot.sweeps(self, dose: Size, count: Size, after: Snapshot) -> Bool {
  count == min(dose, @stored_count - after.live_count(:everyone))
    and after.stored_count == @stored_count - count
}

// No subscriber has more ports or live connections than the limits, nor the table more connections
// than its capacity.
pub proof fn limits_are_kept(table: Table, inside: Ipv4) {
  spec own = Group.subscriber(table.config.number_of(inside))

  claim if table.config.is_subscriber(inside) {
    table.snapshot().port_count(own) <= table.port_limit
      and table.snapshot().live_count(own) <= table.connection_limit
  }

  // By default, each connection counts as a port.
  claim table.config.one_port_per_socket
    or table.snapshot().port_count(own) == table.snapshot().live_count(own)
  claim table.snapshot().live_count(:everyone) <= table.stored_count() <= table.config.capacity

  limits_hold(table, table.config.number_of(inside))
  ports_are_connections(table, own)
  held_are_stored(table, own)
  live_are_stored(table, own)
}
