// The rules that the table's calls are proved to follow. They know nothing of hashes, queues or
// trees, and none of this is ever run.
part of conntable

// A live connection, and the time in microseconds at which it expires unless it's used first.
spec data Lease { connection: Connection, expiry: Int }

// What the rules see of a table. The order of the leases and the gaps between them mean nothing.
spec data Snapshot {
  config: Config,
  port_limit: Int,
  now: Int,
  leases: List<Lease?>,
  stored_count: Int,
}

spec fn Table.snapshot(self) -> Snapshot {
  Snapshot {
    config: @config,
    port_limit: @port_limit,
    now: @now.micros(),
    leases: @leases,
    stored_count: @stored_count(),
  }
}

spec fn expiry_of(config: Config, connection: Connection, last_use: Int) -> Int {
  match connection.protocol {
    :tcp => last_use + config.tcp_timeout.micros()
    :udp => last_use + config.udp_timeout.micros()
  }
}

// The connections that count against one limit. Subscribers and pools go by their numbers.
type Group = subscriber(Int) | pool(Int) | everyone

spec fn Group.has(self, config: Config, connection: Connection) -> Bool {
  match self {
    :subscriber(number) => config.number_of(connection.inside.address) == number
    :pool(pool) => config.pool_of(connection.inside.address, connection.protocol) == pool
    :everyone => true
  }
}

spec fn Snapshot.live_count(self, group: Group) -> Int { live_in(@leases, @config, group) }

spec fn live_in(leases: [Lease?], config: Config, group: Group) -> Int {
  opaque

  leases.count(held => held is some(lease) and group.has(config, lease.connection))
}

// Why a packet that has no connection can't open one. Only live connections count.
spec fn Snapshot.refusal(self, inside: Ipv4, protocol: Protocol) -> Refusal? {
  if not @config.is_subscriber(inside) { return :not_a_subscriber }
  if @live_count(:subscriber(@config.number_of(inside))) >= @port_limit {
    return :subscriber_at_limit
  }

  if @live_count(:pool(@config.pool_of(inside, protocol)))
      > @config.ports.last - @config.ports.first {
    return :no_free_port
  }

  if @live_count(:everyone) >= @config.capacity { :table_full } else { none }
}
