// The resting ports that count against each subscriber, so that no one of them can use up their
// neighbors' rests. A port stays in its ledger after its rest, until that would make a difference.
import ./config { Config }
import ./freed_times { FreedTimes, freed_in }
import ./ledger { Ledger, listed_for }
import ./packets { protocol_count }
import ./ports { Port }
import ./roster { Subscriber }

pub type Allowances {
  pub readonly allowance: Size,
  first_port: u16,
  address_count: u32,

  // One for each pool.
  pub readonly ledgers: List<Ledger>,
  pub readonly config: ProofOnly<Config>,
}
  claim @first_port == @config.ports.first and @address_count == @config.public_addresses.size
  claim @ledgers.size == 2 * Int(@address_count)
  claim every ledger in @ledgers { ledger.queues.members.size == @config.ports.count() }

pub fn Allowances.new(config: Config, port_limit: Size) -> Allowances {
  claim result.config == config
    and result.allowance == max(config.ports.count().ceil_div(4), port_limit)
  claim every port: Port { result.closer_of(port) is none }

  (address_count, port_count) = (config.public_addresses.size, config.ports.count())
  place_count = u32(config.subscriber_count.ceil_div(address_count))
  pool_count = address_count * protocol_count
  Allowances {
    allowance: max(port_count.ceil_div(4), port_limit),
    first_port: config.ports.first,
    address_count: u32(address_count),
    ledgers: List.filled_by(pool_count, _ => Ledger.new(place_count, u32(port_count))),
    config: proof_only(config),
  }
}

pub inline fn Allowances.prefetch(self, pool: u32, port: u16) {
  @ledgers[pool].prefetch(port - @first_port)
}

// Notes that a subscriber's close has just freed this port.
pub fn Allowances.charge(edit self, subscriber: Subscriber, pool: u32, port: u16) {
  claim @has_charged(old self, place_of(@config, u32(subscriber)), Port { pool, number: port })

  @ledgers[pool].add(@place_of(subscriber), port - @first_port)
}

// Notes that this port has been given out.
pub fn Allowances.discharge(edit self, pool: u32, port: u16) {
  claim @has_discharged(old self, Port { pool, number: port })

  @ledgers[pool].remove(port - @first_port)
}

// Returns the longest rested of the ports that count against a subscriber, if they've reached their
// allowance. A ledger is never over that by as much as the port limit, which bounds the work.
pub fn Allowances.port_to_reuse(
  edit self,
  subscriber: Subscriber,
  pool: u32,
  freed: [FreedTimes],
  rested_by: Int,
) -> u16? {
  spec own = place_of(old @config, u32(subscriber))

  claim @has_dropped_rested(old self, freed, rested_by)
  claim (result is not none) == (@count_of(pool, own) >= @allowance)
  claim if result is some(number) {
    @is_first_of(own, Port { pool, number }) and freed_in(freed, Port { pool, number }) > rested_by
  }

  place = @place_of(subscriber)
  while @ledgers[pool].count_of(place) >= @allowance {
    invariant @has_dropped_rested(old self, freed, rested_by)

    decreases @count_of(pool, own)

    offset = @ledgers[pool].queues.front(place) else panic("an allowance is at least one port")
    port = u16(@first_port + offset)
    if freed[pool].freed_at(port) > rested_by { return port }
    spec before = self
    @ledgers[pool].remove(offset)
    prove @has_discharged(before, Port { pool, number: port })
  }

  none
}

inline fn Allowances.place_of(self, subscriber: Subscriber) -> u32 {
  claim result == place_of(@config, u32(subscriber))

  u32(subscriber) / @address_count
}

// A subscriber's place among those who share their public address.
pub spec fn place_of(config: Config, number: Int) -> Int {
  opaque

  if config.public_addresses.size > 0 { number / config.public_addresses.size } else { 0 }
}

// The place of the subscriber that a port is listed for, and how many were listed before it.
pub spec fn Allowances.closer_of(self, port: Port) -> u32? {
  opaque

  if not 0 <= port.pool < @ledgers.size { return none }
  (members, offset) = (@ledgers[port.pool].queues.members, Int(port.number) - @first_port)
  if 0 <= offset < members.size { members[offset] } else { none }
}

pub spec fn Allowances.rank_of(self, port: Port) -> Int {
  opaque

  if not 0 <= port.pool < @ledgers.size { return 0 }
  (ranks, offset) = (@ledgers[port.pool].queues.ranks, Int(port.number) - @first_port)
  if 0 <= offset < ranks.size { ranks[offset].value } else { 0 }
}

pub spec fn Allowances.count_of(self, pool: Int, place: Int) -> Int {
  if 0 <= pool < @ledgers.size { listed_for(@ledgers[pool].queues.members, place) } else { 0 }
}

pub spec fn Allowances.lists(self, place: Int, port: Port) -> Bool {
  @closer_of(port) is some(closer) and closer == place
}

pub spec fn Allowances.is_first_of(self, place: Int, port: Port) -> Bool {
  @lists(place, port) and every other: Port {
    if other.pool == port.pool and @lists(place, other) { @rank_of(port) <= @rank_of(other) }
  }
}

// These three say how the ledgers have changed since `before`, and that nothing else has.
pub spec fn Allowances.has_charged(self, before: Allowances, place: Int, port: Port) -> Bool {
  @lists(place, port) and every other: Port {
    if other != port {
      @closer_of(other) == before.closer_of(other)
        and @rank_of(other) == before.rank_of(other)
        and (other.pool != port.pool
          or @closer_of(other) is none
          or @rank_of(other) < @rank_of(port))
    }
  }
}

pub spec fn Allowances.has_discharged(self, before: Allowances, port: Port) -> Bool {
  every other: Port {
    @rank_of(other) == before.rank_of(other)
      and @closer_of(other) == if other == port { none } else { before.closer_of(other) }
  }
}

pub spec fn Allowances.has_dropped_rested(
  self,
  before: Allowances,
  freed: [FreedTimes],
  rested_by: Int,
) -> Bool {
  every port: Port {
    @rank_of(port) == before.rank_of(port)
      and (@closer_of(port) == before.closer_of(port)
        or (@closer_of(port) is none and freed_in(freed, port) <= rested_by))
  }
}
