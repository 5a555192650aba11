// The resting ports that count against each household, so that no one of them can use up its
// neighbors' rests. A port stays in its ledger after its rest, until that would make a difference.
import ./config { Config }
import ./ledger { Ledger }
import ./packets { protocol_count }
import ./rests { Rests }
import ./roster { Subscriber }

pub type Allowances {
  allowance: Size,
  first_port: u16,
  address_count: u32,

  // One for each pool, or none if ports don't rest.
  ledgers: List<Ledger>,
}

pub fn Allowances.new(config: Config, port_limit: Size) -> Allowances {
  (address_count, port_count) = (config.public_addresses.size, config.ports.count())
  household_count = config.subscriber_count.ceil_div(address_count)
  pool_count = if config.port_rest is none { 0 } else { address_count * protocol_count }
  Allowances {
    allowance: max(port_count.ceil_div(4), port_limit),
    first_port: config.ports.first,
    address_count: u32(address_count),
    ledgers: List.filled_by(pool_count, _ => Ledger.new(household_count, u32(port_count))),
  }
}

pub inline fn Allowances.prefetch(self, pool: u32, port: u16) {
  @ledgers[pool].prefetch(port - @first_port)
}

// Notes that a subscriber's close has just freed this port.
pub fn Allowances.charge(edit self, subscriber: Subscriber, pool: u32, port: u16) {
  @ledgers[pool].add(u32(subscriber) / @address_count, port - @first_port)
}

// Notes that this port has been given out.
pub fn Allowances.discharge(edit self, pool: u32, port: u16) {
  @ledgers[pool].remove(port - @first_port)
}

// Returns the longest rested of the ports that count against a subscriber, if they've reached their
// allowance. A ledger is never over that by as much as the port limit, which bounds the work.
pub fn Allowances.port_to_reuse(
  edit self,
  subscriber: Subscriber,
  pool: u32,
  rests: [Rests],
  rested_by: Int,
) -> u16? {
  household = u32(subscriber) / @address_count
  while @ledgers[pool].count_of(household) >= @allowance {
    decreases @ledgers[pool].count_of(household)

    first = @ledgers[pool].queues.front(household) else panic("an allowance is at least one port")
    port = u16(@first_port + first)
    if rests[pool].freed_at(port) > rested_by { return port }
    @ledgers[pool].remove(first)
  }

  none
}
