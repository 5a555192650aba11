// All that's kept so that freed ports can rest: for how long, since when, and whose allowance each
// counts against. A table has this just if `port_rest` is set. Times are in microseconds.
import ./allowances { Allowances, place_of }
import ./config { Config }
import ./freed_times { FreedTimes, first_freed_in, freed_in, have_recorded, never_used, not_free }
import ./packets { protocol_count }
import ./port_pool { Block }
import ./ports { Port }
import ./roster { Subscriber }

pub type Rests {
  pub readonly length: Duration,

  // One for each pool. A port whose connections have expired gets its time when they're removed.
  pub readonly freed: List<FreedTimes>,
  pub readonly allowances: Allowances,
}

pub fn Rests.new(config: Config, length: Duration, port_limit: Size) -> Rests {
  claim result.length == length and result.allowances.config == config
  claim result.allowances.allowance == max(config.ports.count().ceil_div(4), port_limit)
  claim every port: Port { result.allowances.closer_of(port) is none }
  claim every port: Port {
    freed_in(result.freed, port) == if port.is_in(config) { never_used } else { not_free }
  }

  pool_count = config.public_addresses.size * protocol_count
  Rests {
    length,
    freed: List.filled_by(pool_count, _ => FreedTimes.new(config.ports)),
    allowances: Allowances.new(config, port_limit),
  }
}

// A port that was freed at this time or before isn't resting.
pub inline fn Rests.rested_by(self, now: Duration) -> Int { now.micros() - @length.micros() }

// The latest time at which a port may have been freed, if it's to be picked. This leaves out the
// ports whose expired connections are still stored.
pub inline fn Rests.cutoff(self, pool: u32, now: Duration) -> Int {
  claim result == max(@rested_by(now), first_freed_in(@freed, pool))

  @freed[pool].cutoff(@rested_by(now))
}

pub inline fn Rests.freed_at(self, pool: u32, port: u16) -> Int {
  claim result == freed_in(@freed, Port { pool, number: port })

  @freed[pool].freed_at(port)
}

pub inline fn Rests.earliest_in(self, pool: u32, block: Block) -> Int {
  @freed[pool].earliest_in(block)
}

// Starts the rest of a port that was freed at this time.
pub inline fn Rests.start(edit self, pool: u32, port: u16, time: Int) {
  claim have_recorded(@freed, old @freed, Port { pool, number: port }, time)

  @freed[pool].record(port, time)
}

// Notes that a port has been given out, so it no longer rests or counts against an allowance.
pub inline fn Rests.end(edit self, pool: u32, port: u16) {
  claim have_recorded(@freed, old @freed, Port { pool, number: port }, not_free)
  claim @allowances.has_discharged(old @allowances, Port { pool, number: port })

  @freed[pool].record(port, not_free)
  @allowances.discharge(pool, port)
}

// Counts a port that a subscriber's close has just freed against their allowance.
pub inline fn Rests.charge(edit self, subscriber: Subscriber, pool: u32, port: u16) {
  spec place = place_of(old @allowances.config, u32(subscriber))

  claim @allowances.has_charged(old @allowances, place, Port { pool, number: port })

  @allowances.charge(subscriber, pool, port)
}

// Returns the port that a subscriber gets back, if they've reached their allowance.
pub inline fn Rests.port_to_reuse(
  edit self,
  subscriber: Subscriber,
  pool: u32,
  now: Duration,
) -> u16? {
  @allowances.port_to_reuse(subscriber, pool, @freed, @rested_by(now))
}
