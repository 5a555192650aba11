import conntable { Config, Ipv4, PortRange, Table }
import random
import sim
import ./helpers { provider, secret }

const readme: Str = embed "../README.md"

const per_connection = 127
const per_connection_if_sparse = 88
const per_subscriber = 24
const per_address_kb = 55
const base_kb = 10

test "these figures are the README's" {
  expect readme.contains(
    "at most {per_connection} bytes for each connection of the capacity, {per_subscriber} for each "
      + "subscriber, {per_address_kb} KB for each public address and {base_kb} KB besides"
  )
  expect readme.contains("a connection takes at most {per_connection_if_sparse} bytes")
}

fn key_count(config: Config) -> Int { 2 * config.public_addresses.size * config.ports.count() }

fn promised(config: Config) -> Int {
  is_sparse = key_count(config) > 3 * config.capacity
  config.capacity * (if is_sparse { per_connection_if_sparse } else { per_connection })
    + config.subscriber_count * per_subscriber
    + (config.public_addresses.size * per_address_kb + base_kb) * 1000
}

// The box makes the table's own fields count too.
fn allocated(config: Config) -> Int {
  sim.bytes_allocated(() => { expect Box.of(Table.new(config, secret)).stored_count() == 0 })
}

test "a provider's table takes no more than the README says, in either layout" {
  config = provider(each(16, 4))
  expect allocated(config) <= promised(config)
}

test "nor does a table on either side of the capacity where the layout changes" {
  capacity = key_count(provider(2)) / 3 + each(-1, 0)
  config = Config { ..provider(2), capacity, port_limit: 1000 }
  expect allocated(config) <= promised(config)
}

test "nor does a table of any other shape" (seed: u64) {
  var rng = random.new(seed)
  config = Config {
    ..provider(1),
    capacity: rng.between(1, 1 << rng.below(17)),
    subscriber_count: rng.between(1, 1 << rng.below(17)),
    public_addresses: List.filled_by(rng.between(1, 1 << rng.below(8)), n => Ipv4(u32(1 + n))),
    ports: PortRange { first: u16(65_536 - rng.between(1, 1 << rng.below(16))), last: 65_535 },
    port_limit: rng.between(1, 1 << rng.below(31)),
  }

  expect allocated(config) <= promised(config)
}
