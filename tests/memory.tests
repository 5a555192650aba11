import conntable { Config, Ipv4, PortRange, Table }
import random
import sim
import ./helpers { either_way, provider, secret }

const readme: Str = embed "../README.md"

const per_connection = 127
const per_connection_if_sparse = 88
const per_subscriber = 32
const per_address_kb = 55
const base_kb = 10

// With one port for each socket.
const sockets_per_connection = 120
const sockets_per_port = 151
const sockets_per_subscriber = 64
const sockets_base_kb = 15

// What `port_rest` adds.
const rest_per_100_keys = 2013
const rest_per_subscriber = 24
const rest_per_address_kb = 3

test "these figures are the README's" {
  rows: List<Text> = [
    "| For | By default | With `one_port_per_socket` | `port_rest` adds |",
    "|-|-:|-:|-:|",
    "| Each connection of the capacity | {per_connection} | {sockets_per_connection} | 0 |",
    "| Each port that can be held at once | 0 | {sockets_per_port} | 0 |",
    "| Each port | 0 | 0 | {F64(rest_per_100_keys) / 100.0} |",
    "| Each subscriber | {per_subscriber} | {sockets_per_subscriber} | {rest_per_subscriber} |",
    "| Each public address | {per_address_kb} KB | {per_address_kb} KB | {rest_per_address_kb} KB |",
    "| The table itself | {base_kb} KB | {sockets_base_kb} KB | 0 |",
  ]

  expect readme.contains(rows.join("\n"))
  expect readme.contains("a connection takes at most {per_connection_if_sparse} bytes")
}

fn key_count(config: Config) -> Int { 2 * config.public_addresses.size * config.ports.count() }

fn promised_with_sockets(config: Config) -> Int {
  port_limit = config.port_limit else config.fair_share()
  most_held = min(min(config.capacity, config.subscriber_count * port_limit), key_count(config))
  config.capacity * sockets_per_connection
    + most_held * sockets_per_port
    + config.subscriber_count * sockets_per_subscriber
    + (config.public_addresses.size * per_address_kb + sockets_base_kb) * 1000
}

fn promised(config: Config) -> Int {
  for_rests = key_count(config) * rest_per_100_keys / 100
    + config.subscriber_count * rest_per_subscriber
    + config.public_addresses.size * rest_per_address_kb * 1000
  promised_without_rests(config) + if config.port_rest is none { 0 } else { for_rests }
}

fn promised_without_rests(config: Config) -> Int {
  if config.one_port_per_socket { return promised_with_sockets(config) }
  is_sparse = key_count(config) > 3 * config.capacity
  config.capacity * (if is_sparse { per_connection_if_sparse } else { per_connection })
    + config.subscriber_count * per_subscriber
    + (config.public_addresses.size * per_address_kb + base_kb) * 1000
}

// The box makes the table's own fields count too.
fn allocated(config: Config) -> Int {
  sim.bytes_allocated(() => { expect Box.of(Table.new(config, secret)).stored_count() == 0 })
}

test "a provider's table takes no more than the README says, in either layout" {
  config = either_way(provider(each(16, 4)), rests: [none, 2m])
  expect allocated(config) <= promised(config)
}

test "nor does a table on either side of the capacity where the layout changes" {
  capacity = key_count(provider(2)) / 3 + each(-1, 0)
  config = Config { ..either_way(provider(2)), capacity, port_limit: 1000 }
  expect allocated(config) <= promised(config)
}

test "nor does a table of any other shape" (seed: u64) {
  var rng = random.new(seed)
  config = Config {
    ..either_way(provider(1), rests: [none, 2m]),
    capacity: rng.between(1, 1 << rng.below(17)),
    subscriber_count: rng.between(1, 1 << rng.below(17)),
    public_addresses: List.filled_by(rng.between(1, 1 << rng.below(8)), n => Ipv4(u32(1 + n))),
    ports: PortRange { first: u16(65_536 - rng.between(1, 1 << rng.below(16))), last: 65_535 },
    port_limit: rng.between(1, 1 << rng.below(31)),
    connection_limit: each(none, rng.between(1, 1 << rng.below(31))),
  }

  expect allocated(config) <= promised(config)
}
