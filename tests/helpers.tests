import conntable { Config, Endpoint, Ipv4, Packet, PortRange, Protocol, Table, Timeout }

pub const secret = [u8(7); 16]

// The provider's first two households, and three servers.
pub const a = household(1)
pub const b = household(2)
pub const x = Ipv4.from_octets(192, 0, 2, 1).at(53)
pub const y = Ipv4.from_octets(192, 0, 2, 2).at(53)
pub const z = Ipv4.from_octets(192, 0, 2, 3).at(53)

// Households 0 and 2 share the first address, and 1 and 3 the second.
pub fn village() -> Config {
  Config {
    capacity: 16,
    first_subscriber: household(0),
    subscriber_count: 4,
    public_addresses: [Ipv4.from_octets(203, 0, 113, 1), Ipv4.from_octets(203, 0, 113, 2)],
    ports: PortRange { first: 2000, last: 2003 },
    tcp_timeout: 10s,
    udp_timeout: 4s,
  }
}

// Its households are 100.64.0.1 to 100.64.2.88.
pub fn provider(address_count: Size) -> Config {
  Config {
    capacity: 300_000,
    first_subscriber: household(1),
    subscriber_count: 600,
    public_addresses: List.filled_by(address_count, n => Ipv4.from_octets(203, 0, 113, u8(1 + n))),
  }
}

// Just A and B, on one public address.
pub fn two_households() -> Config { Config { ..provider(1), capacity: 100, subscriber_count: 2 } }

// Runs the test with `one_port_per_socket` off and on. If rests are listed, it does so for each.
pub fn either_way(config: Config, rests: [Timeout?] = []) -> Config {
  Config {
    ..config,
    one_port_per_socket: each(false, true),
    port_rest: if rests.is_empty() { config.port_rest } else { rests[each(0..rests.size)] },
  }
}

pub fn table_for(config: Config) -> Table { Table.new(config, secret) }

pub fn household(number: Int) -> Ipv4 { Ipv4(u32(0x6440_0000 + number)) }

// The households that share the first of four public addresses. A is number 0.
pub fn neighbor(number: Int) -> Ipv4 { household(1 + 4 * number) }

// A packet from one of a household's ports to a server.
pub fn packet_from(number: Int, port: u16, protocol: Protocol = :udp) -> Packet {
  server = Ipv4.from_octets(192, 0, 2, 9).at(443)
  Packet { protocol, source: household(number).at(port), destination: server }
}

pub fn udp(source: Endpoint, destination: Endpoint) -> Packet {
  Packet { protocol: :udp, source, destination }
}

// Returns the public end that a UDP packet went out from.
pub fn send(edit table: Table, from: Endpoint, to: Endpoint = x) -> ignorable Endpoint {
  table.translate_outward(udp(from, to)).source
}

// Moves the clock and sweeps a dose, and then sends.
pub fn send_at(
  edit table: Table,
  time: Duration,
  from: Endpoint,
  to: Endpoint = x,
  dose: Size = 0,
) -> ignorable Endpoint {
  table.advance_to(time)
  table.sweep(dose)
  send(edit table, from, to)
}

pub fn close_at(edit table: Table, time: Duration, from: Endpoint, to: Endpoint = x) {
  table.advance_to(time)
  expect table.close(udp(from, to)) is not none
}

pub fn send_and_close_at(
  edit table: Table,
  time: Duration,
  from: Endpoint,
  dose: Size = 0,
) -> ignorable Endpoint {
  public = send_at(edit table, time, from, dose: dose)
  close_at(edit table, time, from)
  public
}
