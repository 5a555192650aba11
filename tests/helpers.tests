import conntable { Config, Ipv4, Packet, PortRange, Protocol, Table }

pub const secret = [u8(7); 16]

// Households 0 and 2 share the first address, and 1 and 3 the second.
pub fn village() -> Config {
  Config {
    capacity: 16,
    first_subscriber: household(0),
    subscriber_count: 4,
    public_addresses: [Ipv4.from_octets(203, 0, 113, 1), Ipv4.from_octets(203, 0, 113, 2)],
    ports: PortRange { first: 2000, last: 2003 },
    tcp_timeout: 10s,
    udp_timeout: 4s,
  }
}

// Its households are 100.64.0.1 to 100.64.2.88.
pub fn provider(address_count: Size) -> Config {
  Config {
    capacity: 300_000,
    first_subscriber: household(1),
    subscriber_count: 600,
    public_addresses: List.filled_by(address_count, n => Ipv4.from_octets(203, 0, 113, u8(1 + n))),
  }
}

pub fn table_for(config: Config) -> Table { Table.new(config, secret) }

pub fn household(number: Int) -> Ipv4 { Ipv4(u32(0x6440_0000 + number)) }

// A packet from one of a household's ports to a server.
pub fn packet_from(number: Int, port: u16, protocol: Protocol = :udp) -> Packet {
  server = Ipv4.from_octets(192, 0, 2, 9).at(443)
  Packet { protocol, source: household(number).at(port), destination: server }
}
