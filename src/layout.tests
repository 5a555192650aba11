import ./port_pool { PortRange }

test "a perfect hash gives each key its own slot" (
  addresses: [Ipv4; 20],
  first: u8,
  extra_ports: u8,
) {
  public_addresses = Set.of(addresses).keys()
  ports = PortRange { first: u16(first) + 1, last: u16(first) + 1 + extra_ports }
  config = Config {
    capacity: 5000,
    first_subscriber: Ipv4(1),
    subscriber_count: 9,
    public_addresses,
    ports,
  }

  layout = Layout.new(config, 5000, :public_end, BucketHasher.new([7; 16]))
  expect layout.is_perfect()

  var loads = List.filled(layout.bucket_count * slots_per_bucket, 0)
  for pool in 0..2 * public_addresses.size {
    for port in ports.first..=ports.last {
      home =
        layout.home(Protocol.all[pool % 2], public_addresses[pool / 2].at(port), Ipv4(3).at(53))
      loads[home] += 1
    }
  }

  expect loads.all(load => load <= 1)
}

test "a shared hash depends on the secret and on every part of its key" {
  config = Config {
    capacity: 1_000_000,
    first_subscriber: Ipv4(1),
    subscriber_count: 9,
    public_addresses: List.filled_by(99, n => Ipv4(u32(n))),
  }

  var seen = Set<Int>()
  for (secret_byte, protocol, public) in [
    (7, Protocol.tcp, Ipv4(1).at(2)),
    (8, Protocol.tcp, Ipv4(1).at(2)),
    (7, Protocol.udp, Ipv4(1).at(2)),
    (7, Protocol.tcp, Ipv4(9).at(2)),
    (7, Protocol.tcp, Ipv4(1).at(9)),
  ] {
    layout = Layout.new(config, 1_000_000, :public_end, BucketHasher.new([u8(secret_byte); 16]))
    expect not layout.is_perfect() and seen.add(layout.home(protocol, public, nowhere))
  }
}

test "the remote ends of one port don't crowd a bucket, if they're part of the key" (
  secret: [u8; 16],
) {
  config = Config {
    capacity: 1024,
    first_subscriber: Ipv4(1),
    subscriber_count: 1,
    public_addresses: [Ipv4(2)],
    ports: PortRange { first: 7, last: 7 },
  }

  layout = Layout.new(config, 1024, :both_ends, BucketHasher.new(secret))
  (address_step, port_step) = each((0, 1), (1, 0), (1, 1), (65_536, 0))
  var loads = List.filled(layout.bucket_count, 0)
  for n in 0..4096 {
    remote = Ipv4(u32(n * address_step)).at(u16(n * port_step))
    loads[layout.home(:udp, Ipv4(2).at(7), remote) / slots_per_bucket] += 1
  }

  expect not layout.is_perfect() and loads.all(load => load < 30)
}
