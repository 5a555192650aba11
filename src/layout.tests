import ./port_pool { PortRange }

test "a perfect hash keeps a pool in its region, and never overfills a bucket" (
  addresses: [Ipv4; 9],
  first: u8,
  extra_ports: u8,
) {
  public_addresses = Set.of(addresses).keys()
  ports = PortRange { first: u16(first) + 1, last: u16(first) + 1 + extra_ports }
  config = Config {
    capacity: 5000,
    first_subscriber: Ipv4(1),
    subscriber_count: 9,
    public_addresses,
    ports,
  }

  layout = Layout.new(config, 5000, BucketHasher.new([7; 16]))
  expect layout.is_perfect

  var loads = List.filled(layout.bucket_count, 0)
  for pool in 0..2 * public_addresses.size {
    (first_slot, slot_count) = layout.slots_of(layout.region_of(u32(pool)))
    for port in ports.first..=ports.last {
      home = layout.home(Protocol.all[pool % 2], public_addresses[pool / 2].at(port))
      expect first_slot <= home * slots_per_bucket < first_slot + slot_count
      loads[home] += 1
    }
  }

  expect loads.all(load => load <= slots_per_bucket)
}
