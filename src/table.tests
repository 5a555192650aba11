// No outcome shows which bucket was used, so this has to look inside.
test "the table's secret keys both hash arrays" {
  config = Config {
    capacity: 30_000,
    first_subscriber: Ipv4(1),
    subscriber_count: 1,
    public_addresses: [Ipv4(2)],
  }

  packet = Packet { protocol: :udp, source: Ipv4(1).at(5000), destination: Ipv4(2).at(2000) }
  var secret = [u8(7); 16]
  one = Table.new(config, secret)
  secret[each(0..16)] += 1
  other = Table.new(config, secret)
  expect one.entries.outward_hash(packet) != other.entries.outward_hash(packet)
  expect one.entries.guess_inward(packet) != other.entries.guess_inward(packet)
}
