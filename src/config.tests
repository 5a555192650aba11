fn provider() -> Config {
  Config {
    capacity: 1_000_000,
    first_subscriber: Ipv4.from_octets(100, 64, 0, 0),
    subscriber_count: 301,
    public_addresses: [Ipv4(1), Ipv4(2), Ipv4(3)],
  }
}

test "the defaults are the README's" {
  expect provider().tcp_timeout == 2h + 4m and provider().udp_timeout == 5m
  expect provider().ports == PortRange { first: 1024, last: 65_535 }
}

test "the fair share is set by the busiest address, or by the capacity if that's tighter" {
  expect provider().fair_share() == 64_512 / 101
  expect Config { ..provider(), capacity: 3010 }.fair_share() == 10
}

test "public addresses have to be there, and differ" {
  expect provider().validate() succeeds
  expect Config { ..provider(), public_addresses: [] }.validate() fails :no_public_address

  twice = Ipv4(1)
  repeated = Config { ..provider(), public_addresses: [twice, Ipv4(2), twice] }
  expect repeated.validate() fails :repeated_public_address(twice)
}

test "subscribers may reach the last address, but not pass it" {
  high = Config { ..provider(), first_subscriber: Ipv4.from_octets(255, 255, 255, 0) }
  expect Config { ..high, subscriber_count: 256 }.validate() succeeds
  expect Config { ..high, subscriber_count: 257 }.validate() fails :subscribers_past_last_address
}

test "with less than a port each, the operator has to choose a limit" {
  expect Config { ..provider(), capacity: 300 }.validate() fails :no_fair_share
  expect Config { ..provider(), capacity: 300, port_limit: 5 }.validate() succeeds
}
