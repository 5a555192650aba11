import conntable { Config, Ipv4 }
import ./helpers { provider, table_for }

fn with_addresses(addresses: [Str]) -> Config {
  Config {
    ..provider(1),
    capacity: 600,
    public_addresses: addresses.map(text => Ipv4.parse(text) else panic("{text} is no address")),
  }
}

test "a public address that no reply could come back to is refused" {
  expect table_for(with_addresses(["203.0.113.1", "100.64.2.88", "0.0.0.0"])) fails
  expect table_for(with_addresses([each("0.0.0.0", "100.64.0.1")])) fails
}

test "the addresses on either side of the subscribers' are accepted" {
  expect table_for(with_addresses(["100.64.0.0", "100.64.2.89"])) succeeds
}

test "0.0.0.0 twice is a repeated address" {
  expect table_for(with_addresses(["0.0.0.0", "0.0.0.0"])) fails :repeated_public_address(Ipv4(0))
}
