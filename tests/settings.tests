import conntable { Config, ConfigError, Ipv4 }
import ./helpers { provider, table_for }

fn with_addresses(addresses: [Str]) -> Config {
  Config {
    ..provider(1),
    capacity: 600,
    public_addresses: addresses.map(text => Ipv4.parse(text) else panic("{text} is no address")),
  }
}

test "the first public address that no reply could come back to is named" {
  (addresses, named): (List<Str>, Ipv4) = each(
    (["203.0.113.1", "100.64.2.88", "0.0.0.0"], Ipv4.from_octets(100, 64, 2, 88)),
    (["0.0.0.0"], Ipv4(0)),
    (["100.64.0.1"], Ipv4.from_octets(100, 64, 0, 1)),
  )

  expect table_for(with_addresses(addresses)) fails :unusable_public_address(named)
}

test "any other address is accepted, even a private one or the subscribers' neighbor" {
  expect table_for(with_addresses(["100.64.0.0", "100.64.2.89"])) succeeds
  expect table_for(with_addresses(["0.0.0.1", "10.0.0.1", "127.0.0.1", "255.255.255.255"])) succeeds
}

test "any other fault in the settings is named before an unusable address" {
  expect table_for(with_addresses(["0.0.0.0", "0.0.0.0"])) fails :repeated_public_address(Ipv4(0))

  unusable = with_addresses(["0.0.0.0"])
  expect table_for(Config { ..unusable, capacity: 599 }) fails :no_fair_share
  expect table_for(Config {
    ..unusable,
    first_subscriber: Ipv4(u32.max_value()),
  }) fails :subscribers_past_last_address
}

expect "{ConfigError.unusable_public_address(Ipv4.from_octets(100, 64, 2, 88))}"
  == "no reply can come back to the public address 100.64.2.88, which is 0.0.0.0 or a subscriber's"
