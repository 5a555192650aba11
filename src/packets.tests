expect Ipv4.parse("203.0.113.7") == Ipv4.from_octets(203, 0, 113, 7)
expect Ipv4.parse(each("", "203.0.113", "203.0.113.256", "::1")) is none

test "an address reads back as it was printed" (address: Ipv4) {
  expect Ipv4.parse("{address}") == address
}

test "a reply swaps a packet's ends" {
  query = Packet {
    protocol: :udp,
    source: Ipv4.from_octets(100, 64, 0, 1).at(5000),
    destination: Ipv4.from_octets(192, 0, 2, 9).at(53),
  }

  expect "{query.reply()}" == "udp 192.0.2.9:53 > 100.64.0.1:5000"
}
