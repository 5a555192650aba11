import ./packets { Ipv4 }

test "each hash depends on the secret and on every part of its key" {
  secret = [u8(7); 16]
  packet = Packet { protocol: :tcp, source: Ipv4(1).at(2), destination: Ipv4(3).at(4) }
  var seen = Set<u64>()
  for (key, changed) in [
    (secret, packet),
    ([u8(8); 16], packet),
    (secret, Packet { ..packet, protocol: :udp }),
    (secret, Packet { ..packet, source: Ipv4(9).at(2) }),
    (secret, Packet { ..packet, source: Ipv4(1).at(9) }),
  ] {
    expect seen.add(outside_hash(key, changed.protocol, changed.source))
    for headers in [changed, changed.reply()] {
      expect seen.add(inside_hash(key, headers))
      expect seen.add(port_hash(key, headers))
    }
  }
}
