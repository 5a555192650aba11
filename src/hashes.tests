import ./entry { inside_key }
import ./packets { Ipv4 }

test "each hash depends on the secret and on every part of its key" {
  secret = [u8(7); 16]
  packet = Packet { protocol: :tcp, source: Ipv4(1).at(2), destination: Ipv4(3).at(4) }
  var seen = Set<u64>()
  for (key, changed) in [
    (secret, packet),
    ([u8(8); 16], packet),
    (secret, Packet { ..packet, protocol: :udp }),
    (secret, Packet { ..packet, source: Ipv4(9).at(2) }),
    (secret, Packet { ..packet, source: Ipv4(1).at(9) }),
  ] {
    for headers in [changed, changed.reply()] {
      expect seen.add(BucketHasher.new(key).hash(inside_key(headers)))
      for pick_number in [0, 1, 1 << 32] { expect seen.add(port_hash(key, headers, pick_number)) }
    }
  }
}

test "headers that count up don't crowd a bucket, whatever the secret" (secret: Secret) {
  hasher = BucketHasher.new(secret)
  (address_step, port_step) = each((0, 1), (1, 0), (1, 1), (65_536, 0), (0, 16))
  var counts = [0; 1024]
  for n in 0..4096 {
    source = Ipv4(u32(n * address_step)).at(u16(n * port_step))
    packet = Packet { protocol: :udp, source, destination: Ipv4(9).at(53) }
    counts[hasher.hash(inside_key(packet)) >> 54] += 1
  }

  // Random hashes would put 30 in some bucket less than once in 10^13 runs.
  expect counts.all(count => count < 30)
}
