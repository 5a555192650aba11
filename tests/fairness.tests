import conntable { Config, Ipv4, Packet, PortRange, Protocol }
import random
import ./helpers { packet_from, table_for, village }

type SubscriberCount = Int where 1 <= it <= 20
type AddressCount = Int where 1 <= it <= 7

test "with the default limit, everyone gets a whole share at once, and no more" (
  subscriber_count: SubscriberCount,
  address_count: AddressCount,
  seed: u64,
) {
  var rng = random.new(seed)
  var table = table_for(Config {
    ..village(),
    capacity: rng.between(subscriber_count, 300),
    subscriber_count,
    public_addresses: List.filled_by(address_count, n => Ipv4(u32(1 + n))),
    ports: PortRange { first: 1, last: u16(rng.between(subscriber_count, 40)) },
  })

  protocols: List<Protocol> = each([:tcp], [:udp], [:tcp, :udp])
  for number in 0..subscriber_count {
    for held in 0..=table.port_limit {
      packet = packet_from(number, u16(held), protocols[rng.below(protocols.size)])
      if held < table.port_limit {
        expect table.translate_outward(packet) succeeds
      } else {
        expect table.translate_outward(packet) fails :subscriber_at_limit
      }
    }
  }
}

test "with the default limits, everyone gets a whole share of connections too, and no more" (
  subscriber_count: SubscriberCount,
  address_count: AddressCount,
  seed: u64,
) {
  var rng = random.new(seed)
  var table = table_for(Config {
    ..village(),
    capacity: rng.between(subscriber_count, 300),
    subscriber_count,
    public_addresses: List.filled_by(address_count, n => Ipv4(u32(1 + n))),
    ports: PortRange { first: 1, last: u16(rng.between(subscriber_count, 40)) },
    one_port_per_socket: true,
  })

  for number in 0..subscriber_count {
    for opened in 0..=table.connection_limit {
      packet = Packet {
        ..packet_from(number, u16(opened % table.port_limit)),
        destination: Ipv4(9).at(u16(opened)),
      }

      if opened < table.connection_limit {
        expect table.translate_outward(packet) succeeds
      } else {
        expect table.translate_outward(packet) fails :too_many_connections
      }
    }
  }
}
