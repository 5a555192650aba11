import conntable { Config, Event, Ipv4, Outcome, Packet, PortRange, Protocol, Table }
import ./helpers { packet_from, provider, table_for, village }

test "a reply finds its way back" {
  var table = table_for(village())
  packet = packet_from(1, 5000, each(Protocol.all))
  sent = table.translate_outward(packet)
  expect sent.source.address == village().public_addresses[1] and 2000 <= sent.source.port <= 2003
  expect sent == Packet { ..packet, source: sent.source }
  expect table.translate_inward(sent.reply()) == packet.reply()
  expect table.translate_outward(packet) == sent
  expect table.find_outward(packet)?.public == sent.source
  expect table.find_inward(sent.reply()) == table.find_outward(packet)
}

test "a reply finds its way back through each of 128 public addresses" {
  var table = table_for(Config {
    ..village(),
    capacity: each(128, 1024),
    subscriber_count: 128,
    public_addresses: List.filled_by(128, n => Ipv4.from_octets(203, 0, 113, u8(1 + n))),
    ports: PortRange { first: 1024, last: 1027 },
  })

  protocol = each(Protocol.all)
  packets = List.filled_by(128, number => packet_from(number, 5000, protocol))
  replies = packets.map(packet => table.translate_outward(packet).reply())
  for at, reply in replies {
    expect table.find_inward(reply)?.inside == packets[at].source
    expect table.translate_inward(reply) == packets[at].reply()
  }

  table.apply_all(replies.map(reply => Event.inward(reply)), (at, outcome) => {
    expect outcome == :translated(packets[at].reply())
  })
}

test "only the remote end of a connection gets in" {
  var table = table_for(village())
  reply = table.translate_outward(packet_from(0, 5000)).reply()
  forged = each(
    Packet { ..reply, source: Ipv4(1).at(reply.source.port) },
    Packet { ..reply, source: reply.source.address.at(1) },
    Packet { ..reply, protocol: :tcp },
    packet_from(0, 5000).reply(),
  )

  expect table.translate_inward(forged) fails :no_connection
}

test "only a subscriber gets out" {
  var table = table_for(village())
  expect table.translate_outward(packet_from(each(-1, 4), 5000)) fails :not_a_subscriber
}

test "a subscriber at the limit is refused, and nobody loses a connection" {
  var table = table_for(village())
  packets = [packet_from(2, 1), packet_from(0, 1), packet_from(0, 2, :tcp)]
  sent = packets.map(packet => table.translate_outward(packet))
  expect table.translate_outward(packet_from(0, 3, each(Protocol.all))) fails :subscriber_at_limit
  for at, packet in packets {
    expect table.translate_inward(sent[at].reply()) == packet.reply()
    expect table.translate_outward(packet) == sent[at]
  }

  expect table.translate_outward(packet_from(2, 2)) succeeds
}

test "an address that runs out of ports leaves other addresses and protocols alone" {
  var table = table_for(Config { ..village(), port_limit: 9 })
  for port in u16(0)..4 { _ = table.translate_outward(packet_from(0, port)) }
  expect table.translate_outward(packet_from(2, 1)) fails :no_free_port
  expect table.translate_outward(packet_from(2, 1, :tcp)) succeeds
  expect table.translate_outward(packet_from(1, 1)) succeeds
}

test "closing a connection hides it from both sides, and makes room in a full table" {
  var table = table_for(Config { ..village(), capacity: 1, port_limit: 1 })
  packet = packet_from(0, 1)
  sent = table.translate_outward(packet)
  expect table.translate_outward(packet_from(1, 1)) fails :table_full
  expect table.close(packet)?.public == sent.source
  expect table.close(packet) is none
  expect table.find_outward(packet) is none and table.find_inward(sent.reply()) is none
  expect table.translate_outward(packet_from(1, 1)) succeeds
}

// The proofs say nothing of a call that panics. Headers of all zeros look like a vacant entry.
test "the most extreme settings and headers cause no panic" {
  (address, port) = each((Ipv4(0), u16(0)), (Ipv4(u32.max_value()), u16.max_value()))
  forever = Duration.from_seconds(Int.max_value())
  timeout = each(1us, forever)
  (capacity, port_limit) = each((1, 1 << 30), (1 << 30, 1))
  one_port_per_socket = each(false, true)
  var table = table_for(Config {
    capacity,
    first_subscriber: address,
    subscriber_count: 1,
    public_addresses: [if address == Ipv4(0) { Ipv4(u32.max_value()) } else { Ipv4(1) }],
    ports: PortRange { first: each(u16(1), 65_535), last: 65_535 },
    port_limit,
    tcp_timeout: timeout,
    udp_timeout: timeout,
    connection_limit: if one_port_per_socket { 1 } else { none },
    one_port_per_socket,
  })

  packet = Packet {
    protocol: each(Protocol.all),
    source: address.at(port),
    destination: address.at(port),
  }

  expect table.find_outward(packet) is none and table.find_inward(packet) is none
  reply = table.translate_outward(packet).reply()
  table.advance_to(timeout - 1us)
  expect table.find_inward(reply)?.inside == packet.source
  expect table.translate_outward(Packet { ..packet, source: address.at(7) }) fails
  table.advance_to(forever)
  expect table.translate_inward(reply) fails :no_connection
  expect table.sweep(1 << 56) == 1
  expect table.translate_inward(table.translate_outward(packet).reply()) == packet.reply()
}

test "the secret decides the ports" {
  expect ports_chosen(1) == ports_chosen(1)
  expect not Set.of(ports_chosen(1)).has_any(Set.of(ports_chosen(2)))
}

fn ports_chosen(secret_byte: u8) -> List<u16> {
  config = Config { ..village(), ports: PortRange { first: 1024, last: 65_535 }, port_limit: 8 }
  var table = Table.new(config, [secret_byte; 16])
  List.filled_by(8, port => table.translate_outward(packet_from(0, u16(port))).source.port)
}

expect table_for(Config { ..village(), public_addresses: [] }) fails :no_public_address

test "a long batch has every outcome reported, once and in order" {
  var table = table_for(provider(16)), reported = List<(Size, Outcome)>()
  packet = packet_from(1, 5000)
  table.apply_all(List.filled(70_000, Event.outward(packet)), (position, outcome) => {
    reported.push((position, outcome))
  })

  sent = table.translate_outward(packet)
  expect reported.size == 70_000
  for at, report in reported { expect report == (at, :translated(sent)) }
}
