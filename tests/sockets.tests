import conntable { Config, Endpoint, Ipv4, Packet, PortRange, Protocol, Table }
import ./helpers {
  a, b, household, provider, send, send_at, table_for, two_households, udp, x, y, z,
}

fn with_sockets() -> Config { Config { ..two_households(), one_port_per_socket: true } }

fn peer(number: Int) -> Endpoint { Ipv4(u32(0x0b00_0000 + number)).at(6881) }

// Returns the inside end that a packet reached.
fn receive(edit table: Table, from: Endpoint, to: Endpoint) -> Endpoint {
  table.translate_inward(udp(from, to)).destination
}

test "a socket's peers all see one port, and strangers stay out" {
  var table = table_for(with_sockets())
  p = send(edit table, a.at(5000), x)
  expect send(edit table, a.at(5000), y) == p
  expect receive(edit table, x, p) == a.at(5000) and receive(edit table, y, p) == a.at(5000)
  expect receive(
    edit table,
    each(z, x.address.at(x.port + 1), Ipv4(0).at(0)),
    p,
  ) fails :no_connection
  expect Set.of([p, send(edit table, a.at(5001), x), send(edit table, b.at(5000), x)]).size == 3
  expect table.stored_count() == 4
}

test "by default, each peer sees a different port" {
  var table = table_for(two_households())
  expect send(edit table, a.at(5000), x) != send(edit table, a.at(5000), y)
}

test "a socket's connections expire and close separately" {
  var table = table_for(with_sockets())
  p = send(edit table, a.at(5000), x)
  table.advance_to(200s)
  expect send(edit table, a.at(5000), y) == p
  table.advance_to(300s)
  expect receive(edit table, x, p) fails :no_connection
  expect table.find_outward(udp(a.at(5000), y))?.public == p
  expect table.find_inward(udp(y, p)) == table.find_outward(udp(a.at(5000), y))
  expect send(edit table, a.at(5000), x) == p
  expect table.close(udp(a.at(5000), x))?.remote == x
  expect receive(edit table, x, p) fails :no_connection
  expect receive(edit table, y, p) == a.at(5000)
}

test "a port is free once its last live connection is closed, though an expired one is stored" {
  var table = table_for(Config {
    ..with_sockets(),
    ports: PortRange { first: 1024, last: 1024 },
    port_limit: 1,
  })

  send(edit table, a.at(5000), x)
  table.advance_to(200s)
  send(edit table, a.at(5000), y)
  table.advance_to(300s)
  expect send(edit table, b.at(5000), x) fails :no_free_port
  expect send(edit table, a.at(5001), x) fails :subscriber_at_limit
  expect table.close(udp(a.at(5000), y)) is not none
  p = send(edit table, b.at(5000), x)
  expect p.port == 1024 and receive(edit table, x, p) == b.at(5000)
  expect send(edit table, a.at(5000), x) fails :no_free_port
}

test "the port limit counts ports, and the connection limit counts connections" {
  var table = table_for(Config { ..with_sockets(), port_limit: 2, connection_limit: 3 })
  expect table.translate_outward(Packet { ..udp(a.at(5000), x), protocol: :tcp }) succeeds
  for remote in [x, y] { send(edit table, a.at(5000), remote) }
  expect send(edit table, a.at(5000), z) fails :too_many_connections
  expect send(edit table, a.at(5001), x) fails :subscriber_at_limit
  table.advance_to(300s)
  for remote in [x, y] { send(edit table, a.at(5001), remote) }
  expect send(edit table, a.at(5001), z) fails :too_many_connections
}

test "the connection limit applies with the setting off too" {
  var table = table_for(Config { ..two_households(), port_limit: 2, connection_limit: 1 })

  send(edit table, a.at(5000), x)
  expect send(edit table, a.at(5000), y) fails :too_many_connections
}

test "the capacity and a sweep's dose are of connections" {
  var table =
    table_for(Config { ..with_sockets(), capacity: 3, port_limit: 2, connection_limit: 3 })
  for remote in [x, y] { send(edit table, a.at(5000), remote) }
  send(edit table, b.at(5000), x)
  expect send(edit table, b.at(5000), y) fails :table_full
  table.advance_to(300s)
  expect [table.sweep(2), table.sweep(2), table.sweep(2)] == [2, 1, 0]
}

test "two neighbors can call each other" {
  var table = table_for(with_sockets())
  (p, q) = (send(edit table, a.at(5000), x), send(edit table, b.at(5000), x))
  expect table.translate_inward(table.translate_outward(udp(a.at(5000), q))) fails :no_connection
  expect table.translate_inward(table.translate_outward(udp(b.at(5000), p))) == udp(q, a.at(5000))
  expect table.translate_inward(table.translate_outward(udp(a.at(5000), q))) == udp(p, b.at(5000))
}

test "every household can reach both default limits at once" {
  set_time_limit(120s)
  var table = table_for(Config { ..provider(4), capacity: 1_200_000, one_port_per_socket: true })
  expect table.port_limit == 430 and table.connection_limit == 2000
  p = send(edit table, a.at(6881), peer(0))
  for n in 1..1000 { expect send(edit table, a.at(6881), peer(n)) == p }
  expect table.translate_outward(Packet { ..udp(a.at(5000), x), protocol: :tcp }) succeeds
  for n in 1000..1999 { expect send(edit table, a.at(6881), peer(n)) == p }
  expect send(edit table, a.at(6881), peer(1999)) fails :too_many_connections
  for number in 2..=600 {
    for n in 0..2000 {
      send(edit table, household(number).at(u16(n % 430)), peer(n))
    }
  }

  expect table.stored_count() == 1_200_000
  expect table_for(Config {
    ..provider(4),
    port_limit: 1000,
    one_port_per_socket: true,
  }).connection_limit == 1000
}

// A socket's own entry has a remote end of all zeros.
test "headers of all zeros are like any others" {
  var table = table_for(Config { ..with_sockets(), first_subscriber: Ipv4(0) })
  (zeros, protocol) = (Ipv4(0).at(0), each(Protocol.all))
  packet = Packet { protocol, source: zeros, destination: zeros }
  public = table.translate_outward(Packet { ..packet, destination: x }).source
  expect table.find_outward(packet) is none and table.close(packet) is none
  expect table.translate_outward(packet).source == public
  expect table.translate_inward(Packet { ..packet, destination: public }) == packet
}

// So high a limit has too many ports to go through.
test "at a port limit of thousands, only a port with no live connection gives way" {
  config = Config { ..with_sockets(), capacity: 6000, port_limit: 2000, connection_limit: 6000 }
  var table = table_for(Config { ..config, port_rest: each(none, 2m) })
  ports = List.filled_by(2000, n => send(edit table, a.at(u16(n)), x))
  table.advance_to(200s)
  for n in u16(0)..2000 { send(edit table, a.at(n), y) }
  closed = each(u16(0), 1500, 1999)
  expect table.close(udp(a.at(closed), y)) is not none
  expect send(edit table, a.at(5000), x) fails :subscriber_at_limit
  table.advance_to(300s)
  expect send(edit table, a.at(5000), x) succeeds
  expect send(edit table, a.at(5001), x) fails :subscriber_at_limit
  for n in u16(0)..2000 {
    expect table.find_outward(udp(a.at(n), y))?.public == if n == closed { none } else { ports[n] }
  }
}

test "a refusal at a port limit of over 1,024 removes expired connections" (secret: [u8; 16]) {
  (port_limit, left) = each((1024, 2048), (1025, 1025))
  config = Config { ..with_sockets(), capacity: 10_000, port_limit, port_rest: each(none, 120s) }
  var table = Table.new(config, secret)
  for n in 0..port_limit { send_at(edit table, 0s, a.at(u16(n)), x) }
  for n in 0..port_limit { send_at(edit table, 200s, a.at(u16(n)), y) }
  expect table.stored_count() == 2 * port_limit
  expect send_at(edit table, 300s, a.at(5000)) fails :subscriber_at_limit
  expect table.stored_count() == left
}
