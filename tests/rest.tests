import conntable { Config, Packet, PortRange, Table }
import ./helpers {
  a, b, close_at, either_way, packet_from, provider, send_at, table_for, two_households, udp, x, y,
  z,
}

fn two_ports() -> Config {
  Config {
    ..two_households(),
    ports: PortRange { first: 1024, last: 1025 },
    port_limit: 2,
    port_rest: 120s,
  }
}

fn sweep_at(edit table: Table, time: Duration) {
  table.advance_to(time)
  expect table.sweep(1) == 1
}

test "a closed port is passed over, even by the household that held it" (secret: [u8; 16]) {
  var table = Table.new(either_way(two_ports()), secret)
  p = send_at(edit table, 0s, a.at(5000))
  close_at(edit table, 10s, a.at(5000))
  expect send_at(edit table, 129s, each(b, a).at(5000)) != p
  expect table.translate_inward(udp(x, p)) fails :no_connection
}

test "an expired port is passed over, whether or not it has been swept" (secret: [u8; 16]) {
  var table = Table.new(either_way(two_ports()), secret)
  p = send_at(edit table, 0s, a.at(5000))
  if each(false, true) { sweep_at(edit table, 300s) }
  expect send_at(edit table, 420s - 1us, each(b, a).at(5000)) != p
}

test "a rest ends on time, and a late reply doesn't lengthen it" (secret: [u8; 16]) {
  var table = Table.new(either_way(two_ports()), secret)
  p = send_at(edit table, 0s, a.at(5000))
  close_at(edit table, 10s, a.at(5000))
  expect send_at(edit table, 11s, b.at(5000)) != p
  close_at(edit table, 12s, b.at(5000))
  table.advance_to(100s)
  expect table.translate_inward(udp(x, p)) fails :no_connection
  expect send_at(edit table, 130s, b.at(5001)) == p
}

test "an expired port rests from its expiry, and not from its sweep" (secret: [u8; 16]) {
  var table = Table.new(either_way(two_ports()), secret)
  p = send_at(edit table, 0s, a.at(5000))
  expect send_at(edit table, 200s, b.at(5000)) != p
  close_at(edit table, 350s, b.at(5000))
  if each(false, true) { sweep_at(edit table, 419s) }
  expect send_at(edit table, 420s, b.at(5001)) == p
}

// The other port has never been used, so only a choice between the two shows that the rest is over.
test "from the very moment that its rest is over, the secret may pick a port again" {
  (config, is_closed) = (either_way(two_ports()), each(false, true))
  over = if is_closed { 130s } else { 420s }
  for time in [over - 1us, over] {
    var is_reused = Set<Bool>()
    for byte in u8(0)..40 {
      var table = Table.new(config, [byte; 16])
      p = send_at(edit table, 0s, a.at(5000))
      if is_closed { close_at(edit table, 10s, a.at(5000)) } else { sweep_at(edit table, 301s) }
      is_reused.add(send_at(edit table, time, b.at(5000)) == p)
    }

    expect is_reused == Set.of([false, time == over])
  }
}

test "if every free port is resting, the one that has rested longest is used" (secret: [u8; 16]) {
  var table = Table.new(either_way(two_ports()), secret)
  p = send_at(edit table, 0s, a.at(5000))
  q = send_at(edit table, 200s, b.at(5000))
  closed = each(300s - 1us, 300s + 1us)
  close_at(edit table, closed, b.at(5000))
  if each(false, true) { sweep_at(edit table, 310s) }
  given = [send_at(edit table, 320s, b.at(5001)), send_at(edit table, 320s, b.at(5002))]
  expect given == if closed < 300s { [q, p] } else { [p, q] }
  expect send_at(edit table, 320s, a.at(5001)) fails :no_free_port
}

test "a port only rests for its own protocol and address" (secret: [u8; 16]) {
  config = Config { ..either_way(two_ports()), public_addresses: provider(2).public_addresses }
  var table = Table.new(config, secret), untouched = Table.new(config, secret)
  send_at(edit table, 0s, a.at(5000))
  close_at(edit table, 10s, a.at(5000))
  packet = each(udp(b.at(5000), x), Packet { ..udp(a.at(5000), x), protocol: :tcp })
  expect table.translate_outward(packet) == untouched.translate_outward(packet)
}

test "the longest rest and timeout work from the first moment to the last" (secret: [u8; 16]) {
  forever = 1us * (1 << 60)
  var table = Table.new(
    Config { ..either_way(two_ports()), port_rest: forever, udp_timeout: forever },
    secret,
  )
  start = each(0s, forever - 1us, forever)
  p = send_at(edit table, start, a.at(5000))
  close_at(edit table, start, a.at(5000))
  expect send_at(edit table, start + forever - 1us, b.at(5000)) != p
}

fn with_sockets() -> Config {
  Config { ..two_ports(), one_port_per_socket: true, connection_limit: 10 }
}

test "a socket's port only rests once its last live connection has ended" (secret: [u8; 16]) {
  var table = Table.new(with_sockets(), secret)
  p = send_at(edit table, 0s, a.at(5000), x)
  send_at(edit table, 0s, a.at(5000), y)
  close_at(edit table, 10s, a.at(5000), x)
  expect send_at(edit table, 20s, a.at(5000), z) == p
  for remote in [y, z] { close_at(edit table, 200s, a.at(5000), remote) }
  expect send_at(edit table, 319s, b.at(5000)) != p
}

// A's port would seem to be free from 300 s, and ahead of B's, going by its connection to X.
test "a socket's port rests from its last close, though an expired connection is stored" (
  secret: [u8; 16],
) {
  var table = Table.new(with_sockets(), secret)
  p = send_at(edit table, 0s, a.at(5000), x)
  q = send_at(edit table, 5s, b.at(5000))
  send_at(edit table, 200s, a.at(5000), y)
  close_at(edit table, 410s, a.at(5000), y)
  if each(false, true) { table.sweep(10) }
  expect send_at(edit table, 425s, b.at(5001)) == q
  expect send_at(edit table, 425s, b.at(5002)) == p
}

test "a socket's port rests from its last expiry, whichever connection it reopens" (
  secret: [u8; 16],
) {
  var table = Table.new(with_sockets(), secret)
  p = send_at(edit table, 0s, a.at(5000), x)
  send_at(edit table, 200s, a.at(5000), y)
  expect send_at(edit table, 620s - 1us, a.at(5000), each(x, y, z)) != p
}

// Returns how many connections from 400 s on got a port that was closed less than 120 s before, and
// how many did in all.
fn hasty_reuses(config: Config) -> (Int, Int) {
  var table = table_for(config), closed = Map<u16, Int>(), late = 0, total = 0
  for second in 0..900 {
    table.advance_to(1s * second)
    for number in 1..=600 by 4 {
      if second >= 200 {
        ended = table.close(packet_from(number, u16(10_000 + second - 200), :tcp))
          else panic("it was opened 200 s ago")
        closed[ended.public.port] = second
      }

      public = table.translate_outward(packet_from(number, u16(10_000 + second), :tcp)).source
      expect public.address == config.public_addresses[0]
      if closed.get(public.port) is some(then) and second - then < 120 {
        total += 1
        late += Int(second >= 400)
      }
    }
  }

  (late, total)
}

test "on a busy address, no port is reused within its rest" {
  config = either_way(provider(4))
  expect hasty_reuses(Config { ..config, port_rest: 120s }) == (0, 0)
  expect 38 <= 100 * hasty_reuses(config).0 / (500 * 150) <= 42
}
