// A household may only keep so many ports resting, so that it can't use up its neighbors' rests.
import conntable { Config, Endpoint, Packet, PortRange, Table }
import random
import ./helpers {
  a, b, close_at, either_way, neighbor, provider, send_and_close_at, send_at, table_for,
  two_households, udp, x, y,
}

// The allowance is two ports.
fn eight_ports() -> Config {
  Config {
    ..two_households(),
    ports: PortRange { first: 1024, last: 1031 },
    port_limit: 1,
    port_rest: 120s,
  }
}

test "a household at its allowance gets its own ports back, until one has rested" {
  config = either_way(eight_ports())
  var is_p_again = Set<Bool>()
  for byte in u8(0)..100 {
    var table = Table.new(config, [byte; 16])
    ports =
      List.filled_by(4, n => send_and_close_at(edit table, 1s * (n + 1), b.at(5000), dose: 16))
    (p, q) = (ports[0], ports[1])
    expect p != q and ports == [p, q, p, q]
    r = send_and_close_at(edit table, 5s, a.at(5000), dose: 16)
    expect r != p and r != q
    last = send_at(edit table, 123s, b.at(5000), dose: 16)
    expect last != q and last != r
    is_p_again.add(last == p)
  }

  expect is_p_again.size == 2
}

test "the quarter of the range is rounded up" (secret: [u8; 16]) {
  config = Config { ..either_way(eight_ports()), ports: PortRange { first: 1024, last: 1028 } }
  var table = Table.new(config, secret)
  ports = List.filled_by(3, n => send_and_close_at(edit table, 1s * (n + 1), a.at(5000)))
  expect ports[0] != ports[1] and ports[2] == ports[0]
}

test "a higher port limit raises the allowance" (secret: [u8; 16]) {
  var table = Table.new(Config { ..either_way(eight_ports()), port_limit: 3 }, secret)
  ports = List.filled_by(4, n => send_and_close_at(edit table, 1s * (n + 1), a.at(5000)))
  expect Set.of(ports[..3]).size == 3 and ports[3] == ports[0]
}

test "a port that expires doesn't count against the allowance" (secret: [u8; 16]) {
  var table = Table.new(Config { ..either_way(eight_ports()), udp_timeout: 1s }, secret)
  ports = List.filled_by(9, n => send_at(edit table, 1s * n, a.at(u16(5000 + n))))
  expect Set.of(ports[..8]).size == 8 and ports[8] == ports[0]
}

test "each protocol has its own allowance" (secret: [u8; 16]) {
  var table = Table.new(either_way(eight_ports()), secret), tcp_ports = List<Endpoint>()
  p = send_and_close_at(edit table, 1s, a.at(5000))
  expect send_and_close_at(edit table, 2s, a.at(5000)) != p
  packet = Packet { ..udp(a.at(5000), x), protocol: :tcp }
  for time in [3s, 4s, 5s] {
    table.advance_to(time)
    tcp_ports.push(table.translate_outward(packet).source)
    expect table.close(packet) is not none
  }

  expect tcp_ports[0] != tcp_ports[1] and tcp_ports[2] == tcp_ports[0]
  expect send_at(edit table, 6s, a.at(5000)) == p
}

test "ports that were closed at one time come back in the order of their closes" (
  secret: [u8; 16],
) {
  var table = Table.new(Config { ..either_way(eight_ports()), port_limit: 2 }, secret)
  send_at(edit table, 0s, a.at(5000))
  q = send_at(edit table, 0s, a.at(5001))
  close_at(edit table, 1s, a.at(5001))
  close_at(edit table, 1s, a.at(5000))
  expect send_at(edit table, 2s, a.at(5002)) == q
}

test "a close that frees no port doesn't count against the allowance" (secret: [u8; 16]) {
  var table =
    Table.new(Config { ..eight_ports(), port_limit: 2, one_port_per_socket: true }, secret)
  p = send_and_close_at(edit table, 1s, a.at(5000))
  q = send_and_close_at(edit table, 2s, a.at(5000))
  for remote in [x, y] { expect send_at(edit table, 3s, a.at(5000), remote) == p }
  close_at(edit table, 4s, a.at(5000), x)
  expect Set.of([p, q, send_at(edit table, 5s, a.at(5001))]).size == 3
}

test "a household that opens and closes all the time doesn't get a neighbor's resting port" {
  set_time_limit(120s)
  var table = table_for(either_way(provider(4), rests: [120s])), ports = Set<Endpoint>()
  resting = send_and_close_at(edit table, 0s, a.at(5000), dose: 16)
  for n in 1..=1_000_000 {
    ports.add(send_and_close_at(edit table, 100us * n, neighbor(1).at(6000), dose: 16))
  }

  expect not ports.has(resting) and ports.size == 16_128
}

test "nor can it foretell a neighbor's ports from the order of its own" {
  set_time_limit(120s)
  var table = table_for(either_way(provider(4), rests: [120s]))
  var followers = Map<u16, u16>()
  var latest = u16(0)
  var guessed = 0
  for second in 0..600 {
    for n in 0..600 {
      time = 1s * second + 1s * n / 600
      if n == 300 {
        port = send_at(edit table, time, a.at(u16(10_000 + second)), dose: 16).port
        guessed += Int(second >= 200 and followers.get(latest) == port)
      }

      own = send_and_close_at(edit table, time, neighbor(1).at(6000), dose: 16).port
      followers[latest] = own
      latest = own
    }
  }

  expect guessed <= 4
}

type PortLimit = Int where 1 <= it <= 20

test "however one household opens and closes, a neighbor's port has its whole rest" (
  port_limit: PortLimit,
  seed: u64,
) {
  var rng = random.new(seed)
  config = Config {
    ..either_way(provider(4), rests: [120s]),
    subscriber_count: 8,
    ports: PortRange { first: 1000, last: 1039 },
    port_limit,
  }

  var table = Table.new(config, [u8.wrap(seed); 16])
  start = rng.below(1000)
  var resting: Endpoint? = none
  for step in 0..start + 1200 {
    if step == start {
      resting = send_and_close_at(edit table, 100ms * step, a.at(5000), dose: 16)
    }

    sender = neighbor(1).at(u16(rng.below(port_limit)))
    expect send_at(edit table, 100ms * step, sender, dose: rng.below(2)) != resting
    if rng.below(4) > 0 {
      _ = table.close(udp(neighbor(1).at(u16(rng.below(port_limit))), x))
    }
  }
}
