// Someone who knows a household's next port can forge its DNS replies.
import conntable { Config, Ipv4, Packet, PortRange, Table }
import random
import ./helpers { household, provider, table_for }

// Two of the first address's 150 households.
const a = 1
const b = 5

fn either_provider() -> Config {
  Config { ..provider(4), port_rest: 120s, one_port_per_socket: each(false, true) }
}

fn query(number: Int, port: Int) -> Packet {
  server = Ipv4.from_octets(192, 0, 2, 9).at(53)
  Packet { protocol: :udp, source: household(number).at(u16(port)), destination: server }
}

// These two return the public port.
fn open_at(edit table: Table, time: Duration, packet: Packet, dose: Size = 16) -> ignorable Int {
  table.advance_to(time)
  table.sweep(dose)
  table.translate_outward(packet).source.port
}

fn open_and_close_at(edit table: Table, time: Duration, packet: Packet, dose: Size = 16) -> Int {
  port = open_at(edit table, time, packet, dose)
  expect table.close(packet) is not none
  port
}

// How often the commonest value comes up.
fn most_repeats(values: [Int]) -> Int {
  var counts = Map<Int, Int>()
  for value in values { counts.increment(value) }
  counts.values().max() else 0
}

fn differences(ports: [Int], gap: Size) -> List<Int> {
  List.filled_by(ports.size - gap, at => ports[at + gap] - ports[at])
}

test "a reopened connection's port doesn't follow from its last" {
  var table = table_for(Config { ..either_provider(), port_rest: each(120s, none) })
  step = each(100ms, 0s)
  ports = List.filled_by(1000, n => open_and_close_at(edit table, step * n, query(a, 5000)))
  expect most_repeats(differences(ports, 1)) <= 5
}

// Of 600 random ports, seven equal differences would come up less than once in 10^12 runs.
test "traffic that repeats itself gets ports that don't" (secret: [u8; 16], seed: u64) {
  var rng = random.new(seed)
  config = Config { ..either_provider(), capacity: 600, port_rest: each(120s, none) }
  var table = Table.new(config, secret)
  packets = List.filled_by(rng.between(1, 4), n => query(a + 4 * n, rng.below(65_536)))
  (step, dose) = ([0s, 1us, 1s, 5m, 24h][rng.below(5)], rng.below(3))
  is_left_to_expire = step >= 5m and rng.below(2) == 0
  ports = List.filled_by(600, n => if is_left_to_expire {
    open_at(edit table, step * n, packets[n % packets.size], dose)
  } else {
    open_and_close_at(edit table, step * n, packets[n % packets.size], dose)
  })

  for gap in 1..=8 { expect most_repeats(differences(ports, gap)) < 7 }
}

fn unswept_provider() -> Table {
  table_for(Config { ..either_provider(), port_limit: 1000, port_rest: each(120s, none) })
}

// The first address's households take turns, each time from a new inside port.
fn query_in_turn(turn: Int) -> Packet { query(a + 4 * (turn % 150), turn / 150) }

test "with no sweeping, ports don't come back after a fixed number of opens" {
  set_time_limit(120s)
  var table = unswept_provider(), last_given = Map<Int, Int>(), gaps = List<Int>()
  for turn in 0..250_000 {
    port = open_at(edit table, 10ms * turn, query_in_turn(turn), dose: 0)
    if turn >= 150_000 and last_given.get(port) is some(before) { gaps.push(turn - before) }
    last_given[port] = turn
  }

  expect most_repeats(gaps) <= 100
}

test "with no sweeping, the ports that expired first aren't the first to come back" {
  var table = unswept_provider()
  early = List.filled_by(64_512, n => open_at(edit table, 1ms * n, query_in_turn(n), dose: 0))
  late = List.filled_by(1000, n => open_at(edit table, 1000s, query_in_turn(64_512 + n), dose: 0))
  expect Set.of(late).intersection(Set.of(early[..2000])).size <= 100
}

// All the other ports of the range stay in use. Of these few, some are closed and some expire, and
// the sweeping gets through any number of those.
test "every free port that isn't resting has its chance, however few there are" (seed: u64) {
  var rng = random.new(seed)
  port_count = each(8, 300)
  config = Config {
    ..either_provider(),
    capacity: 300,
    subscriber_count: 8,
    ports: PortRange { first: 1000, last: u16(999 + port_count) },
    port_limit: 300,
    port_rest: each(120s, none),
  }

  var table = table_for(config)
  ports = List.filled_by(port_count, n => open_at(edit table, 0s, query(a, n)))
  start = rng.between(1000, 992 + port_count)
  freed = Set.of(List.filled_by(4, _ => if rng.below(2) == 0 {
    start + rng.below(8)
  } else {
    ports[rng.below(port_count)]
  }))

  table.advance_to(200s)
  for n, port in ports {
    if not freed.has(port) {
      open_at(edit table, 200s, query(a, n))
    } else if rng.below(3) == 0 {
      expect table.close(query(a, n)) is not none
    }
  }

  table.advance_to(420s)
  table.sweep(rng.below(4))
  var counts = Map<Int, Int>()
  for n in 0..200 {
    var trial = copy table
    counts.increment(open_at(edit trial, 420s, query(b, n), dose: 0))
  }

  expect Set.of(counts.keys()) == freed and counts.all((_, count) => count >= 5)
}

test "a household at its allowance gets its own ports back, until one has rested" {
  config = Config {
    ..either_provider(),
    capacity: 100,
    subscriber_count: 2,
    public_addresses: provider(1).public_addresses,
    ports: PortRange { first: 1024, last: 1031 },
    port_limit: 1,
  }

  var is_p_again = Set<Bool>()
  for byte in u8(0)..100 {
    var table = Table.new(config, [byte; 16])
    ports = List.filled_by(4, n => open_and_close_at(edit table, 1s * (n + 1), query(2, 5000)))
    (p, q) = (ports[0], ports[1])
    expect p != q and ports == [p, q, p, q]
    r = open_and_close_at(edit table, 5s, query(a, 5000))
    expect r != p and r != q
    last = open_at(edit table, 123s, query(2, 5000))
    expect last != q and last != r
    is_p_again.add(last == p)
  }

  expect is_p_again.size == 2
}

test "a household that opens and closes all the time doesn't get a neighbor's resting port" {
  set_time_limit(120s)
  var table = table_for(either_provider()), ports = Set<Int>()
  resting = open_and_close_at(edit table, 0s, query(a, 5000))
  for n in 1..=1_000_000 {
    ports.add(open_and_close_at(edit table, 100us * n, query(b, 6000)))
  }

  expect not ports.has(resting) and ports.size == 16_128
}

test "nor can it foretell a neighbor's ports from the order of its own" {
  set_time_limit(120s)
  var table = table_for(either_provider()), followers = Map<Int, Int>(), latest = 0, guessed = 0
  for second in 0..600 {
    for n in 0..600 {
      time = 1s * second + 1s * n / 600
      if n == 300 {
        port = open_at(edit table, time, query(a, 10_000 + second))
        guessed += Int(second >= 200 and followers.get(latest) == port)
      }

      own = open_and_close_at(edit table, time, query(b, 6000))
      followers[latest] = own
      latest = own
    }
  }

  expect guessed <= 4
}

type PortLimit = Int where 1 <= it <= 20

test "however one household opens and closes, a neighbor's port has its whole rest" (
  port_limit: PortLimit,
  seed: u64,
) {
  var rng = random.new(seed)
  config = Config {
    ..either_provider(),
    subscriber_count: 8,
    ports: PortRange { first: 1000, last: 1039 },
    port_limit,
  }

  var table = Table.new(config, [u8.wrap(seed); 16])
  start = rng.below(1000)
  var resting: Int? = none
  for step in 0..start + 1200 {
    if step == start {
      resting = open_and_close_at(edit table, 100ms * step, query(a, 5000))
    }

    packet = query(b, rng.below(port_limit))
    expect open_at(edit table, 100ms * step, packet, rng.below(2)) != resting
    if rng.below(4) > 0 { _ = table.close(query(b, rng.below(port_limit))) }
  }
}
