// Someone who knows a household's next port can forge its DNS replies.
import conntable { Config, Endpoint, PortRange, Table }
import random
import ./helpers {
  a, close_at, either_way, neighbor, provider, send_and_close_at, send_at, table_for,
}

// How often the commonest value comes up.
fn most_repeats(values: [Int]) -> Int {
  var counts = Map<Int, Int>()
  for value in values { counts.increment(value) }
  counts.values().max() else 0
}

fn differences(sent: [Endpoint], gap: Size) -> List<Int> {
  List.filled_by(sent.size - gap, at => Int(sent[at + gap].port) - sent[at].port)
}

test "a reopened connection's port doesn't follow from its last" {
  var table = table_for(either_way(provider(4), rests: [120s, none]))
  step = each(100ms, 0s)
  ports = List.filled_by(1000, n => send_and_close_at(edit table, step * n, a.at(5000), dose: 16))
  expect most_repeats(differences(ports, 1)) <= 5
}

// Of 600 random ports, seven equal differences would come up less than once in 10^12 runs.
test "traffic that repeats itself gets ports that don't" (secret: [u8; 16], seed: u64) {
  var rng = random.new(seed)
  config = Config { ..either_way(provider(4), rests: [120s, none]), capacity: 600 }
  var table = Table.new(config, secret)
  senders = List.filled_by(rng.between(1, 4), n => neighbor(n).at(u16(rng.below(65_536))))
  (step, dose) = ([0s, 1us, 1s, 5m, 24h][rng.below(5)], rng.below(3))
  is_left_to_expire = step >= 5m and rng.below(2) == 0
  ports = List.filled_by(600, n => if is_left_to_expire {
    send_at(edit table, step * n, senders[n % senders.size], dose: dose)
  } else {
    send_and_close_at(edit table, step * n, senders[n % senders.size], dose)
  })

  for gap in 1..=8 { expect most_repeats(differences(ports, gap)) < 7 }
}

fn unswept_provider() -> Table {
  table_for(Config { ..either_way(provider(4), rests: [120s, none]), port_limit: 1000 })
}

// The first address's households take turns, each time from a new inside port.
fn sender_in_turn(turn: Int) -> Endpoint { neighbor(turn % 150).at(u16(turn / 150)) }

test "with no sweeping, ports don't come back after a fixed number of opens" {
  set_time_limit(120s)
  var table = unswept_provider(), last_given = Map<u16, Int>(), gaps = List<Int>()
  for turn in 0..250_000 {
    port = send_at(edit table, 10ms * turn, sender_in_turn(turn)).port
    if turn >= 150_000 and last_given.get(port) is some(before) { gaps.push(turn - before) }
    last_given[port] = turn
  }

  expect most_repeats(gaps) <= 100
}

test "with no sweeping, the ports that expired first aren't the first to come back" {
  var table = unswept_provider()
  early = List.filled_by(64_512, n => send_at(edit table, 1ms * n, sender_in_turn(n)))
  late = List.filled_by(1000, n => send_at(edit table, 1000s, sender_in_turn(64_512 + n)))
  expect Set.of(late).intersection(Set.of(early[..2000])).size <= 100
}

// All the other ports of the range stay in use. Of these few, some are closed and some expire, and
// the sweeping gets through any number of those.
test "every free port that isn't resting has its chance, however few there are" (seed: u64) {
  var rng = random.new(seed)
  port_count = each(8, 300)
  config = Config {
    ..either_way(provider(4), rests: [120s, none]),
    capacity: 300,
    subscriber_count: 8,
    ports: PortRange { first: 1000, last: u16(999 + port_count) },
    port_limit: 300,
  }

  var table = table_for(config)
  ports = List.filled_by(port_count, n => Int(send_at(edit table, 0s, a.at(u16(n))).port))
  start = rng.between(1000, 992 + port_count)
  freed = Set.of(List.filled_by(4, _ => if rng.below(2) == 0 {
    start + rng.below(8)
  } else {
    ports[rng.below(port_count)]
  }))

  for n, port in ports {
    if not freed.has(port) {
      send_at(edit table, 200s, a.at(u16(n)))
    } else if rng.below(3) == 0 {
      close_at(edit table, 200s, a.at(u16(n)))
    }
  }

  table.advance_to(420s)
  table.sweep(rng.below(4))
  var counts = Map<Int, Int>()
  for n in u16(0)..200 {
    var trial = copy table
    counts.increment(send_at(edit trial, 420s, neighbor(1).at(n)).port)
  }

  expect Set.of(counts.keys()) == freed and counts.all((_, count) => count >= 5)
}
