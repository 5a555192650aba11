// Draws a story of waves, in each of which very many connections do the same thing at one time.
// Between the waves the clock jumps, and the sweeping never keeps up.
import conntable { Config, Event, Ipv4, Packet, PortRange, Protocol }
import random { Rng }
import ./provider { household }
import ./stopwatch { Stopwatch }

const wave_count = 14
const largest_wave = 200_000
const dose = 16
const socket_count = 8

// The limit is over the fair share, so that an address or the table can run out too.
pub fn settings(seed: u64) -> Config {
  var rng = random.new(seed)
  Config {
    capacity: rng.between(150_000, 300_000),
    first_subscriber: household(0),
    subscriber_count: rng.between(400, 900),
    public_addresses: List.filled_by(1 << rng.below(5), n => Ipv4(u32(1 + n))),
    port_limit: rng.between(300, 500),
    tcp_timeout: 5m * rng.between(1, 3),
  }
}

// The same with one port for each socket, where it takes fewer ports to run out.
pub fn socket_settings(seed: u64) -> Config {
  var rng = random.new(seed)
  Config {
    ..settings(seed),
    ports: PortRange { first: 1024, last: u16(1024 + (64 << rng.below(8))) },
    port_limit: rng.between(socket_count, 2 * socket_count),
    connection_limit: rng.between(300, 500),
    one_port_per_socket: true,
  }
}

pub fn play(edit watch: Stopwatch, seed: u64) {
  var rng = random.new(seed), flows = List<Flow>()
  for wave in 0..wave_count {
    size = rng.between(largest_wave / 2, largest_wave)
    match if wave == 0 { 0 } else { rng.below(7) } {
      0 | 1 => {
        udp_share = rng.below(3)
        for _ in 0..size { open(edit watch, edit flows, edit rng, udp_share) }
      }
      2 | 3 => for flow in flows.last_items(size) { watch.apply(:outward(flow.outgoing)) }
      4 | 5 => for flow in flows.last_items(size) { watch.apply(:inward(flow.incoming)) }
      else => for flow in flows.last_items(size / 2) { watch.apply(:close(flow.outgoing)) }
    }

    // The next wave may come in the same order, the opposite one or any other.
    match rng.below(3) {
      0 => flows.reverse()
      1 => rng.shuffle(edit flows)
      else => {}
    }

    jumps = [0s, 1us, 100s, 200s, 200s, 5m - 1us, 5m, 24h]
    watch.apply(:tick(watch.table.now + jumps[rng.below(jumps.size)], 0))
    for _ in 0..50 {
      if rng.below(2) == 0 { watch.apply(:tick(watch.table.now, rng.between(0, dose))) }
      open(edit watch, edit flows, edit rng, 1)
    }
  }
}

data Flow { outgoing: Packet, incoming: Packet }

// `udp_share` is out of 2.
fn open(edit watch: Stopwatch, edit flows: List<Flow>, edit rng: Rng, udp_share: Int) {
  Config { subscriber_count, one_port_per_socket, .. } = watch.table.config
  port = if one_port_per_socket { 5000 + rng.below(socket_count) } else { 5000 }
  outgoing = Packet {
    protocol: if rng.below(2) < udp_share { :udp } else { :tcp },
    source: household(rng.below(subscriber_count)).at(u16(port)),
    destination: Ipv4(u32.wrap(rng.next())).at(443),
  }

  if watch.apply(:outward(outgoing)) is :translated(sent) {
    flows.push(Flow { outgoing, incoming: sent.reply() })
  }
}
