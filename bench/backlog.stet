// Times a household's opens at a high limit, with nothing swept. It fails if they crawl.
import conntable { Config, Ipv4, Packet, Protocol, Table }
import random
import ./provider { household, provider, secret }

const limit = 2s
const story_count = 24

fn four_households() -> Config {
  Config {
    ..provider(4),
    capacity: 1_200_000,
    subscriber_count: 4,
    one_port_per_socket: true,
    port_rest: 120s,
  }
}

fn packet_to(peer: Int) -> Packet {
  Packet {
    protocol: :udp,
    source: household(0).at(5000),
    destination: Ipv4(u32(0x0b00_0000 + peer)).at(53),
  }
}

// Says whether so many opens are made within the limit, and gives up as soon as they aren't.
fn is_brisk(label: Str, count: Size, open: fn(Int)) -> Bool {
  start = Clock.monotonic()
  for n in 0..count {
    open(n)
    if Clock.monotonic() - start >= limit {
      Console.print("{label}: only {n} of {count} opens in {limit}")
      return false
    }
  }

  Console.print("{label}: {count} opens in {Clock.monotonic() - start}")
  true
}

fn all_but_one_expire() -> Bool {
  var table = Table.new(four_households(), secret)
  public = table.translate_outward(packet_to(0)).source
  for peer in 1..300_000 { _ = table.translate_outward(packet_to(peer)) }
  table.advance_to(200s)
  _ = table.translate_outward(packet_to(0))
  table.advance_to(301s)
  is_brisk("all but one expire", 2000, n => {
    sent = table.translate_outward(packet_to(300_000 + n)) catch why { panic("refused: {why}") }
    if sent.source != public { panic("{sent} isn't from the socket's port") }
  })
}

// Fills the port limit or the connection limit, and uses the connections again in a drawn order.
// Any number of them have expired when the opens begin, and more may expire between the opens. A
// neighbor has an expired connection too, so the address as a whole always has one.
fn drawn_backlog(seed: u64) -> Bool {
  var rng = random.new(seed)
  (one_port_per_socket, is_short_of_ports) = (seed % 2 == 0, seed % 4 < 2)
  size = if one_port_per_socket and not is_short_of_ports { 300_000 } else { 50_000 }
  config = Config {
    ..four_households(),
    subscriber_count: 5,
    port_limit: if is_short_of_ports { size } else { 60_000 },
    connection_limit: if is_short_of_ports { 2 * size } else { size },
    tcp_timeout: 5m,
    one_port_per_socket,
    port_rest: if rng.below(2) == 0 { 120s } else { none },
  }

  (udp_share, open_count) = (rng.below(3), 10_000)
  var packets = List.filled_by(size + open_count, n => Packet {
    ..packet_to(n),
    protocol: if rng.below(2) < udp_share { :udp } else { :tcp },
    source: household(0).at(u16(if is_short_of_ports { n } else { n % 3 })),
  })

  later = packets.split_off(size)
  var table = Table.new(config, secret)
  for protocol in Protocol.all {
    source = household(4).at(5000)
    _ = table.translate_outward(Packet { ..packet_to(0), protocol, source })
  }

  for packet in packets { _ = table.translate_outward(packet) }
  match rng.below(3) {
    0 => packets.reverse()
    1 => rng.shuffle(edit packets)
    else => {}
  }

  for n, packet in packets {
    table.advance_to(1s + 1us * n)
    _ = table.translate_outward(packet)
  }

  // At a pace of 1, every other open finds room.
  (expired, pace) = ([0, 1, size / 2, size - 1][rng.below(4)], rng.below(3))
  var opened = 0
  is_brisk("story {seed}", open_count, n => {
    room = expired + pace * n / 2
    table.advance_to(301s + 1us * (room - 1))
    is_open = table.apply(:outward(later[n])) is :translated(_)
    if is_open != (opened < room) { panic("story {seed} has a wrong outcome at open {n}") }
    opened += Int(is_open)
  })
}

fn main() -> u8 {
  var verdicts: List<Bool> = [all_but_one_expire()]
  for seed in u64(1)..=story_count { verdicts.push(drawn_backlog(seed)) }
  if verdicts.has(false) { 1 } else { 0 }
}
