// Times a household's opens at a high limit, with nothing swept. It fails if they crawl.
import conntable { Config, Ipv4, Packet, Table }

const limit = 2s
const first_household = 0x6440_0001

fn four_households() -> Config {
  Config {
    capacity: 1_200_000,
    first_subscriber: Ipv4(first_household),
    subscriber_count: 4,
    public_addresses: List.filled_by(4, n => Ipv4.from_octets(203, 0, 113, u8(1 + n))),
    one_port_per_socket: true,
    port_rest: 120s,
  }
}

fn packet_to(peer: Int) -> Packet {
  Packet {
    protocol: :udp,
    source: Ipv4(first_household).at(5000),
    destination: Ipv4(u32(0x0b00_0000 + peer)).at(53),
  }
}

// Says whether so many opens are made within the limit, and gives up as soon as they aren't.
fn is_brisk(label: Str, count: Size, open: fn(Int)) -> Bool {
  start = Clock.monotonic()
  for n in 0..count {
    open(n)
    if Clock.monotonic() - start >= limit {
      Console.print("{label}: only {n} of {count} opens in {limit}")
      return false
    }
  }

  Console.print("{label}: {count} opens in {Clock.monotonic() - start}")
  true
}

fn all_but_one_expire() -> Bool {
  var table = Table.new(four_households(), [u8(7); 16])
  public = table.translate_outward(packet_to(0)).source
  for peer in 1..300_000 { _ = table.translate_outward(packet_to(peer)) }
  table.advance_to(200s)
  _ = table.translate_outward(packet_to(0))
  table.advance_to(301s)
  is_brisk("all but one expire", 2000, n => {
    sent = table.translate_outward(packet_to(300_000 + n)) catch why { panic("refused: {why}") }
    if sent.source != public { panic("{sent} isn't from the socket's port") }
  })
}

fn main() -> u8 {
  if all_but_one_expire() { 0 } else { 1 }
}
