// Times each call on a table in which every port of every public address is taken, and checks the
// answers as it goes. The argument is the number of public addresses, with 126 households on each.
import conntable { Config, Ipv4, Packet, Protocol, Table }
import random

const households_per_address = 126
const ports_per_protocol = 512  // The 64,512 ports of an address, divided among its households.
const port_limit = 2 * ports_per_protocol
const first_subscriber = 0x6440_0000
const first_public_address = 0xc612_0000

type AddressCount = Int where 1 <= it <= 256

fn provider(address_count: AddressCount) -> Config {
  subscriber_count = address_count * households_per_address
  Config {
    capacity: subscriber_count * port_limit,
    first_subscriber: Ipv4(first_subscriber),
    subscriber_count,
    public_addresses: List.filled_by(address_count, n => Ipv4(u32(first_public_address + n))),
    port_limit,
  }
}

// Returns a packet for each connection that the table can hold.
fn traffic(config: Config, edit rng: random.Rng) -> List<Packet> {
  List.filled_by(config.capacity, n => Packet {
    protocol: Protocol.all[n % 2],
    source: Ipv4(u32(first_subscriber + n / port_limit)).at(u16(1 + n % port_limit)),
    destination: Ipv4(u32.wrap(rng.next())).at(443),
  })
}

fn time(label: Str, count: Size, work: fn()) {
  start = Clock.monotonic()
  work()
  nanoseconds = (Clock.monotonic() - start).micros() * 1000 / count
  Console.print("{label.pad_end(40)}{"{nanoseconds}".pad_start(5)} ns")
}

fn measure(address_count: AddressCount) {
  config = provider(address_count)
  count = config.capacity
  var table = Table.new(config, [7; 16]), rng = random.new(1)
  var packets = traffic(config, edit rng)
  Console.print("{config.subscriber_count} households, {count} connections")

  rng.shuffle(edit packets)
  time("open", count, () => send_all(edit table, packets))
  var replies = checked_replies(edit table, packets)

  for is_new_tick in [false, true] {
    note = if is_new_tick { "first packet in a tick" } else { "later packet in a tick" }
    rng.shuffle(edit packets)
    rng.shuffle(edit replies)
    if is_new_tick { table.advance_to(1s) }
    time("outward, {note}", count, () => send_all(edit table, packets))
    if is_new_tick { table.advance_to(2s) }
    time("inward, {note}", count, () => {
      for reply in replies {
        _ = table.translate_inward(reply) catch _ { panic("a reply was lost") }
      }
    })
  }

  time("refuse a subscriber at the limit", count, () => {
    for packet in packets {
      one_more = Packet { ..packet, source: packet.source.address.at(0) }
      if table.apply(:outward(one_more)) is not :refused(:subscriber_at_limit) {
        panic("a subscriber passed the limit")
      }
    }
  })

  table.advance_to(24h)
  time("sweep, for each connection", count, () => {
    while table.sweep(64) == 64 {}
  })

  if table.stored_count() > 0 { panic("an expired connection wasn't swept") }
}

fn send_all(edit table: Table, packets: [Packet]) {
  for packet in packets {
    _ = table.translate_outward(packet) catch _ { panic("a packet that had room was refused") }
  }
}

// Returns a reply to each packet, having checked that it leads back to the sender.
fn checked_replies(edit table: Table, packets: [Packet]) -> List<Packet> {
  packets.map(packet => {
    reply = table.translate_outward(packet).reply()
    if table.translate_inward(reply) != packet.reply() { panic("a reply went astray") }
    reply
  })
}

fn requested_address_count() -> AddressCount? {
  match Env.args() {
    [] => 4
    [count] => AddressCount.of(try count.to_int())
    else => none
  }
}

fn main() -> u8 {
  address_count = requested_address_count() else {
    Log.line("usage: bench [PUBLIC_ADDRESSES], from 1 to 256")
    return 2
  }

  measure(address_count)
  0
}
