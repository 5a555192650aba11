// Times each call on a table in which every port of every public address is taken, and checks the
// answers as it goes. The argument is the number of public addresses, with 126 households on each.
import conntable { Config, Event, Ipv4, Outcome, Packet, Protocol, Table }
import random
import ./provider { secret }

const households_per_address = 126
const ports_per_protocol = 512  // The 64,512 ports of an address, divided among its households.
const port_limit = 2 * ports_per_protocol
const first_subscriber = 0x6440_0000
const first_public_address = 0xc612_0000
const dose = 16

type AddressCount = Int where 1 <= it <= 256

fn room_for_every_port(address_count: AddressCount) -> Config {
  subscriber_count = address_count * households_per_address
  Config {
    capacity: subscriber_count * port_limit,
    first_subscriber: Ipv4(first_subscriber),
    subscriber_count,
    public_addresses: List.filled_by(address_count, n => Ipv4(u32(first_public_address + n))),
    port_limit,
  }
}

// Returns a packet for each connection that the table can hold.
fn traffic(config: Config, edit rng: random.Rng) -> List<Packet> {
  List.filled_by(config.capacity, n => Packet {
    protocol: Protocol.all[n % 2],
    source: Ipv4(u32(first_subscriber + n / port_limit)).at(u16(1 + n % port_limit)),
    destination: Ipv4(u32.wrap(rng.next())).at(443),
  })
}

// Two tables get the same events: one singly, and one in bursts.
type Bench { single: Table, bursts: Table, rng: random.Rng }

// Prints the time for each event, when they come in a random order.
fn Bench.time(edit self, label: Str, take events: List<Event>, is_right: fn(Outcome) -> Bool) {
  @rng.shuffle(edit events)
  var wrong = 0
  start = Clock.monotonic()
  for event in events { wrong += Int(not is_right(@single.apply(event))) }
  middle = Clock.monotonic()
  @bursts.apply_all(events, (_, outcome) => { wrong += Int(not is_right(outcome)) })
  end = Clock.monotonic()

  if wrong > 0 { panic("{label}: {wrong} wrong outcomes") }
  print_row(label, per_event(middle - start, events.size), per_event(end - middle, events.size))
}

fn Bench.advance_to(edit self, now: Duration) {
  @single.advance_to(now)
  @bursts.advance_to(now)
}

// Returns the reply to a packet, having checked that it leads back to the sender.
fn Bench.checked_reply(edit self, packet: Packet) -> Packet {
  reply = @single.translate_outward(packet).reply()
  if @bursts.translate_inward(reply) != packet.reply() { panic("a reply went astray") }
  reply
}

fn per_event(total: Duration, count: Size) -> Text { "{total.micros() * 1000 / count} ns" }

fn print_row(label: Str, single: Str, bursts: Str) {
  Console.print(label.pad_end(34) + single.pad_start(9) + bursts.pad_start(11))
}

fn is_translated(outcome: Outcome) -> Bool { outcome is :translated(_) }

fn measure(address_count: AddressCount) {
  config = room_for_every_port(address_count)
  var rng = random.new(1)
  packets = traffic(config, edit rng)
  var bench = Bench { single: Table.new(config, secret), bursts: Table.new(config, secret), rng }
  Console.print("{config.subscriber_count} households, {config.capacity} connections")
  print_row("", "apply", "apply_all")

  outward = packets.map(packet => Event.outward(packet))
  bench.time("open", outward, is_translated)
  inward = packets.map(packet => Event.inward(bench.checked_reply(packet)))
  bench.time("outward", outward, is_translated)
  bench.time("inward", inward, is_translated)
  bench.advance_to(1s)
  bench.time("outward, first since a tick", outward, is_translated)
  bench.advance_to(2s)
  bench.time("inward, first since a tick", inward, is_translated)

  extra =
    packets.map(packet => Event.outward(Packet { ..packet, source: packet.source.address.at(0) }))
  bench.time("refuse at the limit", extra, outcome => outcome is :refused(:subscriber_at_limit))

  ticks = List.filled(config.capacity / dose, Event.tick(24h, dose))
  bench.time("sweep a dose of {dose}", ticks, outcome => outcome == :swept(dose))
}

fn requested_address_count() -> AddressCount? {
  match Env.args() {
    [] => 4
    [count] => AddressCount.of(try count.to_int())
    else => none
  }
}

fn main() -> u8 {
  address_count = requested_address_count() else {
    Log.line("usage: bench [PUBLIC_ADDRESSES], from 1 to 256")
    return 2
  }

  measure(address_count)
  0
}
