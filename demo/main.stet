// Two households share one public address. It has only four ports, so the limit is soon reached.
import conntable { Config, Event, Ipv4, Outcome, Packet, PortRange, Table }

const ana = Ipv4.from_octets(100, 64, 0, 1)
const ben = Ipv4.from_octets(100, 64, 0, 2)
const server = Ipv4.from_octets(192, 0, 2, 9)
const stranger = Ipv4.from_octets(192, 0, 2, 66)

fn query(household: Ipv4, port: u16) -> Packet {
  Packet { protocol: :udp, source: household.at(port), destination: server.at(53) }
}

// Applies an event, and prints it beside its outcome.
fn show(edit table: Table, event: Event) -> ignorable Outcome {
  outcome = table.apply(event)
  asked = match event {
    :outward(packet) => "out   {packet}"
    :inward(packet) => "in    {packet}"
    :close(packet) => "close {packet}"
    :tick(now, dose) => "tick  to {now}, with a dose of {dose}"
  }

  answer = match outcome {
    :translated(packet) => "{packet}"
    :refused(why) => "refused: {why}"
    :closed(connection) => "freed {connection.public}"
    :swept(count) => "swept {count}"
  }

  Console.print("  {asked.pad_end(45)}{answer}")
  outcome
}

fn main() {
  config = Config {
    capacity: 100,
    first_subscriber: ana,
    subscriber_count: 2,
    public_addresses: [Ipv4.from_octets(203, 0, 113, 1)],
    ports: PortRange { first: 2000, last: 2003 },
  }

  var table = Table.new(config, Random.bytes(16))

  Console.print("The server's reply finds Ana, and a stranger's packet doesn't.")
  :translated(sent) = show(edit table, :outward(query(ana, 5001))) else panic("the table is empty")
  show(edit table, :inward(sent.reply()))
  show(edit table, :inward(Packet { ..sent.reply(), source: stranger.at(53) }))

  Console.print("Ana reaches her fair share of {table.port_limit} ports, which leaves Ben his.")
  show(edit table, :outward(query(ana, 5002)))
  show(edit table, :outward(query(ana, 5003)))
  show(edit table, :outward(query(ben, 5001)))

  Console.print("She closes one connection, and can open another.")
  show(edit table, :close(query(ana, 5002)))
  show(edit table, :outward(query(ana, 5003)))

  Console.print("After five idle minutes her first one is gone, even before it's swept.")
  show(edit table, :tick(5m, 0))
  show(edit table, :inward(sent.reply()))
  show(edit table, :tick(5m, 2))
  show(edit table, :tick(5m, 2))
}
