#!/bin/sh
# Releases and runs a new program that relies on a claim of each of the table's calls. With no cache
# this takes minutes, so run it by hand, from the project's top, after changing a claim or a proof.
set -e
. test/support/new-importer.sh
cat > src/main.stet <<'END'
import net/conntable { Config, Connection, Event, Ipv4, Outcome, Packet, Table }

fn new_table(config: Config) -> Table {
  claim if succeeds { result.stored_count() == 0 and result.config == config }

  Table.new(config, [u8(7); 16])
}

fn share(config: Config) -> Size {
  claim result * config.subscriber_count <= config.capacity

  config.fair_share()
}

fn send(edit table: Table, packet: Packet) -> Packet {
  claim if succeeds { result.destination == packet.destination }

  table.translate_outward(packet)
}

fn receive(edit table: Table, packet: Packet) -> Packet {
  claim succeeds == ((old table).find_inward(packet) is not none)

  table.translate_inward(packet)
}

fn lookups_agree(table: Table, packet: Packet) -> Bool {
  claim result

  found = table.find_outward(packet) else return true
  table.find_inward(found.incoming()) == found
}

fn hang_up(edit table: Table, packet: Packet) -> Connection? {
  claim result == (old table).find_outward(packet)

  table.close(packet)
}

fn tidy(edit table: Table, time: Duration) -> Size {
  claim result <= 16 and table.now >= time

  table.advance_to(time)
  table.sweep(16)
}

fn tick(edit table: Table, time: Duration) -> Outcome {
  claim result is :swept(count) and count <= 16

  table.apply(:tick(time, 16))
}

fn replay(edit table: Table, events: [Event]) -> List<Outcome> {
  claim result.size == events.size

  var outcomes = List<Outcome>()
  table.apply_all(events, (_, outcome) => outcomes.push(outcome))
  outcomes
}

fn main() {
  household = Ipv4.from_octets(100, 64, 0, 1)
  config = Config {
    capacity: 100,
    first_subscriber: household,
    subscriber_count: 4,
    public_addresses: [Ipv4.from_octets(203, 0, 113, 1)],
  }

  var table = new_table(config)
  query = Packet { protocol: :udp, source: household.at(5000), destination: Ipv4(9).at(53) }
  sent = send(edit table, query)
  Console.print("{share(config)} {receive(edit table, sent.reply())}")
  Console.print("{lookups_agree(table, query)}")
  Console.print("{hang_up(edit table, query) is not none}")
  Console.print("{replay(edit table, [:outward(query)]).size}")
  Console.print("{tidy(edit table, 1m)}")
  Console.print("{tick(edit table, 5m)}")
}
END
stet release
out/main > "$folder/printed.txt"
diff - "$folder/printed.txt" <<'END'
25 udp 0.0.0.9:53 > 100.64.0.1:5000
true
true
1
0
swept(1)
END
