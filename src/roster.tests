import random
import ./hashes { BucketHasher }
import ./packets { Ipv4 }

test "it finds the longest idle, as a subscriber's count goes over the limit and back" (seed: u64) {
  config = Config {
    capacity: 24,
    first_subscriber: Ipv4(1),
    subscriber_count: 2,
    public_addresses: [Ipv4(8)],
  }

  var entries = Entries.new(config, 24, :public_end, BucketHasher.new([u8.wrap(seed); 16]))
  var roster = Roster.new(config, u32(entries.slots.size), each(none, u32(0), 7, 9))
  var in_order = List<Slot>(), rng = random.new(seed)
  for turn in 0..400 {
    (number, protocol, port) = (u32(rng.below(2)), Protocol.all[rng.below(2)], rng.below(6))
    (subscriber, use) = (Subscriber(number), Use { micros: 0, turn })
    (inside, public) = (Ipv4(1 + number).at(u16(port)), Ipv4(8).at(u16(2000 + 2 * port + number)))
    connection = Connection { protocol, inside, public, remote: Ipv4(9).at(53) }
    if entries.find_outward(connection.outgoing()) is some(slot) {
      in_order.retain(other => other != slot)
      if rng.below(2) == 0 {
        roster.renew(subscriber, connection, slot, use)
        entries.set_last_use(slot, use)
        in_order.push(slot)
      } else {
        roster.remove(subscriber, connection, slot)
        entries.remove(slot)
      }
    } else {
      slot = entries.insert(connection, use)
      roster.add(subscriber, connection, slot, use)
      in_order.push(slot)
    }

    own = in_order.filter(slot => entries.slots[slot].inside().address == inside.address)
    expect roster.count_of(subscriber) == own.size
    expect roster.keeps_order_for(subscriber)
      == (roster.most_unordered is some(most) and own.size > most)
    expect roster.oldest_of(subscriber, protocol, entries)
      == own.first_where(slot => entries.slots[slot].protocol() == protocol)
  }
}
