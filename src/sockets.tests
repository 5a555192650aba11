import random
import ./packets { Ipv4 }
import ./port_pool { PortRange }

// The smaller range gives the holders a perfect hash.
test "a socket has one port, and its newest connection's stamp, until its last one goes" (
  seed: u64,
) {
  config = Config {
    capacity: 40,
    first_subscriber: Ipv4(1),
    subscriber_count: 1,
    public_addresses: [Ipv4(8)],
    ports: PortRange { first: 60, last: each(u16(67), 200) },
  }

  (hasher, subscriber, pool) = (BucketHasher.new([u8.wrap(seed); 16]), Subscriber(0), u32(0))
  var entries = Entries.new(config, 40, :both_ends, hasher), rng = random.new(seed)
  var sockets = Sockets.new(config, 8, hasher, entries), ports = Ports.new(config, sockets.holders)
  var in_order = List<Slot>()
  for turn in 0..300 {
    source = Ipv4(1).at(u16(rng.below(8)))
    packet = Packet { protocol: :tcp, source, destination: Ipv4(0).at(u16(rng.below(3))) }
    use = Use { micros: 0, turn }
    if entries.find_outward(packet) is some(slot) {
      in_order.retain(other => other != slot)
      if rng.below(3) == 0 {
        sockets.renew(edit ports, edit entries, pool, slot, use)
        in_order.push(slot)
      } else {
        sockets.remove(edit ports, edit entries, subscriber, pool, slot)
      }
    } else {
      port = if sockets.find(packet) is some(holder) {
        sockets.holders.slots[holder].public_port()
      } else {
        config.ports.search(
          rng.next(),
          tried => ports.is_free(pool, tried),
          block => ports.has_free_in(pool, block),
        )
      }

      in_order.push(sockets.open(edit ports, edit entries, subscriber, pool, packet, port, use))
    }

    own = in_order.filter(slot => entries.connection(slot).inside == source)
    expect (sockets.find(packet) is none) == own.is_empty()
    if sockets.find(packet) is some(holder) {
      expect own.all(
        slot => entries.connection(slot).public == sockets.holders.connection(holder).public
      )
      expect sockets.holders.slots[holder].last_use == entries.slots[own[own.size - 1]].last_use
      expect sockets.oldest_on(holder, entries) == own[0]
    }

    stamps =
      sockets.holders.slots.filter(entry => not entry.is_vacant()).map(entry => entry.last_use.turn)
    expect ports.oldest_in(pool, sockets.holders)
        .map(holder => sockets.holders.slots[holder].last_use.turn)
      == stamps.min()
    expect sockets.oldest_in(pool, entries) == in_order.first()
    expect sockets.roster.count_of(subscriber) == stamps.size
  }
}
