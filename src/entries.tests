import random
import ./port_pool { PortPool, PortRange, block_of }

// The smaller capacity makes the pools share the buckets, where their ports collide.
test "it finds the oldest connection on a block of one pool's ports" (seed: u64) {
  capacity = each(u32(60), 600)
  config = Config {
    capacity,
    first_subscriber: Ipv4(1),
    subscriber_count: 2,
    public_addresses: [Ipv4(8), Ipv4(9)],
    ports: PortRange { first: 50, last: 140 },
  }

  var entries = Entries.new(config, capacity, :public_end, BucketHasher.new([u8.wrap(seed); 16]))
  var pools = List.filled(4, PortPool.new(config.ports)), rng = random.new(seed)
  var in_order = List<(Slot, Int, u16)>()
  for turn in 0..60 {
    pool = rng.below(4)
    (protocol, address) = (Protocol.all[pool % 2], config.public_addresses[pool / 2])
    port = config.ports.search(
      rng.next(),
      tried => pools[pool].is_free(tried),
      block => pools[pool].has_free_in(block),
    )
    pools[pool].acquire(port)
    inside = Ipv4(u32(1 + pool / 2)).at(port)
    connection = Connection { protocol, inside, public: address.at(port), remote: Ipv4(3).at(53) }
    in_order.push((entries.insert(connection, Use { micros: 0, turn }), pool, port))
    for block in 0..4 {
      expect entries.oldest_on(protocol, address, pools[pool].taken_in(block))
        == in_order
          .first_where(held => held.1 == pool and block_of(held.2) == block)
          .map(held => held.0)
    }
  }
}

test "connections can share a port, if the remote end is part of the key" (secret: [u8; 16]) {
  config = Config {
    capacity: 50,
    first_subscriber: Ipv4(1),
    subscriber_count: 1,
    public_addresses: [Ipv4(8)],
  }

  connections = List.filled_by(50, n => Connection {
    protocol: :udp,
    inside: Ipv4(1).at(5000),
    public: Ipv4(8).at(2000),
    remote: Ipv4(u32(n / 7)).at(u16(n % 7)),
  })

  var entries = Entries.new(config, 50, :both_ends, BucketHasher.new(secret)), slots = List<Slot>()
  for turn, connection in connections {
    slots.push(entries.insert(connection, Use { micros: 0, turn }))
  }

  for at, connection in connections {
    expect entries.find_inward(connection.incoming()) == slots[at]
    expect entries.find_outward(connection.outgoing()) == slots[at]
    entries.remove(slots[at])
    expect entries.find_inward(connection.incoming()) is none
  }
}
