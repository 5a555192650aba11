// Which subscriber and pool a connection belongs to, and which entry holds its port.
part of table

fn subscriber_at(config: Config, address: Ipv4) -> Subscriber? {
  position = try u32(address).checked_sub(u32(config.first_subscriber))
  if position < config.subscriber_count { Subscriber(position) } else { none }
}

fn pool_of(config: Config, subscriber: Subscriber, protocol: Protocol) -> u32 {
  address_index = u32(subscriber) % u32(config.public_addresses.size)
  u32(address_index * protocol_count + Int(protocol))
}

inline fn owner_and_pool_of(config: Config, connection: Connection) -> (Subscriber, u32) {
  claim u32(result.0) == config.number_of(connection.inside.address)
  claim result.1 == config.pool_of(connection.inside.address, connection.protocol)

  owner = subscriber_at(config, connection.inside.address)
    else panic("only a subscriber opens a connection")
  (owner, pool_of(config, owner, connection.protocol))
}

// The entries that hold the ports, each stamped with its port's last use.
inline fn holders_of(sockets: Box<Sockets>?, entries: Entries) -> read Entries {
  if sockets is some(own) { own.holders } else { entries }
}

inline fn Table.holders(self) -> read Entries { holders_of(@sockets, @entries) }

inline fn Table.holder_roster(self) -> read Roster {
  if @sockets is some(sockets) { sockets.roster } else { @roster }
}

// The slot of the holder of a stored connection's port, and of a holder's newest connection.
spec fn Table.holder_of(self, slot: Int) -> Int {
  if @sockets is some(sockets) { sockets.holder_of(slot) } else { slot }
}

spec fn Table.newest_of(self, holder: Int) -> Int {
  if @sockets is some(sockets) { sockets.newest_of(holder) } else { holder }
}

// Whether a live connection is on a stored holder's port.
spec fn Table.is_held(self, holder: Int) -> Bool {
  0 <= holder < @holders().connections.size
    and @holders().connections[holder] is some(stored)
    and use_port_of(@leases, stored)
}
