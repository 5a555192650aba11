// How a packet that has no connection opens one.
part of table

// Opens a connection for a packet that has none stored, and returns its slot. A refusal changes no
// live connection, though expired ones may have been removed by then.
fn Table.open(edit self, packet: Packet) -> Slot fails Refusal {
  spec refusal = (old self).snapshot().refusal(packet)

  proved require every slot in 0..@entries.slots.size {
    if @entries.connections[slot] is some(stored) { stored.outgoing() != packet }
  }

  claim identical(@endings, old @endings)
  claim if fails why {
    refusal == why and @leases == old @leases and identical(@closes, old @closes)
  }

  claim if succeeds {
    (old self).snapshot().has_picked_well(packet, @entries.connections, result)
  }

  claim if succeeds {
    refusal is none
      and @entries.stores(result)
      and (old @leases)[result] is none
      and @entries.connections[result] is some(connection)
      and connection.outgoing() == packet
      and @leases == (old @leases).with_item_at(result, new_lease(@config, connection, @now))
      and identical(@closes, (old @closes).without(port_of(@config, connection)))
  }

  subscriber = subscriber_at(@config, packet.source.address) else fail :not_a_subscriber
  pool = pool_of(@config, subscriber, packet.protocol)
  prove pool == @config.pool_of(packet.source.address, packet.protocol)
  held = @keep_port(packet)
  @make_room(subscriber, pool, held is none)
  spec with_room = self
  port = held else @take_port(packet, subscriber, pool)
  proof fewer_are_stored(self, with_room, :subscriber(u32(subscriber)))
  proof fewer_are_stored(self, with_room, :everyone)
  proof live_are_stored(self, :everyone)
  proof live_are_stored(with_room, :everyone)
  @store(packet, subscriber, pool, port, is_new_port: held is none)
}

// Returns the port that a packet's socket holds. If that has expired, it's freed like any other.
inline fn Table.keep_port(edit self, packet: Packet) -> u16? {
  claim (result is not none) == (old self).snapshot().holds_a_port(packet)
  claim result is not none or @has_no_holder_for(packet)
  claim @leases == old @leases and @has_added_none(old self)

  proof socket_is_held(self, packet)
  holder = try @sockets?.find(packet)
  if @free_port_if_expired(holder) { none } else { @holders().slots[holder].public_port() }
}

// Gives a new connection a slot on this port, once there's room for it. The port is free if it's
// new, and otherwise the socket holds it.
inline fn Table.store(
  edit self,
  packet: Packet,
  subscriber: Subscriber,
  pool: u32,
  port: u16,
  is_new_port: Bool,
) -> Slot {
  proved require @config.is_subscriber(packet.source.address)
    and u32(subscriber) == @config.number_of(packet.source.address)
  proved require pool == @config.pool_of(packet.source.address, packet.protocol)
  proved require is_new_port != @snapshot().holds_a_port(packet)
    and @has_room_for(subscriber, is_new_port)
  proved require not is_new_port
    or (@has_no_holder_for(packet)
      and @snapshot().may_pick(packet.source.address, Port { pool, number: port }))
  proved require every slot in 0..@entries.slots.size {
    if @entries.connections[slot] is some(stored) { stored.outgoing() != packet }
  }

  claim @entries.stores(result)
    and (old @leases)[result] is none
    and @entries.connections[result] is some(connection)
    and connection.outgoing() == packet
    and @leases == (old @leases).with_item_at(result, new_lease(@config, connection, @now))
    and identical(@closes, (old @closes).without(port_of(@config, connection)))

  claim (old self).snapshot().has_picked_well(packet, @entries.connections, result)

  proof socket_is_held(self, packet)
  spec before = @entries.connections
  spec holders_before = @holders().connections
  use = next_use(edit @turn_count, edit @turn_times, @now)
  slot = if edit @sockets is some(sockets) {
    sockets.open(edit @ports, edit @entries, subscriber, pool, packet, port, use)
  } else {
    @ports.give(edit @entries, pool, packet, port, use)
  }

  connection = @entries.connection(slot)
  proof one_more_is_within(@connection_limit, before, @entries.connections, @config, slot)
  proof if is_new_port {
    holder = if @sockets is some(sockets) { sockets.holder_of(slot) } else { slot }
    holders = holders_of(@sockets, @entries).connections
    one_more_is_within(@port_limit, holders_before, holders, @config, holder)
  }

  @roster.add(subscriber, connection, slot, use)
  if edit @rests is some(rests) {
    if is_new_port { rests.end(pool, port) }
    proof one_more_will_end(old self, rests.freed, @entries, slot, packet, use)
    proof if is_new_port {
      port_is_given_out(old self, rests, port_of(@config, connection))
    } else {
      shared_port_is_taken(old self, @entries, slot, packet, use)
      taken_port_has_no_close(old self, port_of(@config, connection))
    }
  }

  @closes = proof_only(@closes.without(port_of(@config, connection)))
  @leases = proof_only(@leases.with_item_at(slot, new_lease(@config, connection, @now)))
  slot
}

// Whether no holder is stored for a packet's socket, even an expired one.
spec fn Table.has_no_holder_for(self, packet: Packet) -> Bool {
  @sockets is none or not @holders().has_sender_of(without_remote(packet))
}

// Whether the rules let a packet have the port of the connection in this slot.
spec fn Snapshot.has_picked_well(
  self,
  packet: Packet,
  connections: [Connection?],
  slot: Int,
) -> Bool {
  @holds_a_port(packet)
    or (0 <= slot < connections.size
      and connections[slot] is some(opened)
      and @may_pick(packet.source.address, port_of(@config, opened)))
}
