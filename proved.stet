// The spec's promises, in terms of the public calls alone. These claims don't use the words of
// src/rules.stet, so they don't share its mistakes. This file is only here for its proofs.
import ./conntable { Endpoint, Event, Packet, Table }
import ./src/table {
  close_frees_its_port, events_spare_others, found_is_on_a_public_address, later_port_waits,
  port_stays_free, lookups_follow_leases, ports_follow_sockets,
}

// Whichever lookup finds a connection, the other one finds it too.
pub proof fn lookups_agree(table: Table, packet: Packet) {
  claim if table.find_outward(packet) is some(found) {
    table.find_inward(found.incoming()) == found
  }

  claim if table.find_inward(packet) is some(found) {
    table.find_outward(found.outgoing()) == found
  }
}

// No two live connections share an outside key.
pub proof fn outside_keys_differ(table: Table, first: Packet, second: Packet) {
  claim if first != second
      and table.find_outward(first) is some(one)
      and table.find_outward(second) is some(other) {
    one.protocol != other.protocol
      or one.public != other.public
      or (table.config.one_port_per_socket and one.remote != other.remote)
  }
}

// With the setting on, a socket's live connections all have one port, which no other socket has.
pub proof fn each_socket_has_one_port(table: Table, first: Packet, second: Packet) {
  claim if table.config.one_port_per_socket
      and first.protocol == second.protocol
      and table.find_outward(first) is some(one)
      and table.find_outward(second) is some(other) {
    (first.source == second.source) == (one.public == other.public)
  }

  if table.find_outward(first) is some(one) and table.find_outward(second) is some(other) {
    ports_follow_sockets(table, one, other)
  }
}

// A socket that holds a port reaches any new peer from that port, and is never short of one.
pub fn socket_keeps_its_port(edit table: Table, packet: Packet, peer: Endpoint) -> Bool {
  claim result

  held = table.find_outward(packet) else return true
  if not table.config.one_port_per_socket { return true }
  next = Packet { ..packet, destination: peer }
  proof lookups_follow_leases(table, packet)
  proof lookups_follow_leases(table, next)
  sent = table.translate_outward(next) catch why {
    return why is :too_many_connections | :table_full
  }

  proof lookups_follow_leases(table, packet)
  proof lookups_follow_leases(table, next)
  proof each_socket_has_one_port(table, packet, next)
  sent.source == held.public
}

// No packet goes out from 0.0.0.0 or from a subscriber's address, where no reply would come.
pub fn source_can_be_answered(edit table: Table, packet: Packet) -> Bool {
  claim result

  sent = table.translate_outward(packet) catch _ { return true }

  // Its source is a live connection's public end, whether that's old or new.
  proof found_is_on_a_public_address(old table, packet)
  proof found_is_on_a_public_address(table, packet)
  source = Int(u32(sent.source.address))
  first = Int(u32(table.config.first_subscriber))
  source != 0 and not first <= source < first + table.config.subscriber_count
}

// The reply to a packet that went out gets in, and goes to its sender.
pub fn reply_comes_back(edit table: Table, packet: Packet) -> Bool {
  claim result

  sent = table.translate_outward(packet) catch _ { return true }
  reply = Packet { protocol: sent.protocol, source: sent.destination, destination: sent.source }
  proof lookups_follow_leases(old table, packet)
  proof lookups_follow_leases(table, packet)
  proof lookups_follow_leases(table, reply)
  received = table.translate_inward(reply) catch _ { return false }
  received == Packet { ..reply, destination: packet.source }
}

// Only its own close, or the passing of time, ends a connection or changes its port.
pub fn nobody_is_evicted(edit table: Table, packet: Packet, event: Event) -> Bool {
  claim result

  connection = table.find_outward(packet) else return true
  if event == :close(packet) or (event is :tick(time, _) and time > table.now) { return true }
  _outcome = table.apply(event)
  proof events_spare_others(old table, packet, event, _outcome, table)
  table.find_outward(packet) == connection
}

// After its last packet, a connection is found and lets replies in for just as long as its timeout.
pub fn expires_on_time(edit table: Table, packet: Packet, later: Duration, dose: Size) -> Bool {
  claim result

  reply = (table.translate_outward(packet) catch _ { return true }).reply()
  proof lookups_follow_leases(old table, packet)
  proof lookups_follow_leases(table, packet)
  used = table.now
  timeout = if packet.protocol == :tcp {
    table.config.tcp_timeout
  } else {
    table.config.udp_timeout
  }

  table.advance_to(later)
  table.sweep(dose)
  proof lookups_follow_leases(table, packet)
  proof lookups_follow_leases(table, reply)
  is_live = table.now.micros() - used.micros() < timeout.micros()
  (table.find_outward(packet) is not none) == is_live
    and (table.find_inward(reply) is not none) == is_live
    and (table.apply(:inward(reply)) is :translated(_)) == is_live
}

// Of two connections of one address and protocol, the one that's closed later doesn't have its port
// given to another subscriber during its rest, while the other's is free.
pub fn closed_port_rests(
  edit table: Table,
  packets: [Packet; 3],
  times: [Duration; 2],
  dose: Size,
) -> Bool {
  claim result

  rest = table.config.port_rest else return true
  if table.config.one_port_per_socket { return true }
  first = table.close(packets[0]) else return true
  first_closed = table.now
  proof close_frees_its_port(old table, packets[0], table)
  spec after_first = table
  table.advance_to(times[0])
  proof port_stays_free(after_first, table, first, first_closed)

  spec before_second = table
  second = table.close(packets[1]) else return true
  second_closed = table.now
  proof close_frees_its_port(before_second, packets[1], table)

  // The second close leaves the first port alone.
  proof port_stays_free(before_second, table, first, first_closed)
  spec after_second = table
  table.advance_to(times[1])
  table.sweep(dose)

  // Both ports are still free, and have been since their closes.
  proof port_stays_free(after_second, table, first, first_closed)
  proof port_stays_free(after_second, table, second, second_closed)

  if first.protocol != second.protocol or first.public.address != second.public.address {
    return true
  }

  if first_closed == second_closed or table.now - second_closed >= rest { return true }
  if packets[2].source.address == second.inside.address { return true }
  spec before_next = table
  sent = table.translate_outward(packets[2]) catch _ { return true }
  proof later_port_waits(
    before_next,
    packets[2],
    sent,
    table,
    first,
    first_closed,
    second,
    second_closed,
  )
  sent.protocol != second.protocol or sent.source != second.public
}
