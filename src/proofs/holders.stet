// How each port's holder stays in step with the connections on that port. None of it is run.
part of table

// Each connection's port has one holder, which is stamped as the newest connection on it.
proof fn holders_follow_connections(table: Table) {
  spec holders = table.holders()

  claim holders.layout.config == table.config and holders.layout.outside_key == :public_end
  claim every slot in 0..table.leases.size {
    if table.entries.connections[slot] is some(connection) {
      holder = table.holder_of(slot)
      holders.stores(holder)
        and holders.connections[holder] is some(stored)
        and stored == Connection { ..connection, remote: stored.remote }
        and table.entries.turn_of(slot) <= holders.turn_of(holder)
    }
  }

  claim every holder in 0..holders.slots.size {
    if holders.stores(holder) {
      newest = table.newest_of(holder)
      table.entries.stores(newest)
        and table.holder_of(newest) == holder
        and table.entries.uses[newest] == holders.uses[holder]
    }
  }
}

// The connections on a port are those of one holder.
proof fn port_has_one_holder(table: Table, slot: Int) {
  require table.entries.stores(slot)

  claim every other in 0..table.leases.size {
    if table.entries.connections[slot] is some(own)
        and table.entries.connections[other] is some(stored) {
      share_a_port(own, stored) == (table.holder_of(other) == table.holder_of(slot))
        and share_a_port(own, stored)
          == (port_of(table.config, own) == port_of(table.config, stored))
        and (not share_a_port(own, stored) or own.inside == stored.inside)
    }
  }

  holders_follow_connections(table)
}

proof fn held_until_stamp_expires(table: Table, holder: Int) {
  spec holders = table.holders()

  claim if holders.stores(holder) {
    newest = table.newest_of(holder)
    table.entries.stores(newest)
      and table.is_held(holder) == (table.leases[newest] is not none)
      and table.entries.slots[newest].last_use == holders.slots[holder].last_use
      and table.entries.connections[newest]?.protocol == holders.connections[holder]?.protocol
  }

  holders_follow_connections(table)
  if holders.stores(holder) and holders.connections[holder] is some(stored) {
    newest = table.newest_of(holder)
    prove every slot in 0..table.leases.size {
      if table.leases[slot] is some(lease) and share_a_port(lease.connection, stored) {
        table.leases[newest] is not none
      }
    } by {
      prove table.holder_of(slot) == holder
      older_expires_first(table, slot)
    }
  }
}

// While a port is held, so is each of its protocol that was used after it.
proof fn older_port_expires_first(table: Table, older: Int) {
  spec holders = table.holders()

  require holders.stores(older)

  claim every holder in 0..holders.slots.size {
    if table.is_held(older)
        and holders.connections[holder]?.protocol == holders.connections[older]?.protocol
        and holders.slots[older].last_use.turn <= holders.slots[holder].last_use.turn {
      table.is_held(holder)
    }
  } by {
    held_until_stamp_expires(table, older)
    held_until_stamp_expires(table, holder)
    older_expires_first(table, table.newest_of(older))
  }
}

// A socket holds a port just when its holder is stored and hasn't expired.
proof fn socket_is_held(table: Table, packet: Packet) {
  spec holders = table.holders()

  claim every holder in 0..holders.slots.size {
    if table.config.one_port_per_socket
        and holders.connections[holder]?.outgoing() == without_remote(packet) {
      table.is_held(holder) == table.snapshot().holds_a_port(packet)
    }
  }

  claim if table.snapshot().holds_a_port(packet) { holders.has_sender_of(without_remote(packet)) }

  prove every slot in 0..table.leases.size {
    if table.config.one_port_per_socket and table.leases[slot] is some(lease) {
      holders.stores(table.holder_of(slot))
        and holders.connections[table.holder_of(slot)]
          == Connection { ..lease.connection, remote: nowhere }
    }
  }
}
