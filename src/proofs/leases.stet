// How the table's leases and turns stay in step with its entries. None of it is run.
part of table

// Whether `leases` has just the stored connections that were used less than their timeout ago.
spec fn are_leased(
  leases: [Lease?],
  connections: [Connection?],
  uses: [Use?],
  config: Config,
  now: Int,
) -> Bool {
  leases.size == connections.size
    and uses.size == connections.size
    and every slot in 0..leases.size {
      if connections[slot] is some(connection)
          and uses[slot] is some(use)
          and now < expiry_of(config, connection, use.micros) {
        leases[slot] == Lease { connection, expiry: expiry_of(config, connection, use.micros) }
      } else {
        leases[slot] is none
      }
    }
}

// Whether turns were taken in order of time, and each last use is one of them.
spec fn are_turns_in_order(turn_times: [Int], uses: [Use?], now: Int) -> Bool {
  opaque

  (every turn in 0..turn_times.size {
    turn_times[turn] <= now and every earlier in 0..turn { turn_times[earlier] <= turn_times[turn] }
  })
    and every slot in 0..uses.size {
      if uses[slot] is some(use) {
        0 <= use.turn < turn_times.size and turn_times[use.turn] == use.micros
      }
    }
}

spec fn new_lease(config: Config, stored: Connection?, now: Duration) -> Lease? {
  connection = try stored
  Lease { connection, expiry: expiry_of(config, connection, now.micros()) }
}

spec fn Table.leases_renewing(self, slot: Int) -> [Lease?] {
  require 0 <= slot < @leases.size

  @leases.with_item_at(slot, new_lease(@config, @entries.connections[slot], @now))
}

// While a connection is live, so is each of its protocol that was used after it.
proof fn older_expires_first(table: Table, older: Int) {
  require table.entries.stores(older)

  claim every slot in 0..table.leases.size {
    if table.leases[older] is not none
        and table.entries.connections[slot]?.protocol == table.entries.connections[older]?.protocol
        and table.entries.slots[older].last_use.turn <= table.entries.slots[slot].last_use.turn {
      table.leases[slot] is not none
    }
  }
}

// A packet belongs to at most one live connection, so it doesn't matter how that's searched for.
proof fn finds_the_one(table: Table, direction: Direction, packet: Packet) {
  spec found = table.snapshot().find(direction, packet)

  claim every slot in 0..table.leases.size {
    if table.leases[slot] is some(lease) and carries(lease.connection, direction, packet) {
      found == lease.connection
    }
  }

  claim if found is some(connection) {
    table.snapshot().is_live(connection) and carries(connection, direction, packet)
  }
}

proof fn renews_one(before: Table, after: Table, slot: Int) {
  require after.config == before.config,
    after.now == before.now,
    identical(after.endings, before.endings),
    after.entries.stores(slot),
    slot < before.leases.size
  require before.leases[slot] is none
    or before.entries.connections[slot] == after.entries.connections[slot]
  require after.leases == before.leases.with_item_at(
    slot,
    new_lease(after.config, after.entries.connections[slot], after.now),
  )

  claim if after.entries.connections[slot] is some(connection) {
    before.snapshot().renews(connection, after.snapshot())
  }

  prove every other in 0..before.leases.size {
    other == slot or before.leases[other]?.connection != after.entries.connections[slot]
  }
}
