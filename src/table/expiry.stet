// Whether a connection or a port has expired, and how to find one that has. Nothing here changes
// the table.
part of table

fn expiry_thresholds_at(now: Duration, config: Config) -> [Duration; protocol_count] {
  [now - config.timeout(:tcp), now - config.timeout(:udp)]
}

inline fn Table.is_too_old(self, use: Use, protocol: Protocol) -> Bool {
  use.micros <= @expiry_thresholds[Int(protocol)].micros()
}

// A vacant slot counts as expired.
inline fn Table.has_expired(self, slot: Slot) -> Bool {
  claim slot < @leases.size and result == (@leases[slot] is none) and result != @is_fresh(slot)

  entry = @entries.slots[slot]
  entry.is_vacant() or @is_too_old(entry.last_use, entry.protocol())
}

fn Table.unless_expired(self, found: Slot?) -> Slot? {
  claim result == if found is some(slot) and @leases[slot] is not none { found } else { none }

  if @has_expired(try found) { none } else { found }
}

inline fn Table.has_port_expired(self, holder: Slot) -> Bool {
  claim if @holders().stores(holder) { result == not @is_held(holder) }

  proof held_until_stamp_expires(self, holder)
  entry = @holders().slots[holder]
  @is_too_old(entry.last_use, entry.protocol())
}

// When an entry expires unless it's used first, in microseconds.
inline fn Table.entry_expiry(self, entry: Entry) -> Int {
  entry.last_use.micros + @config.timeout(entry.protocol()).micros()
}

// The same for a port's holder. With no holder, it's later than any time.
inline fn Table.holder_expiry(self, holder: Slot?) -> Int {
  claim if holder is some(slot) {
    not @holders().stores(slot) or result == @last_ending_on(slot)
  } else {
    result == not_free
  }

  @entry_expiry(@holders().slots[holder else return not_free])
}

// These two return the longest idle connection of a pool or a subscriber, if it has expired.
inline fn Table.oldest_expired_in(self, pool: u32) -> Slot? {
  claim @is_expired_in(result, :pool(pool), none)

  oldest = try if @sockets is some(sockets) {
    sockets.oldest_in(pool, @entries)
  } else {
    @ports.oldest_in(pool, @entries)
  }

  proof older_expires_first(self, oldest)
  if @has_expired(oldest) { oldest } else { none }
}

fn Table.oldest_expired_of(self, subscriber: Subscriber, protocol: Protocol) -> Slot? {
  claim @is_expired_in(result, :subscriber(u32(subscriber)), protocol)

  // While the sweeping keeps up, the whole pool has none.
  if @oldest_expired_in(pool_of(@config, subscriber, protocol)) is none { return none }
  oldest = try @roster.oldest_of(subscriber, protocol, @entries)
  proof port_has_one_holder(self, oldest)
  proof older_expires_first(self, oldest)
  if @has_expired(oldest) { oldest } else { none }
}

// These two do the same for the holders of their ports.
inline fn Table.expired_holder_in(self, pool: u32) -> Slot? {
  claim @is_expired_holder_in(result, :pool(pool), none)
  claim result is none or @holders().is_oldest_in(pool, result)

  oldest = try @ports.oldest_in(pool, @holders())
  proof older_port_expires_first(self, oldest)
  if @has_port_expired(oldest) { oldest } else { none }
}

fn Table.expired_holder_of(self, subscriber: Subscriber, protocol: Protocol) -> Slot? {
  claim @is_expired_holder_in(result, :subscriber(u32(subscriber)), protocol)

  // While the sweeping keeps up, the whole pool has none.
  if @expired_holder_in(pool_of(@config, subscriber, protocol)) is none { return none }
  oldest = try @holder_roster().oldest_of(subscriber, protocol, @holders())
  proof older_port_expires_first(self, oldest)
  if @has_port_expired(oldest) { oldest } else { none }
}

// Returns an expired connection that `remove_expired_before` has to remove ahead of this one.
inline fn Table.expired_before(self, slot: Slot) -> Slot? {
  proved require @entries.stores(slot)

  claim if result is some(oldest) {
    oldest != slot
      and @entries.stores(oldest)
      and @leases[oldest] is none
      and @is_next_to_go(oldest)
  } else {
    @is_next_to_go(slot)
  }

  proof port_has_one_holder(self, slot)
  if @rests is none { return none }
  sockets = try @sockets
  holder = try sockets.find(@entries.connection(slot).outgoing())
  prove holder == @holder_of(slot)
  oldest = try sockets.oldest_on(holder, @entries)
  proof older_expires_first(self, oldest)
  if oldest != slot and @has_expired(oldest) { oldest } else { none }
}

// Whether a slot was last used less than its protocol's timeout ago.
spec fn Table.is_fresh(self, slot: Slot) -> Bool {
  opaque

  if slot >= @entries.slots.size or @entries.slots[slot].is_vacant() { return false }
  idle = @now.micros() - @entries.slots[slot].last_use.micros
  match @entries.slots[slot].protocol() {
    :tcp => idle < @config.tcp_timeout.micros()
    :udp => idle < @config.udp_timeout.micros()
  }
}

// Whether a connection is stored in such a slot. It's a check on the lookups that needs no lease.
spec fn Table.has_fresh(self, connection: Connection) -> Bool {
  any slot: Slot {
    @entries.has_slot(slot) and @entries.connection(slot) == connection and @is_fresh(slot)
  }
}

// Whether this is the slot of one of a group's expired connections, or none if it has no such
// connection. Given a protocol, it leaves out those of the other.
spec fn Table.is_expired_in(self, found: Slot?, group: Group, protocol: Protocol?) -> Bool {
  if found is some(slot) {
    @entries.stores_in(group, slot) and @leases[slot] is none and @is_next_to_go(slot)
  } else {
    every slot in 0..@entries.slots.size {
      if @entries.stores_in(group, slot)
          and (protocol is none or @entries.connections[slot]?.protocol == protocol) {
        @leases[slot] is not none
      }
    }
  }
}

// The same for a holder, which has expired once all the connections on its port have.
spec fn Table.is_expired_holder_in(self, found: Slot?, group: Group, protocol: Protocol?) -> Bool {
  if found is some(holder) {
    @holders().stores_in(group, holder) and not @is_held(holder)
  } else {
    every holder in 0..@holders().slots.size {
      if @holders().stores_in(group, holder)
          and (protocol is none or @holders().connections[holder]?.protocol == protocol) {
        @is_held(holder)
      }
    }
  }
}
