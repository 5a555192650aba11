// How a connection leaves the table. Only `close` calls `remove` for a live one.
part of table

fn Table.remove(edit self, slot: Slot) -> ignorable Connection {
  proved require @entries.stores(slot) and @is_next_to_go(slot)

  claim (old @entries.connections)[slot] == result and @entries.count == old @entries.count - 1
  claim @entries.connections == (old @entries.connections).with_item_at(slot, none)
  claim @leases == (old @leases).with_item_at(slot, none)
  claim identical(@endings, (old self).endings_without(slot))
  claim @has_lost_at_most(old self, (old self).holder_of(slot))

  connection = @entries.connection(slot)
  (subscriber, pool) = owner_and_pool_of(@config, connection)
  proof one_slot_changes_counts(@entries.connections, @config, slot, none)
  @roster.prefetch(slot)

  // It ends now, unless it has already expired.
  ended = min(@now.micros(), @entry_expiry(@entries.slots[slot]))
  spec endings = @endings_without(slot)
  is_port_free = if edit @sockets is some(sockets) {
    sockets.remove(edit @ports, edit @entries, subscriber, pool, slot)
  } else {
    @ports.take_back(edit @entries, pool, slot)
    true
  }

  if edit @rests is some(rests) {
    if is_port_free { rests.start(pool, connection.public.port, ended) }
    proof one_has_ended(old self, rests.freed, slot, ended)
    proof removal_spares_closes(old self, rests.freed, slot, ended)
  }

  @roster.remove(subscriber, connection, slot)
  @endings = proof_only(endings)
  @leases = proof_only(@leases.with_item_at(slot, none))
  connection
}

fn Table.remove_if_expired(edit self, found: Slot?) -> ignorable Bool {
  proved require if found is some(slot) { @entries.stores(slot) and @is_next_to_go(slot) }

  claim result == (found is some(slot) and (old @leases)[slot] is none)
  claim before Table.remove(table, slot) { not table.is_fresh(slot) }
  claim @leases == old @leases and @entries.count == old @entries.count - Int(result)
  claim @entries.connections
    == if result and found is some(slot) {
      (old @entries.connections).with_item_at(slot, none)
    } else {
      old @entries.connections
    }

  claim @has_added_none(old self)
  claim if found is some(slot) { @has_lost_at_most(old self, (old self).holder_of(slot)) }
  claim result or @holders().connections == (old self).holders().connections

  slot = found else return false
  if not @has_expired(slot) { return false }
  @remove(slot)
  true
}

// A port rests from the end of the last connection to be removed from it. So before one is removed
// out of turn, those of its socket that ended before it have to go.
inline fn Table.remove_expired_before(edit self, slot: Slot) {
  proved require @entries.stores(slot)

  claim @leases == old @leases and @has_added_none(old self)
  claim @entries.stores(slot) and @is_next_to_go(slot)

  while @expired_before(slot) is some(oldest) {
    decreases @entries.count

    @remove_if_expired(oldest)
  }
}

fn Table.remove_one_expired_of(edit self, subscriber: Subscriber) -> Bool {
  claim @made_room(old self, :subscriber(u32(subscriber)), result)
  claim result or @holders().connections == (old self).holders().connections

  spec before = @entries.connections
  found = @oldest_expired_of(subscriber, :tcp) else @oldest_expired_of(subscriber, :udp)
  proof if found is some(slot) {
    one_slot_changes_counts(before, @config, slot, none)
  } else {
    live_are_stored(self, :subscriber(u32(subscriber)))
  }

  @remove_if_expired(found)
}

fn Table.remove_one_expired_in(edit self, pool: u32) -> Bool {
  claim @made_room(old self, :pool(pool), result)

  found = @oldest_expired_in(pool)
  proof if found is some(slot) {
    one_slot_changes_counts(@entries.connections, @config, slot, none)
  } else {
    live_are_stored(self, :pool(pool))
  }

  @remove_if_expired(found)
}

// Removes all the connections on a holder's port, or returns false if one of them is live.
fn Table.free_port_if_expired(edit self, holder: Slot) -> ignorable Bool {
  proved require @holders().stores(holder)

  claim result == not (old self).is_held(holder)
  claim @leases == old @leases and @has_added_none(old self)
  claim if result {
    @holders().connections == (old self).holders().connections.with_item_at(holder, none)
  }

  proof if @sockets is none { port_has_one_holder(self, holder) }
  if @sockets is none { return @remove_if_expired(holder) }
  if not @has_port_expired(holder) { return false }
  while @sockets is some(sockets) and sockets.oldest_on(holder, @entries) is some(slot) {
    invariant @leases == old @leases and @has_added_none(old self)
    invariant @has_lost_at_most(old self, holder)

    decreases @entries.count

    proof port_has_one_holder(self, slot)
    @remove_if_expired(slot)
  }

  true
}

// Whether no connection or holder has been stored since `before`, and no connection has ended.
spec fn Table.has_added_none(self, before: Table) -> Bool {
  are_among(@entries.connections, before.entries.connections)
    and are_among(@holders().connections, before.holders().connections)
    and identical(@endings, before.endings)
}

spec fn are_among(few: [Connection?], many: [Connection?]) -> Bool {
  few.size == many.size
    and every slot in 0..few.size { few[slot] is none or few[slot] == many[slot] }
}

// Whether the holders are as they were `before`, except that this one may have gone.
spec fn Table.has_lost_at_most(self, before: Table, holder: Int) -> Bool {
  0 <= holder < before.holders().connections.size
    and (@holders().connections == before.holders().connections
      or @holders().connections == before.holders().connections.with_item_at(holder, none))
}

// Whether the only change since `before` is that this many expired connections were removed.
spec fn Table.has_swept(self, before: Table, count: Int) -> Bool {
  @leases == before.leases
    and @has_added_none(before)
    and @entries.count == before.entries.count - count
}

// Whether one of a group's expired connections was removed, or else it has none.
spec fn Table.made_room(self, before: Table, group: Group, removed: Bool) -> Bool {
  @has_swept(before, Int(removed))
    and @stored_count_in(group) == before.stored_count_in(group) - Int(removed)
    and (removed or @snapshot().live_count(group) == @stored_count_in(group))
    and (removed or every slot in 0..@leases.size {
      if @entries.stores_in(group, slot) { @leases[slot] is not none }
    })
}

spec fn Table.has_no_expired_before(self, pool: Int) -> Bool {
  every slot in 0..@leases.size {
    if @entries.connections[slot] is some(connection)
        and @config.pool_of(connection.inside.address, connection.protocol) < pool {
      @leases[slot] is not none
    }
  }
}
