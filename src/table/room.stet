// How room is made for a new connection under each limit, or else why it's refused.
part of table

// The most of a subscriber's connections or ports that an open goes through, to find one that has
// expired. That takes some 50 µs. A subscriber may have more, so two things depend on it:
// - The roster keeps such a subscriber's connections in order, and then finds the longest idle
//   without going through them all.
// - Their sockets can't be kept in order, so at a higher port limit, those aren't searched at all.
const most_searched: u32 = 1024

// The roster keeps a subscriber's connections in order once there are more than this. Where nobody
// can have that many, it's none, so that no packet has to ask.
fn most_unordered_for(connection_limit: Size) -> u32? {
  if connection_limit > most_searched { most_searched } else { none }
}

// Where a limit is reached, an expired port or connection that counts against it gives way. So a
// refusal never depends on how much has been swept.
fn Table.make_room(edit self, subscriber: Subscriber, pool: u32, needs_port: Bool) fails Refusal {
  spec before = (old self).snapshot()
  spec own = Group.subscriber(u32(subscriber))

  claim @leases == old @leases and @has_added_none(old self)
  claim if needs_port and before.port_count(own) >= @port_limit {
    fails :subscriber_at_limit
  } else if before.live_count(own) >= @connection_limit {
    fails :too_many_connections
  } else if needs_port and before.port_count(:pool(pool)) >= @config.ports.count() {
    fails :no_free_port
  } else if before.live_count(:everyone) >= @config.capacity {
    fails :table_full
  } else {
    succeeds and @has_room_for(subscriber, needs_port)
  }

  if needs_port { @make_room_under_port_limit(subscriber) }
  spec with_port = self
  @make_room_under_connection_limit(subscriber)
  spec with_room = self
  if needs_port { @make_room_in_pool(pool) }
  proof live_are_stored(self, :everyone)
  if @entries.count == @config.capacity and @sweep(1) == 0 { fail :table_full }
  proof fewer_are_stored(self, with_port, own)
  proof fewer_are_stored(self, with_room, own)
}

inline fn Table.make_room_under_port_limit(edit self, subscriber: Subscriber) fails Refusal {
  spec own = Group.subscriber(u32(subscriber))

  claim @leases == old @leases and @has_added_none(old self)
  claim if @snapshot().port_count(own) >= @port_limit {
    fails :subscriber_at_limit
  } else {
    succeeds and @holder_count_in(own) < @port_limit
  }

  proof limits_hold(self, u32(subscriber))
  proof held_are_stored(self, own)
  if @holder_roster().count_of(subscriber) < @port_limit { return }

  // Searching the subscriber's ports removes the least, but over `most_searched` it would take too
  // long. The two ways give the same answer and leave different stored counts, which callers can
  // see.
  is_freed = if @port_limit <= most_searched {
    @free_oldest_expired_port_of(subscriber)
  } else {
    @remove_expired_until_port_is_free(subscriber)
  }

  if not is_freed { fail :subscriber_at_limit }
}

inline fn Table.make_room_under_connection_limit(edit self, subscriber: Subscriber) fails Refusal {
  spec own = Group.subscriber(u32(subscriber))

  claim @leases == old @leases and @has_added_none(old self)
  claim if @snapshot().live_count(own) >= @connection_limit {
    fails :too_many_connections
  } else {
    succeeds and @stored_count_in(own) < @connection_limit
  }

  proof limits_hold(self, u32(subscriber))
  has_room = @roster.count_of(subscriber) < @connection_limit or @remove_one_expired_of(subscriber)
  proof live_are_stored(self, own)
  if not has_room { fail :too_many_connections }
}

inline fn Table.make_room_in_pool(edit self, pool: u32) fails Refusal {
  claim @leases == old @leases and @has_added_none(old self)
  claim if @snapshot().port_count(:pool(pool)) >= @config.ports.count() {
    fails :no_free_port
  } else {
    succeeds
  }

  proof held_are_stored(self, :pool(pool))
  if not @ports.are_all_taken(pool, @holders()) { return }
  holder = @expired_holder_in(pool) else fail :no_free_port

  // An importer's proof needs this step.
  prove @snapshot().port_count(:pool(pool)) < @holder_count_in(:pool(pool))
  @free_port_if_expired(holder)
}

// Frees a subscriber's longest idle port that has expired, TCP before UDP. If there's none, it
// removes nothing and returns false.
inline fn Table.free_oldest_expired_port_of(edit self, subscriber: Subscriber) -> Bool {
  spec own = Group.subscriber(u32(subscriber))

  proved require @holder_count_in(own) == @port_limit

  claim @leases == old @leases and @has_added_none(old self)
  claim result == (@snapshot().port_count(own) < @port_limit)
  claim if result { @holder_count_in(own) < @port_limit }

  proof held_are_stored(self, own)
  holder =
    @expired_holder_of(subscriber, :tcp) else @expired_holder_of(subscriber, :udp) else return false
  proof one_slot_changes_counts(@holders().connections, @config, holder, none)
  @free_port_if_expired(holder)
}

// Removes a subscriber's expired connections until that frees a port, or else removes them all and
// returns false. With one port for each socket it may take many, but none is looked at again.
fn Table.remove_expired_until_port_is_free(edit self, subscriber: Subscriber) -> Bool {
  spec own = Group.subscriber(u32(subscriber))

  claim @leases == old @leases and @has_added_none(old self)
  claim result == (@snapshot().port_count(own) < @port_limit)
  claim if result { @holder_count_in(own) < @port_limit }

  while @holder_roster().count_of(subscriber) >= @port_limit {
    decreases @entries.count

    if not @remove_one_expired_of(subscriber) {
      // Nothing was removed, so they're still at the limit.
      prove @holder_count_in(own) >= @port_limit
      proof live_connections_hold_all(self, own)
      return false
    }
  }

  proof held_are_stored(self, own)
  true
}

spec fn Table.has_room_for(self, subscriber: Subscriber, needs_port: Bool) -> Bool {
  own = Group.subscriber(u32(subscriber))
  @entries.count < @config.capacity
    and @stored_count_in(own) < @connection_limit
    and (not needs_port or @holder_count_in(own) < @port_limit)
}
