// How room is made for a new connection under each limit, or else why it's refused.
part of table

// The most of a subscriber's connections or ports that an open goes through, to find one that has
// expired. That takes some 50 µs.
const most_searched: u32 = 1024

// Where a limit is reached, an expired port or connection that counts against it gives way. So a
// refusal never depends on how much has been swept.
fn Table.make_room(edit self, subscriber: Subscriber, pool: u32, needs_port: Bool) fails Refusal {
  spec before = (old self).snapshot()
  spec own = Group.subscriber(u32(subscriber))

  claim @leases == old @leases and @has_added_none(old self)
  claim if needs_port and before.port_count(own) >= @port_limit {
    fails :subscriber_at_limit
  } else if before.live_count(own) >= @connection_limit {
    fails :too_many_connections
  } else if needs_port and before.port_count(:pool(pool)) >= @config.ports.count() {
    fails :no_free_port
  } else if before.live_count(:everyone) >= @config.capacity {
    fails :table_full
  } else {
    succeeds and @has_room_for(subscriber, needs_port)
  }

  if needs_port and not @find_port_for(subscriber) { fail :subscriber_at_limit }
  spec with_port = self
  if not @find_room_for(subscriber) { fail :too_many_connections }
  spec with_room = self
  if needs_port and not @find_port_in(pool) { fail :no_free_port }
  proof live_are_stored(self, :everyone)
  if @entries.count == @config.capacity and @sweep(1) == 0 { fail :table_full }
  proof fewer_are_stored(self, with_port, own)
  proof fewer_are_stored(self, with_room, own)
}

// Each of these three returns whether there's room under one limit, and makes some if it can.
inline fn Table.find_port_for(edit self, subscriber: Subscriber) -> Bool {
  spec own = Group.subscriber(u32(subscriber))

  claim @leases == old @leases and @has_added_none(old self)
  claim result == (@snapshot().port_count(own) < @port_limit)
  claim if result { @holder_count_in(own) < @port_limit }

  proof limits_hold(self, u32(subscriber))
  proof held_are_stored(self, own)
  if @holder_roster().count_of(subscriber) < @port_limit { return true }
  if @port_limit > most_searched { return @remove_expired_for_port(subscriber) }
  holder =
    @expired_holder_of(subscriber, :tcp) else @expired_holder_of(subscriber, :udp) else return false
  proof one_slot_changes_counts(@holders().connections, @config, holder, none)
  @free_port_if_expired(holder)
}

// Removes a subscriber's expired connections until they're under the port limit, or returns false.
// With one port for each socket it may take many, but none of them has to be looked at again.
fn Table.remove_expired_for_port(edit self, subscriber: Subscriber) -> Bool {
  spec own = Group.subscriber(u32(subscriber))

  claim @leases == old @leases and @has_added_none(old self)
  claim result == (@snapshot().port_count(own) < @port_limit)
  claim if result { @holder_count_in(own) < @port_limit }

  while @holder_roster().count_of(subscriber) >= @port_limit {
    decreases @entries.count

    if not @remove_one_expired_of(subscriber) {
      // Nothing was removed, so they're still at the limit.
      prove @holder_count_in(own) >= @port_limit
      proof live_connections_hold_all(self, own)
      return false
    }
  }

  proof held_are_stored(self, own)
  true
}

inline fn Table.find_room_for(edit self, subscriber: Subscriber) -> Bool {
  spec own = Group.subscriber(u32(subscriber))

  claim @leases == old @leases and @has_added_none(old self)
  claim result == (@snapshot().live_count(own) < @connection_limit)
  claim if result { @stored_count_in(own) < @connection_limit }

  proof limits_hold(self, u32(subscriber))
  has_room = @roster.count_of(subscriber) < @connection_limit or @remove_one_expired_of(subscriber)
  proof live_are_stored(self, own)
  has_room
}

inline fn Table.find_port_in(edit self, pool: u32) -> Bool {
  claim @leases == old @leases and @has_added_none(old self)
  claim result == (@snapshot().port_count(:pool(pool)) < @config.ports.count())

  proof held_are_stored(self, :pool(pool))
  if not @ports.are_all_taken(pool, @holders()) { return true }
  holder = @expired_holder_in(pool) else return false

  // An importer's proof needs this step.
  prove @snapshot().port_count(:pool(pool)) < @holder_count_in(:pool(pool))
  @free_port_if_expired(holder)
}

spec fn Table.has_room_for(self, subscriber: Subscriber, needs_port: Bool) -> Bool {
  own = Group.subscriber(u32(subscriber))
  @entries.count < @config.capacity
    and @stored_count_in(own) < @connection_limit
    and (not needs_port or @holder_count_in(own) < @port_limit)
}
