// How a packet finds its connection and keeps it alive. A guess at its slot is tried first, and a
// search is only made if that's wrong.
part of table

// A guess is nearly always the packet's slot if it has one, but it may be any number.
inline fn Table.translate_outward_at(edit self, packet: Packet, guess: Int) -> Packet
    fails Refusal {
  spec before = (old self).snapshot()

  claim if succeeds {
    before.allows_outward(packet, :translated(result), @snapshot())
  }

  claim if fails why { before.allows_outward(packet, :refused(why), @snapshot()) }

  if @entries.has_slot(guess) and @entries.slots[guess].sends(packet) {
    proof finds_the_one(self, :outward, packet)
    source =
      @entries.public_address_of(packet.source.address).at(@entries.slots[guess].public_port())
    if @keep_alive(guess, packet.protocol) { return Packet { ..packet, source } }
  }

  @search_outward(packet)
}

// An entry doesn't hold its public address, so that takes another load to compare. It's skipped if
// the guess is the packet's home in a perfect layout, since no other address leads there.
inline fn Table.translate_inward_at(
  edit self,
  packet: Packet,
  guess: Int,
  is_perfect_home: Bool,
) -> Packet fails Refusal {
  spec before = (old self).snapshot()

  proved require not is_perfect_home or @is_perfect_home_of(packet, guess)

  claim if succeeds {
    before.allows_inward(packet, :translated(result), @snapshot())
  }

  claim if fails why { before.allows_inward(packet, :refused(why), @snapshot()) }

  if @entries.has_slot(guess) and @entries.slots[guess].expects(packet) {
    proof if is_perfect_home { home_has_its_address(self, packet, guess) }
    proof finds_the_one(self, :inward, packet)
    destination = @entries.slots[guess].inside()
    has_its_address = is_perfect_home
      or @entries.public_address_of(destination.address) == packet.destination.address
    if has_its_address and @keep_alive(guess, packet.protocol) {
      return Packet { ..packet, destination }
    }
  }

  @search_inward(packet)
}

// Looks for a packet's connection, and opens one if it has none that's live.
fn Table.search_outward(edit self, packet: Packet) -> Packet fails Refusal {
  spec before = (old self).snapshot()

  claim if succeeds {
    before.allows_outward(packet, :translated(result), @snapshot())
  }

  claim if fails why { before.allows_outward(packet, :refused(why), @snapshot()) }

  proof finds_the_one(self, :outward, packet)
  found = @entries.find_outward(packet)
  slot = @unless_expired(found) else {
    // An expired connection with the same key would hide the new one.
    if found is some(expired) { @remove_expired_before(expired) }
    @remove_if_expired(found)
    @open(packet)
  }

  @keep_alive(slot, packet.protocol)
  proof finds_the_one(self, :outward, packet)
  proof renews_one(old self, self, slot)
  Packet { ..packet, source: @entries.connection(slot).public }
}

fn Table.search_inward(edit self, packet: Packet) -> Packet fails Refusal {
  spec before = (old self).snapshot()

  claim if succeeds {
    before.allows_inward(packet, :translated(result), @snapshot())
  }

  claim if fails why { before.allows_inward(packet, :refused(why), @snapshot()) }

  proof finds_the_one(self, :inward, packet)
  slot = @unless_expired(@entries.find_inward(packet)) else fail :no_connection
  @keep_alive(slot, packet.protocol)
  Packet { ..packet, destination: @entries.connection(slot).inside }
}

// Notes a packet of a stored connection, or returns false if it has expired.
inline fn Table.keep_alive(edit self, slot: Int, protocol: Protocol) -> ignorable Bool {
  proved require @entries.stores(slot) and @entries.connections[slot]?.protocol == protocol

  claim result == ((old @leases)[slot] is not none)
  claim @leases == if result { (old self).leases_renewing(slot) } else { old @leases }
  claim if result and @entries.connections[slot] is some(connection) {
    (old self).snapshot().renews(connection, @snapshot())
  } by {
    renews_one(old self, self, slot)
  }

  use = @entries.slots[slot].last_use
  prove @entries.uses[slot] == use
  if @is_too_old(use, protocol) { return false }

  // Only a connection's first packet at each time changes its place in the order.
  if use.micros == @now.micros() { return true }
  if @entries.slots[slot].is_oldest() or @sockets is not none or @is_kept_in_order(slot) {
    @renew(u32(slot))
  } else {
    next = next_use(edit @turn_count, edit @turn_times, @now)
    @ports.stamp_unmarked(edit @entries, slot, next)
    @roster.renew_in_place(slot, next)
    proof renewal_ends_later(old self, slot, next)
    @leases =
      proof_only(@leases.with_item_at(slot, new_lease(@config, @entries.connections[slot], @now)))
  }

  true
}

// Stamps a live connection with a new use, where that changes more than its entry: it's a block's
// oldest, its socket has the port, or its subscriber's connections are kept in order.
fn Table.renew(edit self, slot: Slot) {
  proved require @entries.stores(slot) and @leases[slot] is not none

  claim @leases == (old self).leases_renewing(slot) and @stores_the_same(old self)

  connection = @entries.connection(slot)
  (subscriber, pool) = owner_and_pool_of(@config, connection)
  spec leases = @leases_renewing(slot)
  use = next_use(edit @turn_count, edit @turn_times, @now)
  @roster.renew(subscriber, connection, slot, use)
  if edit @sockets is some(sockets) {
    sockets.renew(edit @ports, edit @entries, pool, slot, use)
  } else {
    @ports.renew(edit @entries, pool, slot, use)
  }

  proof renewal_ends_later(old self, slot, use)
  @leases = proof_only(leases)
}

inline fn Table.is_kept_in_order(self, slot: Int) -> Bool {
  claim if @entries.stores(slot) { result != @roster.may_stay_in_place(slot) }

  if @roster.most_unordered is none { return false }
  owner = u32(@entries.slots[slot].inside().address) - u32(@config.first_subscriber)
  @roster.keeps_order_for(Subscriber(owner))
}

// Takes the next turn.
inline fn next_use(
  edit turn_count: Int,
  edit turn_times: ProofOnly<List<Int>>,
  now: Duration,
) -> Use {
  claim result.micros == now.micros() and result.turn == old turn_count < nothing.turn
  claim turn_count == old turn_count + 1 and turn_times == old turn_times + [result.micros]

  use = Use { micros: now.micros(), turn: turn_count }
  turn_count += 1
  turn_times = proof_only(turn_times + [use.micros])
  use
}

spec fn Table.stores_the_same(self, before: Table) -> Bool {
  @entries.connections == before.entries.connections and @entries.count == before.entries.count
}

spec fn Table.is_perfect_home_of(self, packet: Packet, slot: Int) -> Bool {
  @entries.layout.is_perfect()
    and @entries.layout.has_pool(packet.protocol, packet.destination.address)
    and slot == @entries.layout.home_of(packet.protocol, packet.destination, packet.source)
}

// This is why `translate_inward_at` needn't always compare the public address.
proof fn home_has_its_address(table: Table, packet: Packet, home: Int) {
  require table.is_perfect_home_of(packet, home)
  require table.entries.has_slot(home) and table.entries.slots[home].expects(packet)

  claim table.entries.connections[home]?.public == packet.destination

  if table.entries.connections[home] is some(stored) {
    home_is_exclusive(table.entries.layout, stored, packet.protocol, packet.destination)
  }
}
