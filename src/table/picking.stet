// Which port a new connection gets. A port whose connections have all expired is as free as one
// that has been swept, so sweeping has no say in the choice.
part of table

// Picks a free port for a packet's new connection, and removes any expired ones that are on it.
fn Table.take_port(edit self, packet: Packet, subscriber: Subscriber, pool: u32) -> u16 {
  proved require @config.is_subscriber(packet.source.address)
    and u32(subscriber) == @config.number_of(packet.source.address)
    and pool == @config.pool_of(packet.source.address, packet.protocol)

  claim @leases == old @leases and @has_added_none(old self)
  claim @snapshot().may_pick(packet.source.address, Port { pool, number: result })

  if @own_port(packet.source.address, subscriber, pool) is some(own) { return own }
  port = @choose_by_secret(packet, pool)
  if @rests is some(rests) { rests.allowances.prefetch(pool, port) }
  if not @ports.is_free(pool, port) and @holder_on(packet, port) is some(holder) {
    @free_port_if_expired(holder)
  }

  port
}

// Returns the port that a subscriber gets back, if they've reached their allowance.
inline fn Table.own_port(edit self, _inside: Ipv4, subscriber: Subscriber, pool: u32) -> u16? {
  spec now = (old @now).micros()

  proved require @config.is_subscriber(_inside)
    and u32(subscriber) == @config.number_of(_inside)
    and pool / 2 == @config.address_index_of(_inside)

  claim (result is not none)
    == (@rests is some(rests)
      and count_against(@closes, @config, now, _inside, pool) >= rests.allowances.allowance)
  claim if result is some(number) {
    is_longest_rested_of(@closes, @config, now, _inside, Port { pool, number })
  }

  edit rests = @rests else return none
  own = rests.port_to_reuse(subscriber, pool, @now)
  proof rested_ports_may_go(old self, rests.allowances)
  proof if @rests is some(after) {
    ledger_gives_the_count(self, after.allowances, _inside, pool, own)
  }

  own
}

// Chooses among the free ports that aren't resting, or else among those that have rested longest.
fn Table.choose_by_secret(self, packet: Packet, pool: u32) -> u16 {
  proved require @config.is_subscriber(packet.source.address)
    and pool == @config.pool_of(packet.source.address, packet.protocol)

  claim is_best_rested(@endings, @leases, @config, @now.micros(), Port { pool, number: result })

  oldest = @ports.oldest_in(pool, @holders())
  cutoff = @cutoff_for_pick(pool, oldest)

  // While the sweeping keeps up, no holder has to be looked at.
  has_unswept = @holder_expiry(oldest) <= cutoff
  port = @config.ports.search(
    port_hash(@secret, packet, @ports.pick_count_of(pool)),
    tried => @was_freed_by(cutoff, packet, pool, tried, has_unswept),
    block => @has_one_back_by(pool, block, cutoff)
      or (has_unswept and @holder_expiry(@ports.oldest_in_block(pool, block)) <= cutoff),
  )

  proof freed_by_cutoff_is_best(self, Port { pool, number: port }, cutoff)
  port
}

// Returns the latest time at which a port may have been freed, if it's to be picked. `oldest` is
// the pool's longest idle holder.
inline fn Table.cutoff_for_pick(self, pool: u32, oldest: Slot?) -> Int {
  proved require @holders().is_oldest_in(pool, oldest)

  claim result <= @now.micros() and @is_fair_cutoff(pool, result)

  rests = @rests else return @now.micros()
  rested_by = rests.rested_by(@now)
  cutoff = min(rests.cutoff(pool, @now), max(@holder_expiry(oldest), rested_by))
  if cutoff > @now.micros() { panic("a port is only picked if one is free") }
  proof if cutoff > rested_by {
    if oldest is some(holder) { first_to_expire(self, pool, holder) }
    free_ports_were_held(self, pool, cutoff)
  }

  cutoff
}

// A port that a close has just freed counts against the subscriber's allowance.
inline fn Table.charge_if_freed(edit self, closed: Connection) {
  spec port = port_of(old @config, closed)

  proved require @config.allows(closed) and @is_just_freed_or_held(port)

  claim identical(@closes, with_close(old @closes, @leases, @config, @now.micros(), closed))

  edit rests = @rests else return
  (subscriber, pool) = owner_and_pool_of(@config, closed)
  if rests.freed_at(pool, closed.public.port) <= @now.micros() {
    rests.charge(subscriber, pool, closed.public.port)
    spec close = Close { inside: closed.inside.address, time: @now.micros() }
    proof port_is_charged(old self, rests.allowances, port, close)
    @closes = proof_only(@closes.with_entry(port, close))
  }
}

// Whether a port was freed by the cutoff, whether or not its expired connections have been swept.
inline fn Table.was_freed_by(
  self,
  cutoff: Int,
  packet: Packet,
  pool: u32,
  port: u16,
  has_unswept: Bool,
) -> Bool {
  claim if result
      and cutoff < not_free
      and pool == @config.pool_of(packet.source.address, packet.protocol) {
    @has_no_ending_after(cutoff, Port { pool, number: port })
  }

  if @is_back_by(pool, port, cutoff) { return true }
  if not has_unswept { return false }
  holder = @holder_on(packet, port) else return false
  proof if @rests is not none { none_ends_after_holder(self, holder) }
  @holder_expiry(holder) <= cutoff
}

// These two only know of the ports that have been taken back, and not of expired holders'.
inline fn Table.is_back_by(self, pool: u32, port: u16, cutoff: Int) -> Bool {
  if @rests is some(rests) {
    rests.freed_at(pool, port) <= cutoff
  } else {
    @ports.is_free(pool, port)
  }
}

inline fn Table.has_one_back_by(self, pool: u32, block: Block, cutoff: Int) -> Bool {
  if @rests is some(rests) {
    rests.earliest_in(pool, block) <= cutoff
  } else {
    @ports.has_free_in(pool, block)
  }
}

// Returns the holder of this port, in the pool that a packet's own port comes from.
inline fn Table.holder_on(self, packet: Packet, port: u16) -> Slot? {
  spec pool = @config.pool_of(packet.source.address, packet.protocol)

  claim if result is some(holder) { @is_holder_on(holder, Port { pool, number: port }) }

  proof holders_follow_connections(self)
  address = @entries.public_address_of(packet.source.address)
  @holders().find_public(packet.protocol, address.at(port))
}
