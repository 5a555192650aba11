// The table and its calls. What each call claims is defined in rules.stet.

part table/batches, table/translating, table/opening, table/room, table/picking
part rules, invariants, endings, closes

import ./age_tree { Use, nothing }
import ./allowances { Allowances, place_of }
import ./burst { Burst, burst_size, lookahead }
import ./config { Config, ConfigError }
import ./entries { Entries, have_distinct_keys }
import ./entry { Entry }
import ./groups { Group, fewer_pass, one_slot_changes_counts, stored_in }
import ./hash_index { Slot }
import ./hashes { BucketHasher, Secret, port_hash }
import ./layout { OutsideKey, home_is_exclusive }
import ./outcomes { Outcome, Refusal }
import ./packets { Connection, Event, Ipv4, Packet, Protocol, nowhere, protocol_count }
import ./ports {
  Port, Ports, first_freed_in, first_freed_is_first, freed_in, have_recorded, port_of,
}
import ./rests { Rests, never_used, not_free }
import ./roster { Roster, Subscriber }
import ./sockets { Sockets, without_remote }

// No list here changes size after `new`.
pub type Table {
  pub readonly config: Config,
  pub readonly port_limit: Size,
  pub readonly connection_limit: Size,

  // The time since the table was made, as far as `advance_to` has been told.
  pub readonly now: Duration = 0s,

  // For each protocol, a connection that was last used at this time or before has expired.
  cutoffs: [Duration; protocol_count],
  secret: Secret,
  entries: Entries,
  roster: Roster,

  // A port's holder is a connection, unless there's one port for each socket.
  ports: Ports,
  sockets: Box<Sockets>?,
  allowances: Allowances,

  // A packet stamps its entry with the time and the next turn.
  turn_count: Int = 0,
  times: ProofOnly<List<Int>> = proof_only([]),  // The time of each turn.

  // Scratch space for `apply_all`, kept here so that a short batch doesn't have to clear it.
  burst: Burst = Burst.new(),

  // The live connection in each slot, when the others ended, and whose close freed each port that
  // hasn't been given out since. That's all that the rules in rules.stet speak of.
  leases: ProofOnly<List<Lease?>>,
  endings: ProofOnly<SpecSet<Ending>> = proof_only(SpecSet<Ending>()),
  closes: ProofOnly<SpecMap<Port, Close>> = proof_only(SpecMap<Port, Close>()),
}
  claim every pub method { @now >= old @now }
  claim @now >= 0s and @config.can_get_replies()
  claim @cutoffs[0].micros() == @now.micros() - @config.tcp_timeout.micros()
  claim @cutoffs[1].micros() == @now.micros() - @config.udp_timeout.micros()
  // Everything else is in step with the entries, as invariants.stet spells out.
  claim @entries.layout.config == @config and @entries.count <= @config.capacity
  claim are_leased(@leases, @entries.connections, @entries.uses, @config, @now.micros())
  claim @roster.config == @config and @roster.connections == @entries.connections
  claim @roster.uses == @entries.uses
  claim are_within(@connection_limit, @entries.connections, @config)
  claim are_within(@port_limit, holders_of(@sockets, @entries).connections, @config)
  claim @times.size == @turn_count and are_timed(@times, @entries.uses, @now.micros())
  claim @ports.are_held_by(holders_of(@sockets, @entries))
  claim are_timed_by(
    @ports.rests,
    @endings,
    @entries.connections,
    @entries.uses,
    @config,
    @now.micros(),
  )
  claim @allowances.config == @config
    and @allowances.allowance == max(@config.ports.count().ceil_div(4), @port_limit)
  claim are_charged(@allowances, @closes, @ports.rests, @config, @now.micros())
  claim (@sockets is not none) == @config.one_port_per_socket
  claim if @sockets is some(sockets) {
    sockets.are_those_of(@entries) and sockets.turn_count() == @turn_count
  }

// Allocates all the memory that the table will use. The secret keys the hashes and the choice of
// ports, so pass `Random.bytes(16)` unless a simulation has to repeat exactly.
pub fn Table.new(take config: Config, secret: [u8]) -> Table fails ConfigError {
  require secret.size == 16

  claim succeeds == config.is_usable()
  claim if succeeds {
    result.config == config
      and result.now == 0s
      and result.stored_count() == 0
      and result.endings.is_empty()
      and result.closes.is_empty()
  }

  claim if succeeds {
    result.port_limit == (config.port_limit else config.fair_share())
      and result.connection_limit
        == (config.connection_limit
          else max(config.capacity / config.subscriber_count, result.port_limit))
  }

  config.validate()
  var key = [u8(0); 16]
  key.copy_from(secret)
  port_limit = config.port_limit else config.fair_share()
  connection_limit =
    config.connection_limit else max(config.capacity / config.subscriber_count, port_limit)

  // The subscribers' limits or the ports may run out before the capacity does.
  port_count = config.public_addresses.size * protocol_count * config.ports.count()
  most_stored = min(config.capacity, config.subscriber_count * connection_limit)
  most_held = min(most_stored, min(config.subscriber_count * port_limit, port_count))
  hasher = BucketHasher.new(key)
  entries = if config.one_port_per_socket {
    Entries.new(config, u32(most_stored), :both_ends, hasher)
  } else {
    Entries.new(config, u32(most_held), :public_end, hasher)
  }

  sockets: Box<Sockets>? = if config.one_port_per_socket {
    Box.of(Sockets.new(config, u32(most_held), hasher, entries))
  } else {
    none
  }

  // Where nobody can have that many, no packet has to ask.
  most_unordered: u32? = if connection_limit > most_searched { most_searched } else { none }
  Table {
    port_limit,
    connection_limit,
    secret: key,
    cutoffs: cutoffs_at(0s, config),
    roster: Roster.new(config, u32(entries.slots.size), most_unordered),
    ports: Ports.new(config, holders_of(sockets, entries)),
    sockets,
    allowances: Allowances.new(config, port_limit),
    leases: proof_only(entries.connections.map(_ => no_lease())),
    entries,
    config,
  }
}

// Makes the call that an event stands for, as a simulation or the replay of a trace would.
pub inline fn Table.apply(edit self, event: Event) -> Outcome {
  claim (old self).snapshot().allows(event, result, @snapshot())
  claim never allocates
  claim terminates

  match event {
    :inward(packet) => :translated(@translate_inward(packet) catch why { return :refused(why) })
    :outward(packet) => :translated(@translate_outward(packet) catch why { return :refused(why) })
    :close(packet) => :closed(@close(packet) else return :refused(:no_connection))
    :tick(now, dose) => {
      @advance_to(now)
      :swept(@sweep(dose))
    }
  }
}

// Applies the events in order, and passes each one's position and outcome to `report`. On a large
// table it's faster than `apply`, since it waits for the memory of many lookups at once.
pub fn Table.apply_all(edit self, events: [Event], report: fn(Size, Outcome)) {
  spec at_first = (old self).snapshot()

  // Each event is reported once, with an outcome that's allowed after the events before it.
  claim send_report.calls.size == events.size and is_as_reported(@snapshot(), at_first)
  claim before send_report(_, position, outcome, before, after) {
    position == send_report.calls.size
      and position < events.size
      and is_as_reported(before, at_first)
      and before.allows(events[position], outcome, after)
  }

  claim never allocates

  for start in 0..events.size by burst_size {
    invariant send_report.calls.size == start and is_as_reported(@snapshot(), at_first)

    rest = events[start..]
    burst = rest.first_items(burst_size)
    @burst.guess(@entries, burst)
    for at in 0..min(lookahead, burst.size) { @entries.slots.prefetch(@burst.guesses[at]) }
    for at, event in burst {
      invariant send_report.calls.size == start + at and is_as_reported(@snapshot(), at_first)

      @entries.slots.prefetch(@burst.guesses[at + lookahead])
      rest.prefetch(burst.size + at)  // The next burst's events.
      spec before = @snapshot()
      outcome = @apply_at(event, @burst.guesses[at])
      send_report(report, start + at, outcome, proof_only(before), proof_only(@snapshot()))
    }
  }
}

// Moves the clock to this long after the table was made. An earlier time leaves the clock where it
// is, so that events which arrive out of order can't revive an expired connection.
pub fn Table.advance_to(edit self, now: Duration) {
  claim (old self).snapshot().advances(now, @snapshot())

  @now = max(@now, now)
  @endings = proof_only(with_expiries(@endings, @leases, @config, @now.micros()))
  proof time_passes(old self, @endings, @now.micros())
  proof rests_run_on(old self, @now.micros())
  @leases = proof_only(
    @leases.map(held => if held is some(lease) and @now.micros() < lease.expiry {
      held
    } else {
      none
    })
  )
  @cutoffs = cutoffs_at(@now, @config)
}

// Returns a subscriber's packet with its public source, and opens a connection if it has none.
pub inline fn Table.translate_outward(edit self, packet: Packet) -> Packet fails Refusal {
  spec before = (old self).snapshot()

  claim if succeeds {
    before.allows_outward(packet, :translated(result), @snapshot())
  }

  claim if fails why { before.allows_outward(packet, :refused(why), @snapshot()) }
  claim if succeeds { result == Packet { ..packet, source: result.source } }
  claim never uses Table.remove except [Table.remove_if_expired]
  claim never uses Entries.remove except [Table.remove]
  claim never allocates
  claim terminates

  @translate_outward_at(packet, @entries.outward.guess(@entries.outward_hash(packet)))
}

// Returns a packet from outside with its inside destination. It never opens a connection.
pub inline fn Table.translate_inward(edit self, packet: Packet) -> Packet fails Refusal {
  spec before = (old self).snapshot()

  claim if succeeds {
    before.allows_inward(packet, :translated(result), @snapshot())
  }

  claim if fails why { before.allows_inward(packet, :refused(why), @snapshot()) }
  claim succeeds == ((old self).find_inward(packet) is not none)
  claim if succeeds and (old self).find_inward(packet) is some(connection) {
    result == Packet { ..packet, destination: connection.inside }
  }

  claim never allocates
  claim terminates

  // Only the packet's own public address leads to this slot, so that needn't be compared.
  if @entries.layout.quick_home(packet.protocol, packet.destination) is some(home)
      and @entries.has_slot(home)
      and @entries.slots[home].expects(packet) {
    proof home_has_its_address(self, packet, home)
    proof finds_the_one(self, :inward, packet)
    destination = @entries.slots[home].inside()
    if @keep_alive(home, packet.protocol) { return Packet { ..packet, destination } }
  }

  @search_inward(packet)
}

// Returns the connection that a subscriber's packet belongs to, without keeping it alive.
pub fn Table.find_outward(self, packet: Packet) -> Connection? {
  claim result == @snapshot().find(:outward, packet)
  claim if result is some(found) {
    @has_fresh(found)
      and packet
        == Packet { protocol: found.protocol, source: found.inside, destination: found.remote }
  }

  claim never allocates
  claim terminates

  proof finds_the_one(self, :outward, packet)
  found = @entries.find_outward(packet)
  @entries.connection(try @unless_expired(found))
}

// Returns the connection that a packet from outside belongs to, without keeping it alive.
pub fn Table.find_inward(self, packet: Packet) -> Connection? {
  claim result == @snapshot().find(:inward, packet)
  claim if result is some(found) {
    @has_fresh(found)
      and packet
        == Packet { protocol: found.protocol, source: found.remote, destination: found.public }
  }

  claim never allocates
  claim terminates

  proof finds_the_one(self, :inward, packet)
  found = @entries.find_inward(packet)
  @entries.connection(try @unless_expired(found))
}

// Ends the connection that a subscriber's packet belongs to, and returns it if there was one.
pub fn Table.close(edit self, packet: Packet) -> Connection? {
  spec before = (old self).snapshot()

  claim result == before.find(:outward, packet)
  claim if result is some(closed) {
    before.ends(closed, @snapshot())
  } else {
    before.keeps_all(@snapshot())
  }

  claim never allocates
  claim terminates

  proof finds_the_one(self, :outward, packet)
  slot = try @unless_expired(@entries.find_outward(packet))
  @remove_expired_before(slot)
  spec with_it = self
  closed = @remove(slot)
  proof close_frees_unless_shared(with_it, self, slot)
  @charge_if_freed(closed)
  closed
}

// Removes up to `dose` expired connections, and returns how many. Fewer than `dose` means that none
// are left.
pub fn Table.sweep(edit self, dose: Size) -> ignorable Size {
  claim result <= dose and @stored_count() == (old self).stored_count() - result
  claim (old self).snapshot().sweeps(dose, result, @snapshot())
  claim @leases == old @leases and @has_added_none(old self) and identical(@closes, old @closes)
  claim never uses Table.remove except [Table.remove_if_expired]
  claim never uses Entries.remove except [Table.remove]
  claim never allocates
  claim terminates

  var removed = 0
  for pool in u32(0)..u32(@config.public_addresses.size * protocol_count) {
    invariant @has_swept(old self, removed) and 0 <= removed <= dose
    invariant removed == dose or @has_no_expired_before(pool)

    while removed < dose and @remove_one_expired_in(pool) {
      invariant @has_swept(old self, removed) and 0 <= removed <= dose
      invariant removed == dose or @has_no_expired_before(pool)

      removed += 1
    }
  }

  proof live_are_stored(self, :everyone)
  removed
}

// Returns how many connections are stored, including expired ones that haven't been swept.
pub fn Table.stored_count(self) -> Size { @entries.count }

fn Table.unless_expired(self, found: Slot?) -> Slot? {
  claim result == if found is some(slot) and @leases[slot] is not none { found } else { none }

  if @has_expired(try found) { none } else { found }
}

inline fn Table.has_expired(self, slot: Slot) -> Bool {
  claim slot < @leases.size and result == (@leases[slot] is none) and result != @is_fresh(slot)

  entry = @entries.slots[slot]
  entry.is_vacant() or @is_too_old(entry.last_use, entry.protocol())
}

inline fn Table.is_too_old(self, use: Use, protocol: Protocol) -> Bool {
  use.micros <= @cutoffs[Int(protocol)].micros()
}

fn Table.remove_if_expired(edit self, found: Slot?) -> ignorable Bool {
  proved require if found is some(slot) { @entries.stores(slot) and @is_next_to_go(slot) }

  claim result == (found is some(slot) and (old @leases)[slot] is none)
  claim before Table.remove(table, slot) { not table.is_fresh(slot) }
  claim @leases == old @leases and @entries.count == old @entries.count - Int(result)
  claim @entries.connections
    == if result and found is some(slot) {
      (old @entries.connections).with_item_at(slot, none)
    } else {
      old @entries.connections
    }

  claim @has_added_none(old self)
  claim if found is some(slot) { @has_lost_at_most(old self, (old self).holder_of(slot)) }
  claim result or @holders().connections == (old self).holders().connections

  slot = found else return false
  if not @has_expired(slot) { return false }
  @remove(slot)
  true
}

// A port rests from the end of the last connection to be removed from it. So before one is removed
// out of turn, those of its socket that ended before it have to go.
inline fn Table.remove_expired_before(edit self, slot: Slot) {
  proved require @entries.stores(slot)

  claim @leases == old @leases and @has_added_none(old self)
  claim @entries.stores(slot) and @is_next_to_go(slot)

  while @expired_before(slot) is some(oldest) {
    decreases @entries.count

    @remove_if_expired(oldest)
  }
}

inline fn Table.expired_before(self, slot: Slot) -> Slot? {
  proved require @entries.stores(slot)

  claim if result is some(oldest) {
    oldest != slot
      and @entries.stores(oldest)
      and @leases[oldest] is none
      and @is_next_to_go(oldest)
  } else {
    @is_next_to_go(slot)
  }

  proof port_has_one_holder(self, slot)
  if @config.port_rest is none { return none }
  sockets = try @sockets
  holder = try sockets.find(@entries.connection(slot).outgoing())
  prove holder == @holder_of(slot)
  oldest = try sockets.oldest_on(holder, @entries)
  proof older_expires_first(self, oldest)
  if oldest != slot and @has_expired(oldest) { oldest } else { none }
}

// Removes all the connections on a holder's port, unless one of them is live.
fn Table.free_port_if_expired(edit self, holder: Slot) -> Bool {
  proved require @holders().stores(holder)

  claim result == not (old self).is_held(holder)
  claim @leases == old @leases and @has_added_none(old self)
  claim if result {
    @holders().connections == (old self).holders().connections.with_item_at(holder, none)
  }

  proof if @sockets is none { port_has_one_holder(self, holder) }
  if @sockets is none { return @remove_if_expired(holder) }
  if not @has_port_expired(holder) { return false }
  while @sockets is some(sockets) and sockets.oldest_on(holder, @entries) is some(slot) {
    invariant @leases == old @leases and @has_added_none(old self)
    invariant @has_lost_at_most(old self, holder)

    decreases @entries.count

    proof port_has_one_holder(self, slot)
    @remove_if_expired(slot)
  }

  true
}

inline fn Table.has_port_expired(self, holder: Slot) -> Bool {
  claim if @holders().stores(holder) { result == not @is_held(holder) }

  proof held_until_stamp_expires(self, holder)
  entry = @holders().slots[holder]
  @is_too_old(entry.last_use, entry.protocol())
}

inline fn Table.expired_holder_in(self, pool: u32) -> Slot? {
  claim @is_expired_holder_in(result, :pool(pool), none)
  claim result is none or @holders().is_oldest_in(pool, result)

  oldest = try @ports.oldest_in(pool, @holders())
  proof older_port_expires_first(self, oldest)
  if @has_port_expired(oldest) { oldest } else { none }
}

fn Table.expired_holder_of(self, subscriber: Subscriber, protocol: Protocol) -> Slot? {
  claim @is_expired_holder_in(result, :subscriber(u32(subscriber)), protocol)

  // While the sweeping keeps up, the whole pool has none.
  if @expired_holder_in(@pool_of(subscriber, protocol)) is none { return none }
  oldest = try @holder_roster().oldest_of(subscriber, protocol, @holders())
  proof older_port_expires_first(self, oldest)
  if @has_port_expired(oldest) { oldest } else { none }
}

fn Table.remove_one_expired_of(edit self, subscriber: Subscriber) -> Bool {
  claim @made_room(old self, :subscriber(u32(subscriber)), result)
  claim result or @holders().connections == (old self).holders().connections

  spec before = @entries.connections
  found = @oldest_expired_of(subscriber, :tcp) else @oldest_expired_of(subscriber, :udp)
  proof if found is some(slot) {
    one_slot_changes_counts(before, @config, slot, none)
  } else {
    live_are_stored(self, :subscriber(u32(subscriber)))
  }

  @remove_if_expired(found)
}

fn Table.remove_one_expired_in(edit self, pool: u32) -> Bool {
  claim @made_room(old self, :pool(pool), result)

  found = @oldest_expired_in(pool)
  proof if found is some(slot) {
    one_slot_changes_counts(@entries.connections, @config, slot, none)
  } else {
    live_are_stored(self, :pool(pool))
  }

  @remove_if_expired(found)
}

inline fn Table.oldest_expired_in(self, pool: u32) -> Slot? {
  claim @is_expired_in(result, :pool(pool), none)

  oldest = try if @sockets is some(sockets) {
    sockets.oldest_in(pool, @entries)
  } else {
    @ports.oldest_in(pool, @entries)
  }

  proof older_expires_first(self, oldest)
  if @has_expired(oldest) { oldest } else { none }
}

fn Table.oldest_expired_of(self, subscriber: Subscriber, protocol: Protocol) -> Slot? {
  claim @is_expired_in(result, :subscriber(u32(subscriber)), protocol)

  // While the sweeping keeps up, the whole pool has none.
  if @oldest_expired_in(@pool_of(subscriber, protocol)) is none { return none }
  oldest = try @roster.oldest_of(subscriber, protocol, @entries)
  proof port_has_one_holder(self, oldest)
  proof older_expires_first(self, oldest)
  if @has_expired(oldest) { oldest } else { none }
}

fn Table.remove(edit self, slot: Slot) -> ignorable Connection {
  proved require @entries.stores(slot) and @is_next_to_go(slot)

  claim (old @entries.connections)[slot] == result and @entries.count == old @entries.count - 1
  claim @entries.connections == (old @entries.connections).with_item_at(slot, none)
  claim @leases == (old @leases).with_item_at(slot, none)
  claim identical(@endings, (old self).endings_without(slot))
  claim @has_lost_at_most(old self, (old self).holder_of(slot))

  connection = @entries.connection(slot)
  (subscriber, pool) = @owner_and_pool_of(connection)
  proof one_slot_changes_counts(@entries.connections, @config, slot, none)
  @roster.prefetch(slot)
  ended = @end_of(@entries.slots[slot])
  spec endings = @endings_without(slot)
  if edit @sockets is some(sockets) {
    sockets.remove(edit @ports, edit @entries, subscriber, pool, slot, ended)
  } else {
    @ports.take_back(edit @entries, pool, slot, ended)
  }

  proof one_has_ended(old self, @ports.rests, slot, ended)
  proof removal_spares_closes(old self, @ports.rests, slot, ended)
  @roster.remove(subscriber, connection, slot)
  @endings = proof_only(endings)
  @leases = proof_only(@leases.with_item_at(slot, none))
  connection
}

// When an entry that's removed now has ended, in microseconds. That's earlier if it has expired.
inline fn Table.end_of(self, entry: Entry) -> Int { min(@now.micros(), @expiry_of(entry)) }

inline fn Table.expiry_of(self, entry: Entry) -> Int {
  entry.last_use.micros + @config.timeout(entry.protocol()).micros()
}

// The entries that hold the ports, each stamped with its port's last use.
inline fn holders_of(sockets: Box<Sockets>?, entries: Entries) -> read Entries {
  if sockets is some(own) { own.holders } else { entries }
}

inline fn Table.holders(self) -> read Entries { holders_of(@sockets, @entries) }

inline fn Table.holder_roster(self) -> read Roster {
  if @sockets is some(sockets) { sockets.roster } else { @roster }
}

fn Table.subscriber_at(self, address: Ipv4) -> Subscriber? {
  position = try u32(address).checked_sub(u32(@config.first_subscriber))
  if position < @config.subscriber_count { Subscriber(position) } else { none }
}

inline fn Table.owner_and_pool_of(self, connection: Connection) -> (Subscriber, u32) {
  claim u32(result.0) == @config.number_of(connection.inside.address)
  claim result.1 == @config.pool_of(connection.inside.address, connection.protocol)

  owner =
    @subscriber_at(connection.inside.address) else panic("only a subscriber opens a connection")
  (owner, @pool_of(owner, connection.protocol))
}

fn Table.pool_of(self, subscriber: Subscriber, protocol: Protocol) -> u32 {
  address_index = u32(subscriber) % u32(@config.public_addresses.size)
  u32(address_index * protocol_count + Int(protocol))
}

fn cutoffs_at(now: Duration, config: Config) -> [Duration; protocol_count] {
  [now - config.timeout(:tcp), now - config.timeout(:udp)]
}

// Whether a slot was last used less than its protocol's timeout ago.
spec fn Table.is_fresh(self, slot: Slot) -> Bool {
  opaque

  if slot >= @entries.slots.size or @entries.slots[slot].is_vacant() { return false }
  idle = @now.micros() - @entries.slots[slot].last_use.micros
  match @entries.slots[slot].protocol() {
    :tcp => idle < @config.tcp_timeout.micros()
    :udp => idle < @config.udp_timeout.micros()
  }
}

spec fn Table.has_fresh(self, connection: Connection) -> Bool {
  any slot: Slot {
    @entries.has_slot(slot) and @entries.connection(slot) == connection and @is_fresh(slot)
  }
}
