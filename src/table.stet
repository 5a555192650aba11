// The table and its public calls. Their work is done in table/, a file for each subject. What they
// claim is defined in rules.stet, and the lemmas that prove it are in proofs/.

part table/batches, table/translating, table/opening, table/room, table/picking
part table/expiry, table/removal, table/owners
part rules
part proofs/leases, proofs/holders, proofs/counts, proofs/endings, proofs/cutoffs, proofs/closes
part proofs/promises

import ./age_tree { Use, nothing }
import ./allowances { Allowances, place_of }
import ./burst { Burst, burst_size, lookahead }
import ./config { Config, ConfigError }
import ./entries { Entries, have_distinct_keys }
import ./entry { Entry }
import ./freed_times {
  FreedTimes, first_freed_in, first_freed_is_first, freed_in, have_recorded, never_used, not_free,
}
import ./groups { Group, fewer_pass, one_slot_changes_counts, stored_in }
import ./hash_index { Slot }
import ./hashes { BucketHasher, Secret, port_hash }
import ./layout { OutsideKey, home_is_exclusive }
import ./outcomes { Outcome, Refusal }
import ./packets { Connection, Event, Ipv4, Packet, Protocol, nowhere, protocol_count }
import ./port_pool { Block }
import ./ports { Port, Ports, port_of }
import ./rests { Rests }
import ./roster { Roster, Subscriber }
import ./sockets { Sockets, without_remote }

// No list here changes size after `new`.
pub type Table {
  pub readonly config: Config,
  pub readonly port_limit: Size,
  pub readonly connection_limit: Size,

  // The time since the table was made, as far as `advance_to` has been told.
  pub readonly now: Duration = 0s,

  // For each protocol, a connection that was last used at this time or before has expired.
  expiry_thresholds: [Duration; protocol_count],
  secret: Secret,
  entries: Entries,
  roster: Roster,

  // A port's holder is a connection, or a socket if there's one port for each.
  ports: Ports,
  sockets: Box<Sockets>?,

  // Code that runs asks this whether ports rest, and not `config.port_rest`.
  rests: Rests?,

  // A packet stamps its entry with the time and the next turn.
  turn_count: Int = 0,
  turn_times: ProofOnly<List<Int>> = proof_only([]),

  // Scratch space for `apply_all`, kept here so that a short batch doesn't have to clear it.
  burst: Burst = Burst.new(),

  // The live connection in each slot, when the others ended, and whose close freed each port that
  // hasn't been given out since. That's all that the rules in rules.stet speak of.
  leases: ProofOnly<List<Lease?>>,
  endings: ProofOnly<SpecSet<Ending>> = proof_only(SpecSet<Ending>()),
  closes: ProofOnly<SpecMap<Port, Close>> = proof_only(SpecMap<Port, Close>()),
}
  claim every pub method { @now >= old @now }
  claim @now >= 0s and @config.can_get_replies()
  claim @expiry_thresholds[0].micros() == @now.micros() - @config.tcp_timeout.micros()
  claim @expiry_thresholds[1].micros() == @now.micros() - @config.udp_timeout.micros()
  // Everything else is in step with the entries, as the files in proofs/ spell out.
  claim @entries.layout.config == @config and @entries.count <= @config.capacity
  claim are_leased(@leases, @entries.connections, @entries.uses, @config, @now.micros())
  claim @roster.config == @config and @roster.connections == @entries.connections
  claim @roster.uses == @entries.uses
  claim are_within(@connection_limit, @entries.connections, @config)
  claim are_within(@port_limit, holders_of(@sockets, @entries).connections, @config)
  claim @turn_times.size == @turn_count
    and are_turns_in_order(@turn_times, @entries.uses, @now.micros())
  claim @ports.are_held_by(holders_of(@sockets, @entries))
  claim @rests?.length == @config.port_rest
  claim if @rests is some(rests) {
    rests.allowances.config == @config
      and rests.allowances.allowance == max(@config.ports.count().ceil_div(4), @port_limit)
  }
  claim if @rests is some(rests) {
    are_endings_recorded(
      rests.freed,
      @endings,
      @entries.connections,
      @entries.uses,
      @config,
      @now.micros(),
    )
  }
  claim if @rests is some(rests) {
    are_charged(rests.allowances, @closes, rests.freed, @config, @now.micros())
  }
  claim (@sockets is not none) == @config.one_port_per_socket
  claim if @sockets is some(sockets) {
    sockets.are_those_of(@entries) and sockets.turn_count() == @turn_count
  }

// Allocates all the memory that the table will use. The secret keys the hashes and the choice of
// ports, so pass `Random.bytes(16)` unless a simulation has to repeat exactly.
pub fn Table.new(take config: Config, secret: [u8]) -> Table fails ConfigError {
  require secret.size == 16

  claim succeeds == config.is_usable()
  claim if succeeds {
    result.config == config
      and result.now == 0s
      and result.stored_count() == 0
      and result.endings.is_empty()
      and result.closes.is_empty()
  }

  claim if succeeds {
    result.port_limit == (config.port_limit else config.fair_share())
      and result.connection_limit
        == (config.connection_limit
          else max(config.capacity / config.subscriber_count, result.port_limit))
  }

  config.validate()
  var key = [u8(0); 16]
  key.copy_from(secret)
  port_limit = config.port_limit else config.fair_share()
  connection_limit =
    config.connection_limit else max(config.capacity / config.subscriber_count, port_limit)

  // The subscribers' limits or the ports may run out before the capacity does.
  port_count = config.public_addresses.size * protocol_count * config.ports.count()
  most_stored = min(config.capacity, config.subscriber_count * connection_limit)
  most_held = min(most_stored, min(config.subscriber_count * port_limit, port_count))
  hasher = BucketHasher.new(key)
  entries = if config.one_port_per_socket {
    Entries.new(config, u32(most_stored), :both_ends, hasher)
  } else {
    Entries.new(config, u32(most_held), :public_end, hasher)
  }

  sockets: Box<Sockets>? = if config.one_port_per_socket {
    Box.of(Sockets.new(config, u32(most_held), hasher, entries))
  } else {
    none
  }

  Table {
    port_limit,
    connection_limit,
    secret: key,
    expiry_thresholds: expiry_thresholds_at(0s, config),
    roster: Roster.new(config, u32(entries.slots.size), most_unordered_for(connection_limit)),
    ports: Ports.new(config, holders_of(sockets, entries)),
    sockets,
    rests: if config.port_rest is some(length) {
      Rests.new(config, length, port_limit)
    } else {
      none
    },
    leases: proof_only(List<Lease?>.filled(entries.slots.size, none)),
    entries,
    config,
  }
}

// Makes the call that an event stands for, as a simulation or the replay of a trace would.
pub inline fn Table.apply(edit self, event: Event) -> Outcome {
  claim (old self).snapshot().allows(event, result, @snapshot())
  claim never allocates
  claim terminates

  match event {
    :inward(packet) => :translated(@translate_inward(packet) catch why { return :refused(why) })
    :outward(packet) => :translated(@translate_outward(packet) catch why { return :refused(why) })
    :close(packet) => :closed(@close(packet) else return :refused(:no_connection))
    :tick(now, dose) => {
      @advance_to(now)
      :swept(@sweep(dose))
    }
  }
}

// Applies the events in order, and passes each one's position and outcome to `report`. On a large
// table it's faster than `apply`, since it waits for the memory of many lookups at once.
pub fn Table.apply_all(edit self, events: [Event], report: fn(Size, Outcome)) {
  spec at_first = (old self).snapshot()

  // Each event is reported once, with an outcome that's allowed after the events before it.
  claim send_report.calls.size == events.size and is_as_reported(@snapshot(), at_first)
  claim before send_report(_, position, outcome, before, after) {
    position == send_report.calls.size
      and position < events.size
      and is_as_reported(before, at_first)
      and before.allows(events[position], outcome, after)
  }

  claim never allocates

  for start in 0..events.size by burst_size {
    invariant send_report.calls.size == start and is_as_reported(@snapshot(), at_first)

    remaining = events[start..]
    burst = remaining.first_items(burst_size)
    @burst.guess(@entries, burst)
    for at in 0..min(lookahead, burst.size) { @entries.slots.prefetch(@burst.guesses[at]) }
    for at, event in burst {
      invariant send_report.calls.size == start + at and is_as_reported(@snapshot(), at_first)

      @entries.slots.prefetch(@burst.guesses[at + lookahead])
      remaining.prefetch(burst.size + at)  // The next burst's events.
      spec before = @snapshot()
      outcome = @apply_at(event, @burst.guesses[at])
      send_report(report, start + at, outcome, proof_only(before), proof_only(@snapshot()))
    }
  }
}

// Moves the clock to this long after the table was made. An earlier time leaves the clock where it
// is, so that events which arrive out of order can't revive an expired connection.
pub fn Table.advance_to(edit self, now: Duration) {
  claim (old self).snapshot().advances(now, @snapshot())

  @now = max(@now, now)
  @endings = proof_only(with_expiries(@endings, @leases, @config, @now.micros()))
  proof time_passes(old self, @endings, @now.micros())
  proof rests_run_on(old self, @now.micros())
  @leases = proof_only(
    @leases.map(held => if held is some(lease) and @now.micros() < lease.expiry {
      held
    } else {
      none
    })
  )
  @expiry_thresholds = expiry_thresholds_at(@now, @config)
}

// Returns a subscriber's packet with its public source, and opens a connection if it has none.
pub inline fn Table.translate_outward(edit self, packet: Packet) -> Packet fails Refusal {
  spec before = (old self).snapshot()

  claim if succeeds {
    before.allows_outward(packet, :translated(result), @snapshot())
  }

  claim if fails why { before.allows_outward(packet, :refused(why), @snapshot()) }
  claim if succeeds { result == Packet { ..packet, source: result.source } }
  claim never uses Table.remove except [Table.remove_if_expired]
  claim never uses Entries.remove except [Table.remove]
  claim never allocates
  claim terminates

  @translate_outward_at(packet, @entries.outward.guess(@entries.outward_hash(packet)))
}

// Returns a packet from outside with its inside destination. It never opens a connection.
pub inline fn Table.translate_inward(edit self, packet: Packet) -> Packet fails Refusal {
  spec before = (old self).snapshot()

  claim if succeeds {
    before.allows_inward(packet, :translated(result), @snapshot())
  }

  claim if fails why { before.allows_inward(packet, :refused(why), @snapshot()) }
  claim succeeds == ((old self).find_inward(packet) is not none)
  claim if succeeds and (old self).find_inward(packet) is some(connection) {
    result == Packet { ..packet, destination: connection.inside }
  }

  claim never allocates
  claim terminates

  home = @entries.layout.quick_home(packet.protocol, packet.destination)
    else return @search_inward(packet)
  @translate_inward_at(packet, home, is_perfect_home: true)
}

// Returns the connection that a subscriber's packet belongs to, without keeping it alive.
pub fn Table.find_outward(self, packet: Packet) -> Connection? {
  claim result == @snapshot().find(:outward, packet)
  claim if result is some(found) {
    @has_fresh(found)
      and packet
        == Packet { protocol: found.protocol, source: found.inside, destination: found.remote }
  }

  claim never allocates
  claim terminates

  proof finds_the_one(self, :outward, packet)
  found = @entries.find_outward(packet)
  @entries.connection(try @unless_expired(found))
}

// Returns the connection that a packet from outside belongs to, without keeping it alive.
pub fn Table.find_inward(self, packet: Packet) -> Connection? {
  claim result == @snapshot().find(:inward, packet)
  claim if result is some(found) {
    @has_fresh(found)
      and packet
        == Packet { protocol: found.protocol, source: found.remote, destination: found.public }
  }

  claim never allocates
  claim terminates

  proof finds_the_one(self, :inward, packet)
  found = @entries.find_inward(packet)
  @entries.connection(try @unless_expired(found))
}

// Ends the connection that a subscriber's packet belongs to, and returns it if there was one.
pub fn Table.close(edit self, packet: Packet) -> Connection? {
  spec before = (old self).snapshot()

  claim result == before.find(:outward, packet)
  claim if result is some(closed) {
    before.ends(closed, @snapshot())
  } else {
    before.keeps_all(@snapshot())
  }

  claim never allocates
  claim terminates

  proof finds_the_one(self, :outward, packet)
  slot = try @unless_expired(@entries.find_outward(packet))
  @remove_expired_before(slot)
  spec with_it = self
  closed = @remove(slot)
  proof close_frees_unless_shared(with_it, self, slot)
  @charge_if_freed(closed)
  closed
}

// Removes up to `dose` expired connections, and returns how many. Fewer than `dose` means that none
// are left.
pub fn Table.sweep(edit self, dose: Size) -> ignorable Size {
  claim result <= dose and @stored_count() == (old self).stored_count() - result
  claim (old self).snapshot().sweeps(dose, result, @snapshot())
  claim @leases == old @leases and @has_added_none(old self) and identical(@closes, old @closes)
  claim never uses Table.remove except [Table.remove_if_expired]
  claim never uses Entries.remove except [Table.remove]
  claim never allocates
  claim terminates

  var removed = 0
  for pool in u32(0)..u32(@config.public_addresses.size * protocol_count) {
    invariant @has_swept(old self, removed) and 0 <= removed <= dose
    invariant removed == dose or @has_no_expired_before(pool)

    while removed < dose and @remove_one_expired_in(pool) {
      invariant @has_swept(old self, removed) and 0 <= removed <= dose
      invariant removed == dose or @has_no_expired_before(pool)

      removed += 1
    }
  }

  proof live_are_stored(self, :everyone)
  removed
}

// Returns how many connections are stored, including expired ones that haven't been swept.
pub fn Table.stored_count(self) -> Size { @entries.count }
