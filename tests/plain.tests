// The plain version of the table, which fixes every answer, down to which port is picked and which
// expired connection goes first. It shares no code with the table.
import conntable { Config, Connection, Endpoint, Event, Ipv4, Outcome, Packet, Protocol, Refusal }
import siphash

data Stored { connection: Connection, last_used: Duration }

pub data PlainTable {
  config: Config,
  port_limit: Int,
  connection_limit: Int,
  secret: [u8; 16],
  now: Duration = 0s,

  // In order of last use. Of a connection's packets at one time, only the first counts.
  stored: List<Stored> = [],

  // When each port was freed, going by the connections that have been removed from it.
  freed: Map<(Protocol, Endpoint), Duration> = Map(),

  // The closes that freed a port which hasn't been given out since, in order.
  closes: List<(Connection, Duration)> = [],

  // How many ports each address has given out for each protocol.
  pick_counts: Map<(Protocol, Ipv4), Int> = Map(),
}

pub fn PlainTable.apply(edit self, event: Event) -> Outcome {
  match event {
    :outward(packet) => {
      if @find_live(connection => sends(connection, packet)) is none {
        @remove_expired_before(packet)
      }

      _ = @remove_first_expired(connection => sends(connection, packet))
      at = @find_live(connection => sends(connection, packet)) else {
        @open(packet) catch why { return :refused(why) }
        @stored.size - 1
      }

      :translated(Packet { ..packet, source: @use(at).public })
    }
    :inward(packet) => {
      at = @find_live(connection => receives(connection, packet))
        else return :refused(:no_connection)
      :translated(Packet { ..packet, destination: @use(at).inside })
    }
    :close(packet) => {
      if @find_live(connection => sends(connection, packet)) is not none {
        @remove_expired_before(packet)
      }

      at = @find_live(connection => sends(connection, packet)) else return :refused(:no_connection)
      closed = @remove(at)
      if @find_live(other => port_of(other) == port_of(closed)) is none {
        @closes.push((closed, @now))
      }

      :closed(closed)
    }
    :tick(time, dose) => {
      @now = max(@now, time)
      :swept(@sweep(dose))
    }
  }
}

fn sends(connection: Connection, packet: Packet) -> Bool {
  Connection { protocol, inside, remote, .. } = connection
  packet == Packet { protocol, source: inside, destination: remote }
}

fn receives(connection: Connection, packet: Packet) -> Bool {
  Connection { protocol, public, remote, .. } = connection
  packet == Packet { protocol, source: remote, destination: public }
}

fn is_on(connection: Connection, address: Ipv4, protocol: Protocol) -> Bool {
  connection.public.address == address and connection.protocol == protocol
}

fn is_from(connection: Connection, packet: Packet) -> Bool {
  connection.protocol == packet.protocol and connection.inside == packet.source
}

fn port_of(connection: Connection) -> (Protocol, Endpoint) {
  (connection.protocol, connection.public)
}

fn PlainTable.expiry(self, stored: Stored) -> Duration {
  is_tcp = stored.connection.protocol == :tcp
  stored.last_used + if is_tcp { @config.tcp_timeout } else { @config.udp_timeout }
}

fn PlainTable.is_live(self, stored: Stored) -> Bool { @now < @expiry(stored) }

fn PlainTable.remove(edit self, at: Int) -> ignorable Connection {
  stored = @stored.remove(at)
  port = port_of(stored.connection)
  @freed[port] = max(@freed.get(port) else 0s, min(@now, @expiry(stored)))
  stored.connection
}

// If ports rest, removes the expired connections on a packet's port that were used before its own.
fn PlainTable.remove_expired_before(edit self, packet: Packet) {
  if @config.port_rest is none { return }
  own = @stored.find_where(stored => sends(stored.connection, packet)) else return
  port = port_of(@stored[own].connection)
  for at in reverse 0..own {
    if port_of(@stored[at].connection) == port and not @is_live(@stored[at]) { @remove(at) }
  }
}

fn PlainTable.find_live(self, is_wanted: fn(Connection) -> Bool) -> Int? {
  @stored.find_where(stored => is_wanted(stored.connection) and @is_live(stored))
}

fn PlainTable.remove_first_expired(edit self, is_wanted: fn(Connection) -> Bool) -> Bool {
  found = @stored.find_where(stored => is_wanted(stored.connection) and not @is_live(stored))
  @remove(found else return false)
  true
}

// Frees the longest idle port that has no live connection, by removing all that it has.
fn PlainTable.free_first_expired(edit self, is_wanted: fn(Connection) -> Bool) -> Bool {
  port = port_of((@first_expired_port(is_wanted) else return false).connection)
  while @remove_first_expired(other => port_of(other) == port) {}
  true
}

// Returns the last connection on that port.
fn PlainTable.first_expired_port(self, is_wanted: fn(Connection) -> Bool) -> Stored? {
  for at in 0..@stored.size {
    stored = @stored[at]
    port = port_of(stored.connection)
    if is_wanted(stored.connection)
        and not @is_live(stored)
        and not @stored[at + 1..].any(later => port_of(later.connection) == port) {
      return stored
    }
  }

  none
}

fn PlainTable.use(edit self, at: Int) -> Connection {
  Stored { connection, last_used } = @stored[at]
  if last_used < @now {
    _ = @stored.remove(at)
    @stored.push(Stored { connection, last_used: @now })
  }

  connection
}

fn PlainTable.sweep(edit self, dose: Size) -> Size {
  var removed = 0
  for address in copy @config.public_addresses {
    for protocol in Protocol.all {
      while removed < dose and @remove_first_expired(other => is_on(other, address, protocol)) {
        removed += 1
      }
    }
  }

  removed
}

fn PlainTable.open(edit self, packet: Packet) fails Refusal {
  Packet { protocol, source: inside, destination: remote } = packet
  number = Int(u32(inside.address)) - Int(u32(@config.first_subscriber))
  if not 0 <= number < @config.subscriber_count { fail :not_a_subscriber }
  address = @config.public_addresses[number % @config.public_addresses.size]

  var held: Endpoint? = none
  if @config.one_port_per_socket {
    _ = @free_first_expired(own => is_from(own, packet))
    held = @stored.first_where(stored => is_from(stored.connection, packet))?.connection.public
  }

  if held is none
      and @ports_held_by(inside.address).size == @port_limit
      and not @free_first_expired(
        own => own.inside.address == inside.address and own.protocol == :tcp
      )
      and not @free_first_expired(own => own.inside.address == inside.address) {
    fail :subscriber_at_limit
  }

  if @stored_by(inside.address).size == @connection_limit
      and not @remove_expired_of(inside.address) {
    fail :too_many_connections
  }

  if held is none
      and @ports_taken(address, protocol).size > @config.ports.last - @config.ports.first
      and not @free_first_expired(other => is_on(other, address, protocol)) {
    fail :no_free_port
  }

  if @stored.size == @config.capacity and @sweep(1) == 0 { fail :table_full }

  public = held else @own_port(packet) else address.at(@pick_port(packet, address))
  if held is none {
    @closes.retain(((closed, _)) => port_of(closed) != (protocol, public))
    _ = @free_first_expired(other => port_of(other) == (protocol, public))
    @pick_counts.increment((protocol, address))
  }

  @stored.push(Stored {
    connection: Connection { protocol, inside, public, remote },
    last_used: @now,
  })
}

fn PlainTable.stored_by(self, subscriber: Ipv4) -> List<Stored> {
  @stored.filter(stored => stored.connection.inside.address == subscriber)
}

fn PlainTable.remove_expired_of(edit self, subscriber: Ipv4) -> Bool {
  @remove_first_expired(own => own.inside.address == subscriber and own.protocol == :tcp)
    or @remove_first_expired(own => own.inside.address == subscriber)
}

fn PlainTable.ports_held_by(self, subscriber: Ipv4) -> Set<(Protocol, Endpoint)> {
  Set.of(@stored_by(subscriber).map(stored => port_of(stored.connection)))
}

fn PlainTable.ports_taken(self, address: Ipv4, protocol: Protocol) -> Set<u16> {
  Set.of(
    @stored
      .filter(stored => is_on(stored.connection, address, protocol))
      .map(stored => stored.connection.public.port)
  )
}

// The port that a household gets back, if it's at its allowance.
fn PlainTable.own_port(self, packet: Packet) -> Endpoint? {
  rest = try @config.port_rest
  own = @closes.filter(
    ((closed, time)) => closed.inside.address == packet.source.address
      and closed.protocol == packet.protocol
      and @now - time < rest
  )
  quarter = (Int(@config.ports.last) - @config.ports.first + 4) / 4
  if own.size >= max(quarter, @port_limit) { own[0].0.public } else { none }
}

// When each port of an address that has ever been used was freed, or will be, swept or not.
fn PlainTable.ends(self, address: Ipv4, protocol: Protocol) -> Map<u16, Duration> {
  var ends = Map<u16, Duration>()
  for (own, public), freed in @freed {
    if own == protocol and public.address == address { ends[public.port] = freed }
  }

  for stored in @stored {
    if is_on(stored.connection, address, protocol) {
      ends[stored.connection.public.port] = @expiry(stored)
    }
  }

  ends
}

// Those that are in use, and those that have longer to rest than some free one.
fn PlainTable.ports_passed_over(self, address: Ipv4, protocol: Protocol) -> Set<u16> {
  ends = @ends(address, protocol)
  var cutoff = @now - (@config.port_rest else 0s)
  if ends.size > @config.ports.last - @config.ports.first and ends.values().min() is some(first) {
    cutoff = max(cutoff, first)
  }

  Set.of(ends.filter_map((port, end) => if end > cutoff { port } else { none }))
}

// Tries 16 keyed ports, and then the blocks of 64 and the ports of one, each in a keyed order.
fn PlainTable.pick_port(self, packet: Packet, address: Ipv4) -> u16 {
  Packet { protocol, source, destination } = packet
  addresses = (u64(u32(source.address)) << 32) | u64(u32(destination.address))
  ports = (u64(source.port) << 32) | (u64(destination.port) << 16)
  var state = siphash.siphash13(@secret, addresses, concat([
    (ports + u64(256 * Int(protocol) + 1)).le_bytes(),
    u64(@pick_counts.get((protocol, address)) else 0).le_bytes(),
  ]))

  passed_over = @ports_passed_over(address, protocol)
  (first, last) = (Int(@config.ports.first), Int(@config.ports.last))
  for _ in 0..16 {
    port = u16(first + Int(state.mul_high(u64(last - first + 1))))
    if not passed_over.has(port) { return port }
    state = next_state(state)
  }

  for block in keyed_order(first / 64, last / 64, state) {
    for port in keyed_order(max(first, 64 * block), min(last, 64 * block + 63), next_state(state)) {
      if not passed_over.has(u16(port)) { return u16(port) }
    }
  }

  panic("an open that isn't refused has a port")
}

fn next_state(state: u64) -> u64 {
  state *% 6_364_136_223_846_793_005 +% 1_442_695_040_888_963_407
}

fn keyed_order(low: Int, high: Int, state: u64) -> List<Int> {
  var size = 1
  while size <= high - low { size *= 2 }
  (start, stride) = (Int(state >> 48), Int(u16.wrap(state >> 32) | 1))
  List.filled_by(size, step => low + (start + step * stride) % size).filter(at => at <= high)
}
