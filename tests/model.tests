// Compares the table with a plain list of live connections. The list has no indexes, counts or
// sweeps, and forgets a connection as soon as it expires. The table may choose any port that the
// list has free and that the rules on rests allow, and every other answer has to be the same. Each
// run is also compared with the plain version, which leaves the table no choice.
import conntable {
  Config, Connection, Endpoint, Event, Ipv4, Outcome, Packet, PortRange, Protocol, Refusal, Table,
  Timeout,
}
import random { Rng }
import ./helpers { either_way, household, packet_from, village }
import ./plain { PlainTable }

data Live { connection: Connection, last_used: Duration }

type Model {
  config: Config,
  port_limit: Int,
  connection_limit: Int,
  now: Duration = 0s,
  live: List<Live> = [],

  // When a connection last ended on each port.
  ends: Map<(Protocol, Endpoint), Duration> = Map(),

  // The household whose close freed each port, unless it has been given out since.
  closers: Map<(Protocol, Endpoint), Ipv4> = Map(),
}

fn outgoing(connection: Connection) -> Packet {
  Packet {
    protocol: connection.protocol,
    source: connection.inside,
    destination: connection.remote,
  }
}

fn incoming(connection: Connection) -> Packet {
  Packet {
    protocol: connection.protocol,
    source: connection.remote,
    destination: connection.public,
  }
}

fn Model.public_address_of(self, inside: Ipv4) -> Ipv4? {
  number = Int(u32(inside)) - Int(u32(@config.first_subscriber))
  if not 0 <= number < @config.subscriber_count { return none }
  @config.public_addresses[number % @config.public_addresses.size]
}

fn Model.ports_in_use(self, address: Ipv4, protocol: Protocol) -> Set<u16> {
  Set.of(
    @live
      .map(live => live.connection)
      .filter(
        connection => connection.public.address == address and connection.protocol == protocol
      )
      .map(connection => connection.public.port)
  )
}

fn Model.rest_left(self, protocol: Protocol, public: Endpoint) -> Duration {
  end = @ends.get((protocol, public)) else return 0s
  max(0s, (@config.port_rest else 0s) - (@now - end))
}

// A resting port is only picked if each free one has at least as long to go.
fn Model.expect_best_rested(self, protocol: Protocol, picked: Endpoint) {
  left = @rest_left(protocol, picked)
  if left == 0s { return }
  in_use = @ports_in_use(picked.address, protocol)
  for port in @config.ports.first..=@config.ports.last {
    expect in_use.has(port) or @rest_left(protocol, picked.address.at(port)) >= left
  }
}

// A household at its allowance gets the longest rested of the ports that count against it.
fn Model.expect_allowed(self, household: Ipv4, protocol: Protocol, picked: Endpoint) {
  var rests_left = Map<Endpoint, Duration>()
  for (own, public), closer in @closers {
    left = @rest_left(own, public)
    if closer == household and own == protocol and left > 0s { rests_left[public] = left }
  }

  port_count = Int(@config.ports.last) - @config.ports.first + 1
  if 4 * rests_left.size >= port_count and rests_left.size >= @port_limit {
    expect rests_left.get(picked) == rests_left.values().min()
  } else {
    @expect_best_rested(protocol, picked)
  }
}

fn Model.note_end(edit self, connection: Connection, time: Duration) {
  edit end = @ends.get_or_insert((connection.protocol, connection.public), time)
  end = max(end, time)
}

// The port that a packet's socket holds.
fn Model.port_of(self, packet: Packet) -> Endpoint? {
  if not @config.one_port_per_socket { return none }
  @live.first_where(
    live => live.connection.protocol == packet.protocol and live.connection.inside == packet.source
  )?.connection.public
}

fn Model.refusal(self, packet: Packet) -> Refusal? {
  address = @public_address_of(packet.source.address) else return :not_a_subscriber
  own = @live.filter(live => live.connection.inside.address == packet.source.address)
  held = Set.of(own.map(live => (live.connection.protocol, live.connection.public)))
  needs_port = @port_of(packet) is none
  if needs_port and held.size >= @port_limit { return :subscriber_at_limit }
  if own.size >= @connection_limit { return :too_many_connections }
  in_use = @ports_in_use(address, packet.protocol)
  if needs_port and in_use.size > @config.ports.last - @config.ports.first { return :no_free_port }
  if @live.size >= @config.capacity { :table_full } else { none }
}

fn Model.expect_outward(edit self, packet: Packet, outcome: Outcome) {
  if edit @live.first_where(live => outgoing(live.connection) == packet) is some(live) {
    expect outcome == :translated(Packet { ..packet, source: live.connection.public })
    live.last_used = @now
  } else if @refusal(packet) is some(refusal) {
    expect outcome == :refused(refusal)
  } else {
    :translated(sent) = outcome else panic("{packet} had room, but got {outcome}")
    Packet { protocol, source: inside, destination: remote } = packet
    public = sent.source
    expect sent == Packet { ..packet, source: public }
    expect public.address == @public_address_of(inside.address)
    expect @config.ports.first <= public.port <= @config.ports.last
    if @port_of(packet) is some(held) {
      expect public == held
    } else {
      expect not @ports_in_use(public.address, protocol).has(public.port)
      @expect_allowed(inside.address, protocol, public)
      _ = @closers.swap_remove((protocol, public))
    }

    @live.push(Live {
      connection: Connection { protocol, inside, public, remote },
      last_used: @now,
    })
  }
}

fn Model.expect_inward(edit self, packet: Packet, outcome: Outcome) {
  if edit @live.first_where(live => incoming(live.connection) == packet) is some(live) {
    expect outcome == :translated(Packet { ..packet, destination: live.connection.inside })
    live.last_used = @now
  } else {
    expect outcome == :refused(:no_connection)
  }
}

fn Model.expect_close(edit self, packet: Packet, outcome: Outcome) {
  if @live.find_where(live => outgoing(live.connection) == packet) is some(at) {
    closed = @live.remove(at).connection
    expect outcome == :closed(closed)
    @note_end(closed, @now)
    if not @ports_in_use(closed.public.address, closed.protocol).has(closed.public.port) {
      @closers[(closed.protocol, closed.public)] = closed.inside.address
    }
  } else {
    expect outcome == :refused(:no_connection)
  }
}

fn Model.pass_time(edit self, time: Duration) {
  if time > @now { @now = time }
  (tcp, udp) = (@config.tcp_timeout, @config.udp_timeout)
  for live in replace(edit @live, []) {
    expiry = live.last_used + if live.connection.protocol == :tcp { tcp } else { udp }
    if @now < expiry { @live.push(live) } else { @note_end(live.connection, expiry) }
  }
}

fn apply_to_both(edit table: Table, edit model: Model, event: Event) -> ignorable Outcome {
  stored = table.stored_count()
  found = if event is :inward(packet) { table.find_inward(packet) } else { none }
  outcome = table.apply(event)
  match event {
    :outward(packet) => model.expect_outward(packet, outcome)
    :inward(packet) => {
      model.expect_inward(packet, outcome)

      // Just the packets that `find_inward` finds get in, and they go to that connection's inside.
      expect outcome
        == if found is some(connection) {
          :translated(Packet { ..packet, destination: connection.inside })
        } else {
          :refused(:no_connection)
        }
    }
    :close(packet) => model.expect_close(packet, outcome)
    :tick(time, dose) => {
      model.pass_time(time)
      swept = min(dose, stored - model.live.size)
      expect outcome == :swept(swept) and table.stored_count() == stored - swept
    }
  }

  outcome
}

// Looks a connection up from both sides, whether it's still live or long gone.
fn expect_same_lookups(table: Table, model: Model, connection: Connection) {
  (from_inside, from_outside) = (outgoing(connection), incoming(connection))
  expect table.find_outward(from_inside)
    == model.live.first_where(live => outgoing(live.connection) == from_inside)?.connection
  expect table.find_inward(from_outside)
    == model.live.first_where(live => incoming(live.connection) == from_outside)?.connection
}

// The first tick jumps to about `start`, and each one moves the clock by a few steps. For
// each 13 events of any kind, there are `extra_closes` of a live connection.
data Pace { start: Duration = 0s, step: Duration = 1s, extra_closes: Size = 0 }

// Some packets come from strangers on either side of the block, and some ticks go back in time.
fn random_event(edit rng: Rng, model: Model, past: [Connection], pace: Pace) -> Event {
  sender = rng.between(-1, model.config.subscriber_count)
  var packet = packet_from(sender, u16(rng.below(model.port_limit)), Protocol.all[rng.below(2)])
  packet.destination = Ipv4(u32(rng.below(2))).at(u16(rng.below(2)))
  known = rng.choice(past.last_items(2 * model.config.capacity)) else return :outward(packet)
  match rng.below(13 + pace.extra_closes) {
    0 | 1 => :outward(outgoing(known))
    2 | 3 => :inward(incoming(known))
    4 => :inward(Packet { ..packet.reply(), destination: known.public })
    5 => :inward(misaddressed(edit rng, incoming(known), model.config))
    6 => :close(outgoing(known))
    7 => :tick(max(model.now, pace.start) + pace.step * rng.between(-1, 3), rng.below(2))
    8..=12 => :outward(packet)
    else => :close(outgoing(rng.choice(model.live)?.connection else known))
  }
}

// Changes just one part of a reply's outside key.
fn misaddressed(edit rng: Rng, take reply: Packet, config: Config) -> Packet {
  match rng.below(4) {
    0 => reply.protocol = Protocol.all[rng.below(2)]
    1 => reply.destination.address =
      config.public_addresses[rng.below(config.public_addresses.size)]
    2 => reply.destination.address = Ipv4(u32.wrap(rng.next()))
    else => reply.destination.port ^= u16(1) << rng.below(16)
  }

  reply
}

// Returns the refusals that the run met.
fn compare(
  config: Config,
  port_limit: Int,
  seed: u64,
  event_count: Int,
  pace: Pace = Pace {},
) -> ignorable Set<Refusal> {
  secret = [u8.wrap(seed); 16]
  var rng = random.new(seed), table = Table.new(config, secret)
  connection_limit =
    config.connection_limit else max(config.capacity / config.subscriber_count, port_limit)
  var model = Model { config, port_limit, connection_limit }
  var past = List<Connection>()
  var refusals = Set<Refusal>()
  var events = List<Event>(), outcomes = List<Outcome>()
  var plain = PlainTable { config, port_limit, connection_limit, secret }
  for _ in 0..event_count {
    live_before = model.live.size
    event = random_event(edit rng, model, past, pace)
    outcome = apply_to_both(edit table, edit model, event)
    expect outcome == plain.apply(event) and table.stored_count() == plain.stored.size
    events.push(event)
    outcomes.push(outcome)
    if outcome is :refused(why) { refusals.add(why) }
    if model.live.size > live_before { past.push(model.live[live_before].connection) }
    if rng.choice(past) is some(connection) { expect_same_lookups(table, model, connection) }
  }

  for connection in past { expect_same_lookups(table, model, connection) }
  apply_to_both(
    edit table,
    edit model,
    :tick(model.now + max(config.tcp_timeout, config.udp_timeout), config.capacity),
  )
  expect table.stored_count() == 0
  expect_same_in_bursts(Table.new(config, secret), events, outcomes)
  expect_same_fully_swept(Table.new(config, secret), events, outcomes)
  refusals
}

fn expect_same_in_bursts(take table: Table, events: [Event], expected: [Outcome]) {
  var reported = 0
  table.apply_all(events, (at, outcome) => {
    expect at == reported and outcome == expected[at]
    reported += 1
  })

  expect reported == events.size
}

// If sweeping had any say in a port, someone who knew how far behind it was could narrow it down.
fn expect_same_fully_swept(take table: Table, events: [Event], expected: [Outcome]) {
  for at, event in events {
    outcome = table.apply(event)
    if event is :tick(_, _) {
      table.sweep(table.config.capacity)
    } else {
      expect outcome == expected[at]
    }
  }
}

// None is 0.0.0.0 or a subscriber's, since the table refuses those.
fn random_addresses(edit rng: Rng, count: Size) -> List<Ipv4> {
  Set.of(List.filled_by(count, _ => u32.wrap(rng.next())))
    .keys()
    .filter(bits => bits != 0 and not u32(household(0)) <= bits < u32(household(200)))
    .map(bits => Ipv4(bits))
}

// The rest is longer than one of the village's timeouts, and shorter than the other.
const rests: List<Timeout?> = [none, 6s]

type Few = Int where 1 <= it <= 6
type SmallCapacity = Int where 1 <= it <= 20

test "small tables agree with the list" (
  capacity: SmallCapacity,
  subscriber_count: Few,
  port_count: Few,
  port_limit: Few,
  seed: u64,
) {
  ports = PortRange { first: u16(65_536 - port_count), last: 65_535 }
  config = Config { ..either_way(village(), rests), capacity, subscriber_count, ports, port_limit }
  compare(config, port_limit, seed, 600)
}

test "tables with a connection limit agree with the list" (
  capacity: SmallCapacity,
  port_limit: Few,
  connection_limit: Few,
  seed: u64,
) {
  config = Config { ..either_way(village(), rests), capacity, port_limit, connection_limit }
  compare(config, port_limit, seed, 600)
}

test "tables with far more ports than room agree with the list" (
  capacity: SmallCapacity,
  port_limit: Few,
  seed: u64,
) {
  var rng = random.new(seed)
  public_addresses = random_addresses(edit rng, 3)
  ports = PortRange { first: 1, last: u16(rng.between(11, 200)) }
  config = Config { ..either_way(village(), rests), capacity, public_addresses, ports, port_limit }
  compare(config, port_limit, seed, 600)
}

// So many pools can't all have a shortcut. The larger capacity makes the inward hash perfect.
test "tables with many public addresses agree with the list" (seed: u64) {
  var rng = random.new(seed)
  config = Config {
    ..either_way(village(), rests),
    capacity: each(40, 600),
    subscriber_count: 200,
    public_addresses: random_addresses(edit rng, 150),
    ports: PortRange { first: 1023, last: 1024 },
    port_limit: 2,
  }

  compare(config, 2, seed, 600)
}

test "tables agree with the list however finely the clock moves, and however late" (seed: u64) {
  var rng = random.new(seed)
  step = each(1us, 1us * rng.between(2, 999), 1us * rng.between(1000, 999_999), 1000h)

  // The clock soon crosses a power of two, where a time that's kept in too few bits would wrap.
  start = 1us * (1 << rng.between(10, 56)) - step * 20
  rest = step * rng.between(2, 12) + 1us * rng.between(-1, 1)
  config = Config {
    ..either_way(village(), rests: [none, rest]),
    ports: PortRange { first: 1, last: each(u16(4), 200) },
    tcp_timeout: step * 10 + 1us * rng.between(-1, 1),
    udp_timeout: step * 4 + 1us * rng.between(-1, 1),
    port_limit: 3,
  }

  compare(config, 3, seed, 600, Pace { start, step })
}

type PortCount = Int where 1 <= it <= 30

// The rests are long, so households reach their allowances, and together leave every port resting.
test "tables whose households close many connections agree with the list" (
  subscriber_count: Few,
  port_count: PortCount,
  port_limit: Few,
  seed: u64,
) {
  config = Config {
    ..either_way(village()),
    subscriber_count,
    public_addresses: [Ipv4(7)],
    ports: PortRange { first: 60, last: u16(59 + port_count) },
    port_limit,
    port_rest: 20s,
  }

  compare(config, port_limit, seed, 600, Pace { extra_closes: 6 })
}

test "with fair shares, nobody is refused because of a neighbor" (seed: u64) {
  refusals = compare(Config { ..either_way(village(), rests), capacity: 8 }, 2, seed, 600)
  expect not refusals.has(:no_free_port) and not refusals.has(:table_full)
}

test "a batch may be empty, or end anywhere in a burst" {
  compare(either_way(village(), rests), 2, 1, each(0..70) + each(0, 230))
}

test "a crowded table agrees with the list through a long run" {
  config = Config {
    capacity: 260,
    first_subscriber: household(0),
    subscriber_count: 10,
    public_addresses: [Ipv4(7), Ipv4(5), Ipv4(6)],
    ports: PortRange { first: 40, last: 94 },
    port_limit: 30,
    tcp_timeout: 150s,
    udp_timeout: 70s,
    port_rest: each(none, 30s),
  }

  // The default connection limit is never below the port limit.
  expect compare(config, 30, 1, 20_000)
    == Set.of(Refusal.all.filter(why => why != :too_many_connections))
}

// Its sockets have many peers, so a port's connections expire and are closed in every order.
test "a crowded table of sockets agrees with the list through a long run" {
  config = Config {
    ..village(),
    capacity: 70,
    subscriber_count: 6,
    ports: PortRange { first: 62, last: 68 },
    port_limit: 5,
    connection_limit: 14,
    tcp_timeout: 45s,
    udp_timeout: 20s,
    one_port_per_socket: true,
    port_rest: each(none, 10s),
  }

  expect compare(config, 5, each(u64(1), 2), 20_000) == Set.of(Refusal.all)
}

test "a table whose sweeps keep falling behind agrees with the list through a long run" {
  config = Config {
    ..either_way(village(), rests: [none, 30s]),
    capacity: 150,
    subscriber_count: 8,
    ports: PortRange { first: 1, last: each(u16(75), 5000) },
    port_limit: 20,
    tcp_timeout: 45s,
    udp_timeout: 20s,
  }

  compare(config, 20, 2, 6000)
}
