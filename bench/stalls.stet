// Times every event while a crowd of connections opens together and comes due together, as after a
// power cut. It fails if any one event holds up the rest.
import conntable { Config, Event, Ipv4, Outcome, Packet, PortRange, Protocol }
import ./provider { household, household_count, provider }
import ./stopwatch { Stopwatch, has_no_stall }
import ./storm

const port_limit = 430
const crowd_size = 200_000
const dose = 16
const storm_count = 8

fn with_port_limit(address_count: Size) -> Config {
  Config { ..provider(address_count), port_limit }
}

fn packet_from(number: Int, port: Int, protocol: Protocol) -> Packet {
  source = household(number).at(u16(port))
  Packet { protocol, source, destination: Ipv4.from_octets(192, 0, 2, 9).at(443) }
}

fn send(edit watch: Stopwatch, packet: Packet) {
  if watch.apply(:outward(packet)) is :refused(why) { panic("{packet} was refused: {why}") }
}

fn check(edit watch: Stopwatch, event: Event, expected: Outcome) {
  outcome = watch.apply(event)
  if outcome != expected { panic("{event} gave {outcome}, and not {expected}") }
}

// All the households but the first take turns.
fn crowd_sends(edit watch: Stopwatch, time: Duration) {
  watch.apply(:tick(time, 0))
  for n in 0..crowd_size {
    send(edit watch, packet_from(1 + n % (household_count - 1), n / (household_count - 1), :udp))
  }
}

fn refusal_at_the_limit(edit watch: Stopwatch) {
  crowd_sends(edit watch, 0s)
  for port in 0..port_limit { send(edit watch, packet_from(0, port, :tcp)) }
  watch.apply(:tick(300s, 0))
  check(edit watch, :outward(packet_from(0, port_limit, :tcp)), :refused(:subscriber_at_limit))
  if watch.table.stored_count() != crowd_size + port_limit { panic("a refusal removed something") }
  check(edit watch, :tick(300s, dose), :swept(dose))
}

fn sweep_of_nothing(edit watch: Stopwatch) {
  crowd_sends(edit watch, 0s)
  crowd_sends(edit watch, 200s)
  check(edit watch, :tick(299.99s, dose), :swept(0))
  check(edit watch, :tick(300s, dose), :swept(0))
  check(edit watch, :tick(500s, dose), :swept(dose))
}

fn refusal_when_full(edit watch: Stopwatch) {
  crowd_sends(edit watch, 0s)
  crowd_sends(edit watch, 200s)
  watch.apply(:tick(300s, 0))
  check(edit watch, :outward(packet_from(0, 0, :tcp)), :refused(:table_full))
  watch.apply(:tick(500s, 0))
  send(edit watch, packet_from(0, 0, :tcp))
}

// Each household has one socket, and there's a port for all but the last.
fn one_port_short(port_count: Size) -> Config {
  Config {
    ..provider(1),
    subscriber_count: port_count + 1,
    ports: PortRange { first: 1024, last: u16(1023 + port_count) },
    port_limit: 1,
    one_port_per_socket: true,
  }
}

fn packet_to_peer(number: Int, peer: Int) -> Packet {
  Packet { ..packet_from(number, 6881, :udp), destination: Ipv4(u32(0x0b00_0000 + peer)).at(6881) }
}

fn sockets_send(edit watch: Stopwatch, time: Duration, peer_count: Int) {
  watch.apply(:tick(time, 0))
  for peer in 0..peer_count {
    for number in 0..watch.table.config.ports.count() {
      send(edit watch, packet_to_peer(number, peer))
    }
  }
}

fn last_port_expires(edit watch: Stopwatch, peer_count: Int) {
  sockets_send(edit watch, 0s, peer_count)
  newcomer = packet_to_peer(watch.table.config.subscriber_count - 1, 0)
  watch.apply(:tick(299s, 0))
  check(edit watch, :outward(newcomer), :refused(:no_free_port))
  watch.apply(:tick(300s, 0))
  send(edit watch, newcomer)
  check(edit watch, :tick(300s, dose), :swept(dose))
}

// Most connections have expired, but every port has a live one until that's closed.
fn last_port_is_closed(edit watch: Stopwatch, peer_count: Int) {
  sockets_send(edit watch, 0s, peer_count)
  sockets_send(edit watch, 200s, 1)
  last = watch.table.config.subscriber_count - 1
  watch.apply(:tick(300s, 0))
  check(edit watch, :outward(packet_to_peer(last, 0)), :refused(:no_free_port))
  watch.apply(:close(packet_to_peer(last / 2, 0)))
  send(edit watch, packet_to_peer(last, 0))
}

// A sweep's work mustn't grow even with the connection limit.
fn one_socket_is_swept(edit watch: Stopwatch) {
  sockets_send(edit watch, 0s, crowd_size)
  for peer in reverse crowd_size / 2..crowd_size { watch.apply(:close(packet_to_peer(0, peer))) }
  while watch.table.stored_count() > 0 { check(edit watch, :tick(300s, dose), :swept(dose)) }
}

// Five households, with an allowance of a quarter each, go through all the ports of their address
// twice within one rest.
fn every_port_rests(edit watch: Stopwatch) {
  for n in 0..2 * watch.table.config.ports.count() {
    packet = packet_from(4 * (n % 5), 5000, :udp)
    watch.apply(:tick(1us * n, 0))
    send(edit watch, packet)
    watch.apply(:close(packet))
  }
}

// One household goes over its allowance, and then all those rests end together.
fn allowance_is_renewed(edit watch: Stopwatch) {
  for time in [0s, 120s] {
    watch.apply(:tick(time, 0))
    for _ in 0..watch.table.config.ports.count() / port_limit {
      for port in 0..port_limit { send(edit watch, packet_from(0, port, :udp)) }
      for port in 0..port_limit { watch.apply(:close(packet_from(0, port, :udp))) }
    }
  }
}

// Every port has expired unswept, and none has rested until the clock moves again.
fn rests_end_unswept(edit watch: Stopwatch) {
  sockets_send(edit watch, 0s, 4)
  packet = packet_to_peer(watch.table.config.subscriber_count - 1, 0)
  for time in [300s, 420s - 1us, 420s] {
    watch.apply(:tick(time, 0))
    for _ in 0..1000 {
      send(edit watch, packet)
      watch.apply(:close(packet))
    }
  }
}

fn play_defaults() -> List<Bool> {
  var verdicts = List<Bool>()

  // With 16 addresses the pools share the inward array, and with 4 its hash is perfect.
  for count in [16, 4] {
    (roomy, full) =
      (with_port_limit(count), Config { ..with_port_limit(count), capacity: crowd_size })
    verdicts.push(has_no_stall("at the limit, on {count} addresses", roomy, refusal_at_the_limit))
    verdicts.push(has_no_stall("none expired, on {count} addresses", roomy, sweep_of_nothing))
    verdicts.push(has_no_stall("table full, on {count} addresses", full, refusal_when_full))
  }

  for seed in u64(1)..=storm_count {
    verdicts.push(
      has_no_stall(
        "storm {seed}",
        storm.settings(seed),
        (edit watch) => storm.play(edit watch, seed),
      )
    )
  }

  verdicts
}

fn play_sockets() -> List<Bool> {
  var verdicts = List<Bool>()
  for (port_count, peer_count) in [(600, 400), (64_512, 4)] {
    config = one_port_short(port_count)
    verdicts.push(
      has_no_stall(
        "one of {port_count} ports expires",
        config,
        (edit watch) => last_port_expires(edit watch, peer_count),
      )
    )
    verdicts.push(
      has_no_stall(
        "one of {port_count} ports is closed",
        config,
        (edit watch) => last_port_is_closed(edit watch, peer_count),
      )
    )
  }

  verdicts.push(
    has_no_stall(
      "one socket is swept",
      Config { ..one_port_short(1), connection_limit: crowd_size },
      one_socket_is_swept,
    )
  )
  for seed in u64(1)..=storm_count {
    verdicts.push(
      has_no_stall(
        "storm {seed} of sockets",
        storm.socket_settings(seed),
        (edit watch) => storm.play(edit watch, seed),
      )
    )
  }

  verdicts
}

fn resting(config: Config) -> Config { Config { ..config, port_rest: 2m } }

fn play_rests() -> List<Bool> {
  var verdicts: List<Bool> = [
    has_no_stall("every port rests", resting(with_port_limit(4)), every_port_rests),
    has_no_stall("an allowance is renewed", resting(with_port_limit(4)), allowance_is_renewed),
    has_no_stall("rests end unswept", resting(one_port_short(64_512)), rests_end_unswept),
    has_no_stall(
      "one of 600 ports is closed",
      resting(one_port_short(600)),
      (edit watch) => last_port_is_closed(edit watch, 400),
    ),
  ]

  for seed in u64(1)..=storm_count {
    config = if seed % 2 == 0 { storm.settings(seed) } else { storm.socket_settings(seed) }
    verdicts.push(
      has_no_stall(
        "storm {seed} with rests",
        resting(config),
        (edit watch) => storm.play(edit watch, seed),
      )
    )
  }

  verdicts
}

fn main() -> u8 {
  verdicts = match Env.args() {
    [] => play_defaults()
    ["--one-port-per-socket"] => play_sockets()
    ["--port-rest"] => play_rests()
    else => {
      Log.line("usage: stalls [--one-port-per-socket | --port-rest]")
      return 2
    }
  }

  if verdicts.has(false) { 1 } else { 0 }
}
