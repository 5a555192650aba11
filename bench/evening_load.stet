// Makes up the events of a provider's busy evening.
import conntable { Config, Event, Ipv4, Packet, Protocol, Table }
import random
import ./provider { household_count, provider, secret }

// The first few households try to open more connections than their limit allows.
const greedy_households = 12

const tick = 10ms
const dose = 16
const events_per_tick = 277

// About 80,000 more are live but silent, since they're UDP connections that were left to expire.
const busy_count = 15_000
const active_tcp_count = 50_000
const active_udp_count = 22_000

// Its recorded checksums are for households from 100.64.0.0 on.
pub fn evening_provider() -> Config {
  Config { ..provider(4), first_subscriber: Ipv4.from_octets(100, 64, 0, 0) }
}

// The warm-up brings an empty table to the state in which the evening finds it.
pub data Load { config: Config, warm_up: List<Event>, evening: List<Event> }

pub fn Load.new(config: Config, length: Duration) -> Load {
  var traffic = Traffic { table: Table.new(config, secret), rng: random.new(1) }
  for _ in 0..active_tcp_count { traffic.open(:tcp) }
  for _ in 0..active_udp_count { traffic.open(:udp) }
  traffic.run_for(config.udp_timeout)
  warm_up = replace(edit traffic.events, [])
  traffic.run_for(length)
  Load { config, warm_up, evening: take traffic.events }
}

type Flow { outgoing: Packet, incoming: Packet }

// It has a table of its own, to learn which ports the replies should go to.
type Traffic {
  table: Table,
  rng: random.Rng,
  events: List<Event> = [],

  // The connections of each protocol that still send. The busy ones come first.
  active: List<List<Flow>> = [[], []],
}

fn Traffic.run_for(edit self, length: Duration) {
  @events.reserve(length / tick * (events_per_tick + 1))
  for _ in 0..length / tick {
    @send(:tick(@table.now + tick, dose))
    for _ in 0..events_per_tick {
      match @rng.below(100) {
        0..=59 => @send(:inward(@pick_flow().incoming))
        60..=94 => @send(:outward(@pick_flow().outgoing))
        95 => @open(:tcp)
        96 => @open(:udp)
        97 => @end_tcp()
        else => @send(:inward(@stray()))
      }
    }
  }
}

fn Traffic.send(edit self, event: Event) {
  @events.push(event)
  _ = @table.apply(event)
}

fn Traffic.open(edit self, protocol: Protocol) {
  number = @rng.below(if @rng.below(20) == 0 { greedy_households } else { household_count })
  address = Ipv4(u32(@table.config.first_subscriber) + u32(number))
  source = address.at(u16(@rng.between(32_768, 60_999)))
  outgoing = Packet { protocol, source, destination: Ipv4(u32.wrap(@rng.next())).at(443) }
  @events.push(:outward(outgoing))
  sent = @table.translate_outward(outgoing) catch _ { return }
  @active[Int(protocol)].push(Flow { outgoing, incoming: sent.reply() })
  if protocol == :udp and @active_count(:udp) > active_udp_count { _ = @retire(:udp) }
}

// One in fifty goes silent without a close. An open takes the place of some, to make up for those
// that were refused.
fn Traffic.end_tcp(edit self) {
  if @active_count(:tcp) < active_tcp_count { return @open(:tcp) }
  flow = @retire(:tcp)
  if @rng.below(50) > 0 { @send(:close(flow.outgoing)) }
}

fn Traffic.active_count(self, protocol: Protocol) -> Size { @active[Int(protocol)].size }

fn Traffic.retire(edit self, protocol: Protocol) -> Flow {
  edit flows = @active[Int(protocol)]
  flows.swap_remove(@rng.below(flows.size))
}

fn Traffic.pick_flow(edit self) -> Flow {
  flows = @active[@rng.below(2)]
  busy = busy_count / 2
  flows[if @rng.below(5) < 4 { @rng.below(busy) } else { @rng.between(busy, flows.size - 1) }]
}

fn Traffic.stray(edit self) -> Packet {
  Packet {
    protocol: Protocol.all[@rng.below(2)],
    source: Ipv4(u32.wrap(@rng.next())).at(u16.wrap(@rng.next())),
    destination: @table.config.public_addresses[@rng.below(4)].at(u16.wrap(@rng.next())),
  }
}
