// How many entries each subscriber has, and which they are.
//
// Keeping them in order of last use slows every packet, so that's only done for a subscriber who
// has too many to go through.
import ./age_tree { Use, nothing }
import ./config { Config }
import ./entries { Entries }
import ./groups { one_slot_changes_counts, stored_in }
import ./hash_index { Slot }
import ./packets { Connection, Protocol, protocol_count }
import ./queues { Queues }

// A subscriber's position in the block of inside addresses.
pub type Subscriber = distinct u32

pub type Roster {
  counts: List<u32>,

  // The slots of each subscriber and protocol.
  queues: Queues,

  // A subscriber who has more entries than this has a turn, after which each use has sent its entry
  // to the back. So the only entries that are out of order are this many, at the front.
  pub readonly most_unordered: u32?,
  ordered_after: List<Int>,
  pub readonly config: ProofOnly<Config>,
  pub readonly connections: ProofOnly<List<Connection?>>,
}
  claim @counts.size == @config.subscriber_count
  claim are_counted(@counts, @connections, @config)
  claim are_owned(@queues.members, @connections, @config)

pub fn Roster.new(config: Config, slot_count: u32, most_unordered: u32?) -> Roster {
  claim result.config == config and result.connections.size == slot_count
  claim every slot in 0..slot_count { result.connections[slot] is none }

  Roster {
    counts: List.filled(config.subscriber_count, u32(0)),
    queues: Queues.new(config.subscriber_count * protocol_count, slot_count),
    most_unordered,
    ordered_after: List.filled(config.subscriber_count, nothing.turn),
    config: proof_only(config),
    connections: proof_only(List<Connection?>.filled(slot_count, none)),
  }
}

pub inline fn Roster.count_of(self, subscriber: Subscriber) -> u32 {
  claim result == stored_in(@connections, @config, :subscriber(u32(subscriber)))

  @counts[u32(subscriber)]
}

pub inline fn Roster.keeps_order_for(self, subscriber: Subscriber) -> Bool {
  @ordered_after[u32(subscriber)] != nothing.turn
}

// Returns the longest idle. It goes through those of the subscriber's entries that are out of
// order.
internal fn Roster.oldest_of(
  self,
  subscriber: Subscriber,
  protocol: Protocol,
  entries: Entries,
) -> Slot? {
  proved require entries.connections == @connections

  claim if result is some(oldest) { @lists(subscriber, protocol, oldest) }
  claim every slot in 0..@connections.size {
    if @lists(subscriber, protocol, slot) {
      result is some(oldest)
        and entries.slots[oldest].last_use.turn <= entries.slots[slot].last_use.turn
    }
  }

  @queues.oldest(queue_of(subscriber, protocol), entries.slots, @ordered_after[u32(subscriber)])
}

pub fn Roster.prefetch(self, slot: Slot) { @queues.prefetch(slot) }

internal inline fn Roster.add(
  edit self,
  subscriber: Subscriber,
  connection: Connection,
  slot: Slot,
  use: Use,
) {
  proved require slot < @connections.size and @connections[slot] is none
  proved require u32(subscriber) == @config.number_of(connection.inside.address)

  claim @connections == (old @connections).with_item_at(slot, connection)

  proof one_slot_changes_counts(@connections, @config, slot, connection)
  if @counts[u32(subscriber)] == @most_unordered { @ordered_after[u32(subscriber)] = use.turn - 1 }
  @counts[u32(subscriber)] += 1
  @queues.push_back(queue_of(subscriber, connection.protocol), slot)
  @connections = proof_only(@connections.with_item_at(slot, connection))
}

// Notes a new use of an entry.
internal inline fn Roster.renew(
  edit self,
  subscriber: Subscriber,
  connection: Connection,
  slot: Slot,
) {
  proved require slot < @connections.size and @connections[slot] == connection
  proved require u32(subscriber) == @config.number_of(connection.inside.address)

  if @keeps_order_for(subscriber) {
    @queues.move_to_back(queue_of(subscriber, connection.protocol), slot)
  }
}

internal inline fn Roster.remove(
  edit self,
  subscriber: Subscriber,
  connection: Connection,
  slot: Slot,
) {
  proved require slot < @connections.size and @connections[slot] == connection
  proved require u32(subscriber) == @config.number_of(connection.inside.address)

  claim @connections == (old @connections).with_item_at(slot, none)

  proof one_slot_changes_counts(@connections, @config, slot, none)
  @queues.remove(queue_of(subscriber, connection.protocol), slot)
  @counts[u32(subscriber)] -= 1
  if @counts[u32(subscriber)] == @most_unordered { @ordered_after[u32(subscriber)] = nothing.turn }
  @connections = proof_only(@connections.with_item_at(slot, none))
}

fn queue_of(subscriber: Subscriber, protocol: Protocol) -> u32 {
  u32(u32(subscriber) * protocol_count + Int(protocol))
}

pub spec fn Roster.lists(self, subscriber: Subscriber, protocol: Protocol, slot: Int) -> Bool {
  0 <= slot < @connections.size
    and @connections[slot] is some(connection)
    and @config.number_of(connection.inside.address) == u32(subscriber)
    and connection.protocol == protocol
}

spec fn are_counted(counts: [u32], connections: [Connection?], config: Config) -> Bool {
  opaque

  every number in 0..counts.size {
    counts[number] == stored_in(connections, config, :subscriber(number))
  }
}

// Whether each subscriber's queues have just their stored connections.
spec fn are_owned(members: [u32?], connections: [Connection?], config: Config) -> Bool {
  opaque

  members.size == connections.size and every slot in 0..members.size {
    if connections[slot] is some(connection) {
      members[slot] is some(queue)
        and queue == 2 * config.number_of(connection.inside.address) + Int(connection.protocol)
    } else {
      members[slot] is none
    }
  }
}
