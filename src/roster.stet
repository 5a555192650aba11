// How many entries each subscriber has, and which they are.
//
// Keeping them in order of last use slows every packet, so that's only done for a subscriber who
// has too many to go through.
import ./age_tree { Use, nothing }
import ./config { Config }
import ./entries { Entries }
import ./groups { one_slot_changes_counts, stored_in }
import ./hash_index { Slot }
import ./packets { Connection, Protocol, protocol_count }
import ./queues { Queues, Rank }

// A subscriber's position in the block of inside addresses.
pub type Subscriber = distinct u32

pub type Roster {
  counts: List<u32>,

  // The slots of each subscriber and protocol.
  queues: Queues,

  // A subscriber who has more entries than this has a turn, after which each use has sent its entry
  // to the back. So the only entries that are out of order are this many, at the front.
  pub readonly most_unordered: u32?,
  ordered_after: List<Int>,
  pub readonly config: ProofOnly<Config>,
  pub readonly connections: ProofOnly<List<Connection?>>,

  // Each entry's last use. It's only kept up to date if there's a `most_unordered`.
  pub readonly uses: ProofOnly<List<Use?>>,
}
  claim @counts.size == @config.subscriber_count
  claim are_counted(@counts, @connections, @config)
  claim are_owned(@queues.members, @connections, @config)
  claim @ordered_after.size == @counts.size and @uses.size == @connections.size
  claim if @most_unordered is none {
    every turn in @ordered_after { turn == nothing.turn }
  } else {
    are_in_order(@queues.members, @queues.ranks, @uses, @ordered_after)
  }

pub fn Roster.new(config: Config, slot_count: u32, most_unordered: u32?) -> Roster {
  claim result.config == config and result.connections.size == slot_count
  claim every slot in 0..slot_count {
    result.connections[slot] is none and result.uses[slot] is none
  }

  claim result.most_unordered == most_unordered

  Roster {
    counts: List.filled(config.subscriber_count, u32(0)),
    queues: Queues.new(config.subscriber_count * protocol_count, slot_count),
    most_unordered,
    ordered_after: List.filled(config.subscriber_count, nothing.turn),
    config: proof_only(config),
    connections: proof_only(List<Connection?>.filled(slot_count, none)),
    uses: proof_only(List<Use?>.filled(slot_count, none)),
  }
}

pub inline fn Roster.count_of(self, subscriber: Subscriber) -> u32 {
  claim result == stored_in(@connections, @config, :subscriber(u32(subscriber)))

  @counts[u32(subscriber)]
}

pub inline fn Roster.keeps_order_for(self, subscriber: Subscriber) -> Bool {
  @ordered_after[u32(subscriber)] != nothing.turn
}

// Returns the longest idle. It goes through those of the subscriber's entries that are out of
// order.
internal fn Roster.oldest_of(
  self,
  subscriber: Subscriber,
  protocol: Protocol,
  entries: Entries,
) -> Slot? {
  proved require entries.connections == @connections
  proved require @most_unordered is none or entries.uses == @uses

  claim if result is some(oldest) { @lists(subscriber, protocol, oldest) }
  claim every slot in 0..@connections.size {
    if @lists(subscriber, protocol, slot) {
      result is some(oldest)
        and entries.slots[oldest].last_use.turn <= entries.slots[slot].last_use.turn
    }
  }

  (queue, turn) = (queue_of(subscriber, protocol), @ordered_after[u32(subscriber)])
  prove queue / 2 == u32(subscriber)
  prove every slot in 0..@connections.size {
    @queues.members[slot] is none or entries.uses[slot] == entries.slots[slot].last_use
  }

  prove @queues.is_ordered_after(queue, entries.slots, turn)
  @queues.oldest(queue, entries.slots, turn)
}

pub fn Roster.prefetch(self, slot: Slot) { @queues.prefetch(slot) }

internal inline fn Roster.add(
  edit self,
  subscriber: Subscriber,
  connection: Connection,
  slot: Slot,
  use: Use,
) {
  proved require slot < @connections.size and @connections[slot] is none
  proved require u32(subscriber) == @config.number_of(connection.inside.address)
  proved require @most_unordered is none or @precedes(use)

  claim @connections == (old @connections).with_item_at(slot, connection)
  claim @uses == (old @uses).with_item_at(slot, use)

  proof one_slot_changes_counts(@connections, @config, slot, connection)
  if @counts[u32(subscriber)] == @most_unordered { @ordered_after[u32(subscriber)] = use.turn - 1 }
  @counts[u32(subscriber)] += 1
  @queues.push_back(queue_of(subscriber, connection.protocol), slot)
  @connections = proof_only(@connections.with_item_at(slot, connection))
  @uses = proof_only(@uses.with_item_at(slot, use))
}

// Notes a new use of an entry.
internal inline fn Roster.renew(
  edit self,
  subscriber: Subscriber,
  connection: Connection,
  slot: Slot,
  _use: Use,
) {
  proved require slot < @connections.size and @connections[slot] == connection and @precedes(_use)
  proved require u32(subscriber) == @config.number_of(connection.inside.address)

  claim @uses == (old @uses).with_item_at(slot, _use)

  if @keeps_order_for(subscriber) {
    @queues.move_to_back(queue_of(subscriber, connection.protocol), slot)
  }

  @uses = proof_only(@uses.with_item_at(slot, _use))
}

// The same for an entry that needn't move, so there's nothing to run.
internal inline fn Roster.renew_in_place(edit self, _slot: Int, _use: Use) {
  proved require @may_stay_in_place(_slot) and @precedes(_use)

  claim @uses == (old @uses).with_item_at(_slot, _use)

  @uses = proof_only(@uses.with_item_at(_slot, _use))
}

internal inline fn Roster.remove(
  edit self,
  subscriber: Subscriber,
  connection: Connection,
  slot: Slot,
) {
  proved require slot < @connections.size and @connections[slot] == connection
  proved require u32(subscriber) == @config.number_of(connection.inside.address)

  claim @connections == (old @connections).with_item_at(slot, none)
  claim @uses == (old @uses).with_item_at(slot, none)

  proof one_slot_changes_counts(@connections, @config, slot, none)
  @queues.remove(queue_of(subscriber, connection.protocol), slot)
  @counts[u32(subscriber)] -= 1
  if @counts[u32(subscriber)] == @most_unordered { @ordered_after[u32(subscriber)] = nothing.turn }
  @connections = proof_only(@connections.with_item_at(slot, none))
  @uses = proof_only(@uses.with_item_at(slot, none))
}

fn queue_of(subscriber: Subscriber, protocol: Protocol) -> u32 {
  u32(u32(subscriber) * protocol_count + Int(protocol))
}

pub spec fn Roster.lists(self, subscriber: Subscriber, protocol: Protocol, slot: Int) -> Bool {
  0 <= slot < @connections.size
    and @connections[slot] is some(connection)
    and @config.number_of(connection.inside.address) == u32(subscriber)
    and connection.protocol == protocol
}

pub spec fn Roster.may_stay_in_place(self, slot: Int) -> Bool {
  0 <= slot < @connections.size
    and @connections[slot] is some(connection)
    and (@most_unordered is none
      or @ordered_after.get(@config.number_of(connection.inside.address)) == nothing.turn)
}

// Whether every entry was last used before this.
pub spec fn Roster.precedes(self, use: Use) -> Bool {
  0 <= use.turn < nothing.turn and every slot in 0..@uses.size {
    if @uses[slot] is some(earlier) { earlier.turn < use.turn }
  }
}

// Whether no entry that was used after its subscriber's turn has a longer idle one behind it.
spec fn are_in_order(members: [u32?], ranks: [Rank], uses: [Use?], ordered_after: [Int]) -> Bool {
  opaque

  ranks.size == members.size and uses.size == members.size and every slot in 0..members.size {
    every behind in 0..members.size {
      if members[slot] is some(queue)
          and members[behind] == queue
          and ranks[slot].value < ranks[behind].value
          and uses[slot] is some(use)
          and uses[behind] is some(later)
          and queue / 2 < ordered_after.size
          and ordered_after[queue / 2] < use.turn {
        use.turn <= later.turn
      }
    }
  }
}

spec fn are_counted(counts: [u32], connections: [Connection?], config: Config) -> Bool {
  opaque

  every number in 0..counts.size {
    counts[number] == stored_in(connections, config, :subscriber(number))
  }
}

// Whether each subscriber's queues have just their stored connections.
spec fn are_owned(members: [u32?], connections: [Connection?], config: Config) -> Bool {
  opaque

  members.size == connections.size and every slot in 0..members.size {
    if connections[slot] is some(connection) {
      members[slot] is some(queue)
        and queue == 2 * config.number_of(connection.inside.address) + Int(connection.protocol)
    } else {
      members[slot] is none
    }
  }
}
