// What the proofs count against each limit. None of it is run.
import ./config { Config }
import ./packets { Connection }

// The connections that count against one limit. Subscribers and pools go by their numbers.
pub type Group = subscriber(Int) | pool(Int) | everyone

pub spec fn Group.has(self, config: Config, connection: Connection) -> Bool {
  match self {
    :subscriber(number) => config.number_of(connection.inside.address) == number
    :pool(pool) => config.pool_of(connection.inside.address, connection.protocol) == pool
    :everyone => true
  }
}

pub spec fn stored_in(connections: [Connection?], config: Config, group: Group) -> Int {
  opaque

  connections.count(stored => stored is some(connection) and group.has(config, connection))
}

// If only items that pass in `many` pass in `few`, the counts are equal just when all of those do.
pub proof fn fewer_pass<A: Exact, B: Exact>(
  few: [A],
  many: [B],
  in_few: fn(A) -> Bool,
  in_many: fn(B) -> Bool,
) {
  require few.size == many.size,
    every at in 0..few.size {
      if in_few(few[at]) { in_many(many[at]) }
    }

  decreases few.size

  claim few.count(in_few) <= many.count(in_many)
  claim (few.count(in_few) == many.count(in_many)) == every at in 0..few.size {
    if in_many(many[at]) { in_few(few[at]) }
  }

  if few.size > 0 {
    fewer_pass(few[..few.size - 1], many[..few.size - 1], in_few, in_many)
  }
}

pub proof fn one_slot_changes_counts(
  connections: [Connection?],
  config: Config,
  slot: Int,
  now: Connection?,
) {
  require 0 <= slot < connections.size

  claim every group: Group {
    stored_in(connections.with_item_at(slot, now), config, group)
      == stored_in(connections, config, group)
        - Int(connections[slot] is some(gone) and group.has(config, gone))
        + Int(now is some(added) and group.has(config, added))
  }
}
