// Keeps track of which slot in a run of slots may have been idle for longest, without being told
// when one is used. It remembers the oldest use that was last seen in each block of slots. A use
// only makes a slot younger, so nothing is older than the oldest of those sightings, and if that
// one's slot hasn't been used since, it's the oldest of all.
import ./hash_index { Slot }

// When a connection was last used. Each use has the next turn, which orders those at one time.
pub data Use { micros: Int, turn: Int }

pub data Sighting { use: Use, slot: Slot }

// What an empty block shows. It never gets old.
const nothing = Sighting { use: Use { micros: Int.max_value(), turn: Int.max_value() }, slot: 0 }

const block_size = 16
const fan_out = 8
const slots_per_cache_line = 2

// The levels above these are small enough to stay in the cache.
const prefetched_levels = 2

pub type AgeTree {
  pub readonly first_slot: Slot,
  pub readonly end_slot: Slot,
  pub readonly block_count: Size,

  // In the order of a heap, with the blocks last. Each other node repeats the oldest of its
  // children.
  nodes: List<Sighting>,
  first_block_node: Size,

  // A bit for each block whose sighting isn't `nothing`. It's small enough to stay in the cache.
  watched: List<u64>,
}
  claim @nodes.size == 1 + @first_block_node * fan_out
    and @first_block_node + @block_count <= @nodes.size
  claim @end_slot - @first_slot <= @block_count * block_size
  claim every at in 1..@nodes.size { is_in_order(@nodes, at) }
  claim every block in 0..@block_count {
    is_watched(@watched, block) == (@nodes[@first_block_node + block] != nothing)
  }

pub fn AgeTree.new(first_slot: Slot, slot_count: u32) -> AgeTree {
  claim result.first_slot == first_slot and result.end_slot == first_slot + slot_count
  claim result.has_seen_only([])

  block_count = Int(slot_count).ceil_div(block_size)
  parent_count = (block_count - 1).ceil_div(fan_out - 1)
  AgeTree {
    first_slot,
    end_slot: first_slot + slot_count,
    block_count,
    nodes: List.filled(1 + parent_count * fan_out, nothing),
    first_block_node: parent_count,
    watched: List.filled(block_count.ceil_div(64), u64(0)),
  }
}

pub fn AgeTree.oldest(self) -> Sighting { @nodes[0] }

// Starts to load the slots and the lowest nodes that the next `look_again` will read.
pub inline fn AgeTree.prefetch(self, prefetch_slot: fn(Int)) {
  if @oldest() == nothing { return }
  block = @block_of(@oldest().slot)
  for step in 0..block_size by slots_per_cache_line {
    prefetch_slot(@first_slot + block * block_size + step)
  }

  var at = @first_block_node + block
  for _ in 0..prefetched_levels {
    at = (at - 1) / fan_out
    for child in 1..=fan_out { @nodes.prefetch(at * fan_out + child) }
  }
}

// Notes that a slot was filled. Its use has to be later than all that the tree has seen.
// `_times` has the time of each turn so far, for the proof.
internal fn AgeTree.add(edit self, slot: Slot, use: Use, _times: ProofOnly<List<Int>>) {
  proved require @first_slot <= slot < @end_slot
  proved require @has_seen_only(_times) and use.is_in(_times) and use.turn == _times.size - 1

  claim @has_seen_only(_times) and @watches(slot, use.turn)
  claim every other: Slot {
    every turn: Int {
      if (old self).watches(other, turn) { @watches(other, turn) }
    }
  }

  block = @block_of(slot)
  if (@watched[block / 64] & bit_of(block)) == 0 { @record(block, Sighting { use, slot }) }
}

// Looks again at the block of the oldest sighting. `use_of` is none for a slot that doesn't count.
internal inline fn AgeTree.look_again(
  edit self,
  _times: ProofOnly<List<Int>>,
  use_of: fn(Slot) -> Use?,
) {
  proved require @has_seen_only(_times)
  proved require every slot in @first_slot..@end_slot {
    if use_of(slot) is some(use) { use.is_in(_times) }
  }

  claim @has_seen_only(_times)
  claim every slot in @first_slot..@end_slot {
    if use_of(slot) is some(use) and (old self).watches(slot, use.turn) { @watches(slot, use.turn) }
  }

  block = @block_of(@oldest().slot)
  start = @first_slot + u32(block * block_size)
  var oldest = nothing
  for slot in start..min(start + block_size, @end_slot) {
    invariant oldest == nothing or oldest.use.is_in(_times)
    invariant every other in start..slot {
      if use_of(other) is some(use) { oldest.use.turn <= use.turn }
    }

    if use_of(slot) is some(use) and use.turn < oldest.use.turn { oldest = Sighting { use, slot } }
  }

  @record(block, oldest)
}

fn AgeTree.record(edit self, block: Size, sighting: Sighting) {
  claim @nodes.size == old @nodes.size and @nodes[@first_block_node + block] == sighting
  claim every at in @first_block_node..@nodes.size {
    at == @first_block_node + block or @nodes[at] == (old @nodes)[at]
  }

  claim every node in @nodes { node == sighting or (old @nodes).has(node) }

  edit bits = @watched[block / 64]
  bits = if sighting == nothing { bits & ~bit_of(block) } else { bits | bit_of(block) }

  var at = @first_block_node + block
  @nodes[at] = sighting
  while at > 0 {
    invariant @nodes.size == old @nodes.size and 0 <= at < @nodes.size
    invariant every other in 1..@nodes.size {
      (other - 1) / fan_out == (at - 1).floor_div(fan_out) or is_in_order(@nodes, other)
    }

    at = (at - 1) / fan_out
    first_child = at * fan_out + 1
    var oldest = first_child
    for child in first_child + 1..first_child + fan_out {
      invariant every other in first_child..child {
        @nodes[oldest].use.turn <= @nodes[other].use.turn
      }

      if @nodes[child].use.turn < @nodes[oldest].use.turn { oldest = child }
    }

    @nodes[at] = @nodes[oldest]
  }
}

fn AgeTree.block_of(self, slot: Slot) -> Size { (slot - @first_slot) / block_size }

fn bit_of(block: Size) -> u64 { u64(1) << (block % 64) }

// Whether this use really happened, where `times` has the time of each turn so far.
pub spec fn Use.is_in(self, times: [Int]) -> Bool {
  0 <= @turn < times.size and times[@turn] == @micros
}

pub spec fn AgeTree.has_seen_only(self, times: [Int]) -> Bool {
  opaque

  every node in @nodes { node == nothing or node.use.is_in(times) }
}

// Whether the sighting in this slot's block is no later than this turn.
pub spec fn AgeTree.watches(self, slot: Int, turn: Int) -> Bool {
  opaque

  @first_slot <= slot < @end_slot
    and @nodes[@first_block_node + (slot - @first_slot) / block_size].use.turn <= turn
}

spec fn is_watched(watched: [u64], block: Int) -> Bool {
  0 <= block < 64 * watched.size and (watched[block / 64] & (u64(1) << (block % 64))) != 0
}

spec fn is_in_order(nodes: [Sighting], at: Int) -> Bool {
  0 < at < nodes.size and nodes[(at - 1) / fan_out].use.turn <= nodes[at].use.turn
}

pub proof fn oldest_is_no_later(tree: AgeTree, times: [Int], slot: Int, turn: Int) {
  require tree.has_seen_only(times), tree.watches(slot, turn), turn < Int.max_value()

  claim tree.oldest().use.turn <= turn and tree.oldest().use.is_in(times)

  root_is_oldest(tree, tree.first_block_node + (slot - tree.first_slot) / block_size)
}

proof fn root_is_oldest(tree: AgeTree, at: Int) {
  require 0 <= at < tree.nodes.size

  claim tree.nodes[0].use.turn <= tree.nodes[at].use.turn

  if at > 0 { root_is_oldest(tree, (at - 1) / fan_out) }
}
