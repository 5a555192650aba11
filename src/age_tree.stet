// Keeps track of which slot in a run of slots may have been idle for longest, without being told
// when one is used. It remembers the oldest use that was last seen in each block of slots. A use
// only makes a slot younger, so nothing is older than the oldest of those sightings, and if that
// one's slot hasn't been used since, it's the oldest of all.
import ./hash_index { Slot }

// When a connection was last used. Each use has the next turn, which orders those at one time.
pub data Use { micros: Int, turn: Int }

pub data Sighting { use: Use, slot: Slot }

// What an empty block shows. It never gets old.
const nothing = Sighting { use: Use { micros: Int.max_value(), turn: Int.max_value() }, slot: 0 }

const block_size = 16
const fan_out = 8
const slots_per_cache_line = 2

// The levels above these are small enough to stay in the cache.
const prefetched_levels = 2

pub type AgeTree {
  first_slot: Slot,
  end_slot: Slot,
  pub readonly block_count: Size,

  // In the order of a heap, with the blocks last. Each other node repeats the oldest of its
  // children.
  nodes: List<Sighting>,
  first_block_node: Size,

  // A bit for each block whose sighting isn't `nothing`. It's small enough to stay in the cache.
  watched: List<u64>,
}

pub fn AgeTree.new(first_slot: Slot, slot_count: u32) -> AgeTree {
  block_count = Int(slot_count).ceil_div(block_size)
  parent_count = (block_count - 1).ceil_div(fan_out - 1)
  AgeTree {
    first_slot,
    end_slot: first_slot + slot_count,
    block_count,
    nodes: List.filled(1 + parent_count * fan_out, nothing),
    first_block_node: parent_count,
    watched: List.filled(block_count.ceil_div(64), u64(0)),
  }
}

pub fn AgeTree.oldest(self) -> Sighting { @nodes[0] }

// Starts to load the slots and the lowest nodes that the next `look_again` will read.
pub inline fn AgeTree.prefetch(self, prefetch_slot: fn(Int)) {
  if @oldest() == nothing { return }
  block = @block_of(@oldest().slot)
  for step in 0..block_size by slots_per_cache_line {
    prefetch_slot(@first_slot + block * block_size + step)
  }

  var at = @first_block_node + block
  for _ in 0..prefetched_levels {
    at = (at - 1) / fan_out
    for child in 1..=fan_out { @nodes.prefetch(at * fan_out + child) }
  }
}

// Notes that a slot was filled. Its use has to be later than all that the tree has seen.
pub fn AgeTree.add(edit self, slot: Slot, use: Use) {
  block = @block_of(slot)
  if (@watched[block / 64] & bit_of(block)) == 0 { @record(block, Sighting { use, slot }) }
}

// Looks again at the block of the oldest sighting. `use_of` is none for a slot that doesn't count.
pub inline fn AgeTree.look_again(edit self, use_of: fn(Slot) -> Use?) {
  block = @block_of(@oldest().slot)
  start = @first_slot + u32(block * block_size)
  var oldest = nothing
  for slot in start..min(start + block_size, @end_slot) {
    if use_of(slot) is some(use) and use.turn < oldest.use.turn { oldest = Sighting { use, slot } }
  }

  @record(block, oldest)
}

fn AgeTree.record(edit self, block: Size, sighting: Sighting) {
  edit bits = @watched[block / 64]
  bits = if sighting == nothing { bits & ~bit_of(block) } else { bits | bit_of(block) }

  var at = @first_block_node + block
  @nodes[at] = sighting
  while at > 0 {
    at = (at - 1) / fan_out
    first_child = at * fan_out + 1
    var oldest = first_child
    for child in first_child + 1..first_child + fan_out {
      if @nodes[child].use.turn < @nodes[oldest].use.turn { oldest = child }
    }

    @nodes[at] = @nodes[oldest]
  }
}

fn AgeTree.block_of(self, slot: Slot) -> Size { (slot - @first_slot) / block_size }

fn bit_of(block: Size) -> u64 { u64(1) << (block % 64) }
