// Knows which holder of a pool's ports has been idle for longest, given that of each block. A
// holder is a connection, or a socket if there's one port for each. The tree is the same size for
// every pool, so a change climbs four levels at most.
import ./hash_index { Slot }
import ./port_pool { Block, block_count }

// When a connection or a socket was last used. Each use has the next turn, which orders those at
// one time.
pub data Use { micros: Int, turn: Int }

// A holder's slot, and the turn of its last use.
pub data Sighting { turn: Int, slot: Slot }

// What an empty block shows. It's later than any turn.
pub const nothing = Sighting { turn: Int.max_value(), slot: 0 }

const fan_out = 8

// Each parent adds 7 leaves to the root's one, and a few are left over.
const parent_count = block_count / (fan_out - 1) + 1
const node_count = 1 + parent_count * fan_out

// The nodes are in the order of a heap, with the blocks last. Each parent repeats the oldest of its
// children.
pub type AgeTree { nodes: [Sighting; node_count] = [nothing; node_count] }
  claim every at in 0..parent_count { repeats_oldest_child(@nodes, at) }
  claim every at in parent_count + block_count..node_count { @nodes[at] == nothing }

pub fn AgeTree.new() -> AgeTree {
  claim every block: Block { result.oldest_in(block) == nothing }

  AgeTree {}
}

pub fn AgeTree.oldest(self) -> Sighting { @nodes[0] }

pub fn AgeTree.oldest_in(self, block: Block) -> Sighting { @nodes[parent_count + block] }

pub fn AgeTree.record(edit self, block: Block, sighting: Sighting) {
  claim every other: Block {
    @oldest_in(other) == if other == block { sighting } else { (old self).oldest_in(other) }
  }

  var at = parent_count + block
  @nodes[at] = sighting
  while at > 0 {
    invariant every other in 0..parent_count {
      other == (at - 1).floor_div(fan_out) or repeats_oldest_child(@nodes, other)
    }

    at = (at - 1) / fan_out
    oldest = oldest_child(@nodes, at)
    if oldest == @nodes[at] { break }
    @nodes[at] = oldest
  }
}

inline fn oldest_child(nodes: [Sighting; node_count], parent: Int) -> Sighting {
  require 0 <= parent < parent_count

  claim is_oldest_child(nodes, parent, result)

  first = parent * fan_out + 1
  var oldest = nodes[first]
  for child in first + 1..first + fan_out {
    if nodes[child].turn < oldest.turn { oldest = nodes[child] }
  }

  oldest
}

spec fn is_oldest_child(nodes: [Sighting; node_count], parent: Int, sighting: Sighting) -> Bool {
  first = parent * fan_out + 1
  0 <= parent < parent_count
    and (any child in first..first + fan_out { nodes[child] == sighting })
    and every child in first..first + fan_out { sighting.turn <= nodes[child].turn }
}

spec fn repeats_oldest_child(nodes: [Sighting; node_count], at: Int) -> Bool {
  0 <= at < parent_count and is_oldest_child(nodes, at, nodes[at])
}

// The tree's oldest is one of the blocks', and no block has an older one.
pub proof fn oldest_is_a_blocks(tree: AgeTree) {
  claim tree.oldest() == nothing or any block: Block { tree.oldest_in(block) == tree.oldest() }
  claim every block: Block { tree.oldest().turn <= tree.oldest_in(block).turn } by {
    root_is_no_later(tree, parent_count + block)
  }
}

proof fn root_is_no_later(tree: AgeTree, at: Int) {
  require 0 <= at < node_count

  claim tree.nodes[0].turn <= tree.nodes[at].turn

  if at > 0 { root_is_no_later(tree, (at - 1) / fan_out) }
}
