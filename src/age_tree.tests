import random

type BlockCount = Int where 1 <= it <= block_count

test "it leads to the blocks in order of last use" (used: BlockCount, seed: u64) {
  var tree = AgeTree.new(), rng = random.new(seed), blocks = List.filled(used, nothing)
  first = rng.between(0, block_count - used)
  for step in 0..600 {
    at = if rng.below(3) == 0 { Int(tree.oldest().slot) } else { rng.below(used) }
    turn = 600 * rng.below(9) + step
    blocks[at] = if rng.below(4) == 0 { nothing } else { Sighting { turn, slot: u32(at) } }
    tree.record(first + at, blocks[at])
    expect tree.oldest_in(first + at) == blocks[at]
    expect tree.oldest() == blocks.min_by(sighting => sighting.turn)
  }
}
