import random

type SlotCount = u32 where 1 <= it <= 700

test "it leads to the slots in order of last use" (slot_count: SlotCount, seed: u64) {
  first: u32 = 5
  var tree = AgeTree.new(first, slot_count), rng = random.new(seed)
  var uses = List<Use?>.filled(first + slot_count, none)
  for turn in 0..600 {
    slot = first + u32(rng.below(slot_count))
    match rng.below(6) {
      0 => uses[slot] = none
      1 => {
        while tree.oldest() != nothing and uses[tree.oldest().slot] != tree.oldest().use {
          tree.look_again(proof_only([]), other => uses[other])
        }

        expect tree.oldest().use
          == (uses.filter_map(use => use).min_by(use => use.turn) else nothing.use)
        uses[tree.oldest().slot] = none
      }
      else => {
        use = Use { micros: turn / 10, turn }
        if uses[slot] is none { tree.add(slot, use, proof_only([])) }
        uses[slot] = use
      }
    }
  }
}
