import random

const capacity = 40

type SmallSlot = u32 where it < capacity

// These hashes crowd the first bucket, or the last so that spills wrap around, or spread out.
type Hashing = all_first | all_last | one_bucket_many_tags | spread

fn hash_of(hashing: Hashing, slot: Slot) -> u64 {
  match hashing {
    :all_first => 0
    :all_last => u64.max_value()
    :one_bucket_many_tags => u64(slot)
    :spread => u64(slot) *% 0x9e37_79b9_7f4a_7c15
  }
}

test "it finds just what it holds, however hashes collide" (toggled: List<SmallSlot>) {
  hashing = each(Hashing.all)
  var index = HashIndex.new(capacity), is_held = [true; capacity]
  for slot in u32(0)..capacity { index.insert(hash_of(hashing, slot), slot) }
  for slot in toggled {
    hash = hash_of(hashing, slot)
    if is_held[slot] { index.remove(hash, slot) } else { index.insert(hash, slot) }
    is_held[slot] = not is_held[slot]
  }

  for slot in u32(0)..capacity {
    found = index.find(hash_of(hashing, slot), other => other == slot)
    expect found == if is_held[slot] { slot } else { none }
  }
}

test "removals leave nothing behind to slow a search" {
  hashing = each(Hashing.all)
  var index = HashIndex.new(capacity)
  for slot in u32(0)..capacity { index.insert(hash_of(hashing, slot), slot) }
  for slot in u32(0)..capacity { index.remove(hash_of(hashing, slot), slot) }
  expect index.buckets.all(bucket => bucket.tags == 0 and bucket.spilled == 0)
}

test "a search ends even if every bucket has spilled" {
  index = HashIndex { buckets: List.filled(3, Bucket { spilled: 1 }) }
  expect index.find(7, _ => true) is none
}

test "few buckets spill, even when the index is at its capacity" {
  var index = HashIndex.new(30_000), rng = random.new(1)
  for slot in u32(0)..30_000 { index.insert(rng.next(), slot) }
  expect index.buckets.count(bucket => bucket.spilled > 0) < index.buckets.size / 50
}
