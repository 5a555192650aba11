import random

const capacity = 40

type SmallSlot = u32 where it < capacity

// These hashes crowd the first bucket, or the last so that spills wrap around, or spread out.
type Hashing = all_first | all_last | one_bucket_many_tags | spread

fn hash_of(hashing: Hashing, slot: Slot) -> u64 {
  match hashing {
    :all_first => 0
    :all_last => u64.max_value()
    :one_bucket_many_tags => u64(slot) << 24
    :spread => u64(slot) *% 0x9e37_79b9_7f4a_7c15
  }
}

test "it finds just what it holds, however hashes collide" (toggled: List<SmallSlot>) {
  hashing = each(Hashing.all)
  var index = HashIndex.new(capacity, capacity), is_held = [true; capacity]
  for slot in u32(0)..capacity { index.insert(hash_of(hashing, slot), slot) }
  for slot in toggled {
    hash = hash_of(hashing, slot)
    if is_held[slot] { index.remove(hash, slot) } else { index.insert(hash, slot) }
    is_held[slot] = not is_held[slot]
  }

  for slot in u32(0)..capacity {
    found = index.find(hash_of(hashing, slot), other => other == slot)
    expect found == if is_held[slot] { slot } else { none }
  }
}

test "removals leave nothing behind to slow a search" {
  hashing = each(Hashing.all)
  var index = HashIndex.new(capacity, capacity)
  for slot in u32(0)..capacity { index.insert(hash_of(hashing, slot), slot) }
  for slot in u32(0)..capacity { index.remove(hash_of(hashing, slot), slot) }
  expect index.buckets.all(bucket => bucket == [vacant; lanes])
  expect index.spills.bucket_count_with_any() == 0
}

test "nothing is lost when more spill past a bucket than it can count" {
  var index = HashIndex.new(600, 600)
  for slot in u32(0)..600 { index.insert(0, slot) }
  for slot in u32(0)..600 {
    expect index.find(0, other => other == slot) == slot
    index.remove(0, slot)
  }
}

test "the highest slot is found, however few bits it leaves for a tag" (hash: u64) {
  slot_count = each(u32(255), 256, 1 << 31, 3 << 30)
  var index = HashIndex.new(2, slot_count)
  expect index.find(hash, _ => true) is none
  index.insert(hash, slot_count - 1)
  expect index.find(hash, _ => true) == slot_count - 1
}

test "few buckets spill, even when the index is at its capacity" {
  var index = HashIndex.new(30_000, 30_000), rng = random.new(1)
  for slot in u32(0)..30_000 { index.insert(rng.next(), slot) }
  expect index.spills.bucket_count_with_any() < index.buckets.size / 10
}
