// A bucketed hash array of a fixed size, which leads from a key's hash to the slot that holds the
// key. It stores no keys, so several indexes can share one array of entries.
//
// A slot whose bucket is full spills into the next bucket with room, and each bucket counts the
// slots that have spilled past it. So an insert can't fail through bad luck, and a removal leaves
// no tombstone to slow later searches.

pub type Slot = u32

const lanes = 7

// At this load, about one bucket in a hundred spills.
const slots_per_bucket = 3

const lane_low_bits: u64 = 0x0001_0101_0101_0101
const lane_high_bits: u64 = 0x0080_8080_8080_8080

// Byte n of `tags` is 0 if lane n is vacant, and otherwise the tag of the key in `slots[n]`.
type Bucket { tags: u64 = 0, spilled: u32 = 0, slots: [Slot; lanes] = [0; lanes] }

pub type HashIndex { buckets: List<Bucket> } where buckets.size > 0

pub fn HashIndex.new(capacity: u32) -> HashIndex {
  HashIndex { buckets: List.filled(Int(capacity) / slots_per_bucket + 1, Bucket {}) }
}

// Returns the slot that was inserted with this hash and that `has_key` accepts.
pub fn HashIndex.find(self, hash: u64, has_key: fn(Slot) -> Bool) -> Slot? {
  var at = @home(hash)
  for _ in 0..@buckets.size {
    bucket = @buckets[at]
    var candidates = lanes_with(bucket.tags, tag_of(hash))
    while candidates != 0 {
      slot = bucket.slots[first_lane(candidates)]
      if has_key(slot) { return slot }
      candidates &= candidates - 1
    }

    if bucket.spilled == 0 { break }
    at = @after(at)
  }

  none
}

pub fn HashIndex.prefetch(self, hash: u64) { @buckets.prefetch(@home(hash)) }

pub fn HashIndex.insert(edit self, hash: u64, slot: Slot) {
  var at = @home(hash)
  for _ in 0..@buckets.size {
    edit bucket = @buckets[at]
    vacant = lanes_with(bucket.tags, 0)
    if vacant != 0 {
      lane = first_lane(vacant)
      bucket.tags |= u64(tag_of(hash)) << (8 * lane)
      bucket.slots[lane] = slot
      return
    }

    bucket.spilled += 1
    at = @after(at)
  }

  panic("an index is given no more slots than its capacity")
}

pub fn HashIndex.remove(edit self, hash: u64, slot: Slot) {
  var at = @home(hash)
  for _ in 0..@buckets.size {
    edit bucket = @buckets[at]
    var candidates = lanes_with(bucket.tags, tag_of(hash))
    while candidates != 0 {
      lane = first_lane(candidates)
      if bucket.slots[lane] == slot {
        bucket.tags &= ~(u64(0xff) << (8 * lane))
        return
      }

      candidates &= candidates - 1
    }

    bucket.spilled -= 1
    at = @after(at)
  }

  panic("a slot is removed by the hash that it was inserted with")
}

// The hash's high bits choose the bucket, which leaves its low bits for the tag.
fn HashIndex.home(self, hash: u64) -> Int { Int(hash.mul_high(u64(@buckets.size))) }

fn HashIndex.after(self, at: Int) -> Int {
  if at + 1 == @buckets.size { 0 } else { at + 1 }
}

fn tag_of(hash: u64) -> u8 { max(u8.wrap(hash), 1) }

// Compares every lane at once, and sets the high bit of each byte that equals `tag`.
fn lanes_with(tags: u64, tag: u8) -> u64 {
  claim (result & ~lane_high_bits) == 0 by bits
  claim every lane in 0..7 {
    (((result >> (8 * lane + 7)) & 1) == 1) == (u8.wrap(tags >> (8 * lane)) == tag)
  } by bits

  difference = tags ^ (u64(tag) * lane_low_bits)
  seven_bits = lane_high_bits - lane_low_bits
  ~(((difference & seven_bits) + seven_bits) | difference) & lane_high_bits
}

fn first_lane(matches: u64) -> Int { matches.trailing_zeros() / 8 }
