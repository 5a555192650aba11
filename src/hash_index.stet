// A bucketed hash array of a fixed size, which leads from a key's hash to the slot that holds the
// key. A slot whose bucket is full spills into the next bucket with room, so an insert can't fail
// through bad luck.
import ./spills { Spills }

pub type Slot = u32

const lanes = 8

// At this load, about one bucket in twelve spills, and at half of it, one in a thousand.
const slots_per_bucket = 5

// A lane has a slot in its low bits, and a tag from the key's hash in all the others. No slot has
// all of the low bits set.
type Bucket = [u32; lanes]
const vacant = u32.max_value()

pub type HashIndex { buckets: List<Bucket>, spills: Spills, slot_count: u32, tag_mask: u32 }
  where buckets.size > 0

// Makes an index for up to `capacity` slots, whose numbers are below `slot_count`.
pub fn HashIndex.new(capacity: u32, slot_count: u32) -> HashIndex {
  bucket_count = Int(capacity) / slots_per_bucket + 1
  HashIndex {
    buckets: List.filled(bucket_count, [vacant; lanes]),
    spills: Spills.new(bucket_count),
    slot_count,
    tag_mask: ~u32((1 << u64(slot_count).bit_width()) - 1),
  }
}

// Returns the slot that was inserted with this hash and that `has_key` accepts.
pub fn HashIndex.find(self, hash: u64, has_key: fn(Slot) -> Bool) -> Slot? {
  @spills.search(@home(hash), at => {
    if @first_match(at, hash) >= @slot_count { return none }
    for lane in @buckets[at] {
      slot = lane ^ @tag_of(hash)
      if slot < @slot_count and has_key(slot) { return slot }
    }

    none
  })
}

// Nearly always returns what `find` would, or a number that's no slot if that's none.
pub inline fn HashIndex.guess(self, hash: u64) -> Slot { @first_match(@home(hash), hash) }

pub fn HashIndex.prefetch(self, hash: u64) { @buckets.prefetch(@home(hash)) }

pub fn HashIndex.insert(edit self, hash: u64, slot: Slot) {
  at = @spills.add(@home(hash), other => lanes_with(@buckets[other], vacant) != 0)
  @replace_lane(at, vacant, @tag_of(hash) | slot)
}

pub fn HashIndex.remove(edit self, hash: u64, slot: Slot) {
  lane = @tag_of(hash) | slot
  at = @spills.remove(@home(hash), other => lanes_with(@buckets[other], lane) != 0)
  @replace_lane(at, lane, vacant)
}

inline fn HashIndex.replace_lane(edit self, at: Int, from: u32, to: u32) {
  edit bucket = @buckets[at]
  bucket[lanes_with(bucket, from).trailing_zeros()] = to
}

// Returns the lowest slot in a bucket that has this hash's tag, or a number that's no slot.
inline fn HashIndex.first_match(self, at: Int, hash: u64) -> u32 {
  bucket = @buckets[at]
  tag = @tag_of(hash)
  var lowest = u32.max_value()
  for lane in 0..lanes { lowest = min(lowest, bucket[lane] ^ tag) }
  lowest
}

// The hash's high bits choose the bucket, which leaves its low bits for the tag.
fn HashIndex.home(self, hash: u64) -> Int { Int(hash.mul_high(u64(@buckets.size))) }

fn HashIndex.tag_of(self, hash: u64) -> u32 { u32.wrap(hash) & @tag_mask }

// Returns a bit for each lane that holds `wanted`.
inline fn lanes_with(bucket: Bucket, wanted: u32) -> u32 {
  var found: u32 = 0
  for lane in 0..lanes {
    found |= if bucket[lane] == wanted { u32(1) << lane } else { 0 }
  }

  found
}
