// A bucketed hash array of a fixed size, which leads from a key's hash to the slot that holds the
// key. A slot whose bucket is full spills into the next bucket with room, so an insert can't fail
// through bad luck.
import ./spills { Spills }

pub type Slot = u32

const lanes = 8

// At this load, about one bucket in twelve spills, and at half of it, one in a thousand.
const slots_per_bucket = 5

// A lane has a slot in its low bits, and a tag from the key's hash in all the others. No slot has
// all of the low bits set.
type Bucket = [u32; lanes]
const vacant = u32.max_value()

pub type HashIndex {
  buckets: List<Bucket>,
  spills: Spills,
  slot_count: u32,
  tag_mask: u32,

  // For each slot that's in the index, the hash that it was inserted with, and its lane.
  pub readonly hashes: ProofOnly<List<u64?>>,
  lane_of: ProofOnly<List<Int>>,
} where buckets.size > 0
  claim @spills.bucket_count() == @buckets.size and leaves_room(@tag_mask, @slot_count)
  claim @hashes.size == @slot_count
    and @lane_of.size == @slot_count
    and @spills.trips.size == @slot_count
  claim every slot in 0..@hashes.size { (@hashes[slot] is none) == (@spills.trips[slot] is none) }
  // Each slot that was inserted has a lane at the end of its trip.
  claim every slot in 0..@hashes.size {
    if @hashes[slot] is some(hash) and @spills.trips[slot] is some(trip) {
      trip.home == home_of(hash, @buckets.size)
        and 0 <= @lane_of[slot] < lanes
        and @buckets[trip.end][@lane_of[slot]] == lane_for(hash, u32(slot), @tag_mask)
    }
  }
  // All the other lanes are vacant.
  claim every at in 0..@buckets.size {
    every lane in 0..lanes {
      slot = slot_in(@buckets[at][lane], @tag_mask)
      @buckets[at][lane] == vacant
        or (slot < @slot_count
          and @spills.trips[slot] is some(trip)
          and trip.end == at
          and @lane_of[slot] == lane)
    }
  }

// Makes an index for up to `capacity` slots, whose numbers are below `slot_count`.
pub fn HashIndex.new(capacity: u32, slot_count: u32) -> HashIndex {
  claim result.hashes.size == slot_count and every hash in result.hashes { hash is none }

  bucket_count = Int(capacity) / slots_per_bucket + 1
  HashIndex {
    buckets: List.filled(bucket_count, [vacant; lanes]),
    spills: Spills.new(bucket_count, slot_count),
    slot_count,
    tag_mask: tag_mask_for(slot_count),
    hashes: proof_only(List<u64?>.filled(slot_count, none)),
    lane_of: proof_only(List.filled(slot_count, 0)),
  }
}

// Returns the slot that was inserted with this hash and that `has_key` accepts.
pub fn HashIndex.find(self, hash: u64, has_key: fn(Slot) -> Bool) -> Slot? {
  claim if result is some(slot) {
    slot < @hashes.size and @hashes[slot] is not none and has_key(slot)
  }

  claim every slot in 0..@hashes.size {
    if result is none and @hashes[slot] == hash { not has_key(u32(slot)) }
  }

  @spills.search(@home(hash), at => @find_in(at, hash, has_key))
}

// Nearly always returns what `find` would, or a number that's no slot if that's none.
pub inline fn HashIndex.guess(self, hash: u64) -> Slot { @first_match(@home(hash), hash) }

pub fn HashIndex.prefetch(self, hash: u64) { @buckets.prefetch(@home(hash)) }

internal fn HashIndex.insert(edit self, hash: u64, slot: Slot) {
  proved require slot < @hashes.size and @hashes[slot] is none

  claim @hashes == (old @hashes).with_item_at(slot, hash)

  tagged = @tag_of(hash) | slot
  proof lane_keeps_slot(hash, slot, @tag_mask, @slot_count)
  (at, _) = @spills.add(@home(hash), other => if lanes_with(@buckets[other], vacant) != 0 {
    slot
  } else {
    none
  })

  _lane = replace_lane(edit @buckets[at], vacant, tagged)
  @hashes = proof_only(@hashes.with_item_at(slot, hash))
  @lane_of = proof_only(@lane_of.with_item_at(slot, _lane))
}

internal fn HashIndex.remove(edit self, hash: u64, slot: Slot) {
  proved require slot < @hashes.size and @hashes[slot] == hash

  claim @hashes == (old @hashes).with_item_at(slot, none)

  tagged = @tag_of(hash) | slot
  at = @spills.remove(slot, @home(hash), other => lanes_with(@buckets[other], tagged) != 0)
  _ = replace_lane(edit @buckets[at], tagged, vacant)
  @hashes = proof_only(@hashes.with_item_at(slot, none))
}

// An importer can only prove the outward lookup if nothing that this calls is left with a guard.
inline fn HashIndex.find_in(self, at: Int, hash: u64, has_key: fn(Slot) -> Bool) -> Slot? {
  require 0 <= at < @buckets.size

  claim if result is some(slot) {
    slot < @hashes.size and @hashes[slot] is not none and has_key(slot)
  }

  claim every slot in 0..@hashes.size {
    if result is none and @hashes[slot] == hash and @spills.trips[slot]?.end == at {
      not has_key(u32(slot))
    }
  }

  proof tag_leads_to_slot(self, at, hash)
  if @first_match(at, hash) >= @slot_count { return none }
  for lane in @buckets[at] {
    slot = lane ^ @tag_of(hash)
    if slot < @slot_count and has_key(slot) { return slot }
  }

  none
}

// Returns which lane it changed.
inline fn replace_lane(edit bucket: Bucket, from: u32, to: u32) -> Int {
  claim 0 <= result < lanes and (old bucket)[result] == from
  claim every lane in 0..lanes {
    bucket[lane] == if lane == result { to } else { (old bucket)[lane] }
  }

  lane = lanes_with(bucket, from).trailing_zeros()
  bucket[lane] = to
  lane
}

// Returns the lowest slot in a bucket that has this hash's tag, or a number that's no slot.
inline fn HashIndex.first_match(self, at: Int, hash: u64) -> u32 {
  require 0 <= at < @buckets.size

  claim every lane in 0..lanes { result <= (@buckets[at][lane] ^ @tag_of(hash)) }

  bucket = @buckets[at]
  tag = @tag_of(hash)
  var lowest = u32.max_value()
  for lane in 0..lanes { lowest = min(lowest, bucket[lane] ^ tag) }
  lowest
}

fn HashIndex.home(self, hash: u64) -> Int { home_of(hash, @buckets.size) }

// The hash's high bits choose the bucket, which leaves its low bits for the tag.
inline fn home_of(hash: u64, bucket_count: Size) -> Int {
  claim if bucket_count > 0 { 0 <= result < bucket_count }

  Int(hash.mul_high(u64(bucket_count)))
}

fn tag_mask_for(slot_count: u32) -> u32 {
  claim leaves_room(result, slot_count)

  ~u32((1 << u64(slot_count).bit_width()) - 1)
}

fn HashIndex.tag_of(self, hash: u64) -> u32 { u32.wrap(hash) & @tag_mask }

// Returns a bit for each lane that holds `wanted`.
inline fn lanes_with(bucket: Bucket, wanted: u32) -> u32 {
  claim (result != 0) == any lane in 0..8 { bucket[lane] == wanted }
  claim result < 256
    and every lane in 0..8 { result.trailing_zeros() != lane or bucket[lane] == wanted }

  var found: u32 = 0
  for lane in 0..lanes {
    found |= if bucket[lane] == wanted { u32(1) << lane } else { 0 }
  }

  found
}

// Whether a tag leaves enough low bits for each slot, and for one more number.
spec fn leaves_room(tag_mask: u32, slot_count: u32) -> Bool {
  opaque

  slot_count <= ~tag_mask and (~tag_mask & (~tag_mask +% 1)) == 0
}

spec fn lane_for(hash: u64, slot: Slot, tag_mask: u32) -> u32 {
  opaque

  (u32.wrap(hash) & tag_mask) | slot
}

spec fn slot_in(lane: u32, tag_mask: u32) -> Slot {
  opaque

  lane & ~tag_mask
}

proof fn lane_keeps_slot(hash: u64, slot: Slot, tag_mask: u32, slot_count: u32) {
  require leaves_room(tag_mask, slot_count), slot < slot_count

  about lane_for(hash, slot, tag_mask), leaves_room(tag_mask, slot_count)

  claim lane_for(hash, slot, tag_mask) == ((u32.wrap(hash) & tag_mask) | slot)
  claim lane_for(hash, slot, tag_mask) != vacant
  claim slot_in(lane_for(hash, slot, tag_mask), tag_mask) == slot
  claim (lane_for(hash, slot, tag_mask) ^ (u32.wrap(hash) & tag_mask)) == slot
}

// Taking a hash's tag off a bucket's lanes gives each of that hash's slots there, and no slot that
// isn't in the index.
proof fn tag_leads_to_slot(index: HashIndex, at: Int, hash: u64) {
  require 0 <= at < index.buckets.size

  claim every lane in index.buckets[at] {
    slot = lane ^ index.tag_of(hash)
    slot >= index.slot_count or index.hashes[slot] is not none
  }

  claim every slot in 0..index.hashes.size {
    if index.hashes[slot] == hash and index.spills.trips[slot]?.end == at {
      (index.buckets[at][index.lane_of[slot]] ^ index.tag_of(hash)) == slot
    }
  }
}
