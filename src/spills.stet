// For each bucket of a hash array, how many of the array's items found it full and went on to a
// later one. A search can stop at a bucket with none, so a removal needs no tombstone.

// A count that gets this high stays there. That only makes searches go on when they needn't, and
// with a keyed hash it takes astronomically bad luck.
const too_many: u8 = 255

// The bucket where an item's search starts, and the one that it was put in.
pub data Trip { home: Int, end: Int }

// `nonzero` has a bit for each count. It's all that a search reads, and it stays in the cache.
pub type Spills {
  counts: List<u8>,
  nonzero: List<u64>,

  // The trip of each item that's in the array, by its number.
  pub readonly trips: ProofOnly<List<Trip?>>,
}
  claim @nonzero.size == @counts.size.ceil_div(64)
  claim every at in 0..@counts.size { has_bit(@nonzero, at) == (@counts[at] > 0) }
  claim every at in 0..@counts.size {
    @counts[at] == too_many or @counts[at] == @trips.count(trip => passes(trip, at))
  }
  claim every item in 0..@trips.size {
    if @trips[item] is some(trip) {
      0 <= trip.home < @counts.size and 0 <= trip.end < @counts.size
    }
  }

pub spec fn Spills.bucket_count(self) -> Int { @counts.size }

pub fn Spills.new(bucket_count: Size, _item_count: u32) -> Spills {
  claim result.bucket_count() == bucket_count and result.trips.size == _item_count
  claim every trip in result.trips { trip is none }

  Spills {
    counts: List.filled(bucket_count, u8(0)),
    nonzero: List.filled(bucket_count.ceil_div(64), u64(0)),
    trips: proof_only(List<Trip?>.filled(_item_count, none)),
  }
}

// Returns the first answer that `look_in` has for a bucket where an item from `home` may be.
internal inline fn Spills.search(self, home: Int, look_in: fn(Int) -> u32?) -> u32? {
  proved require 0 <= home < @bucket_count()

  claim result is none or any at in 0..@bucket_count() { look_in(at) == result }
  claim every item in 0..@trips.size {
    if result is none and @trips[item] is some(trip) and trip.home == home {
      look_in(trip.end) is none
    }
  }

  var at = home
  for step in 0..@counts.size {
    invariant 0 <= at < @counts.size and (at == home + step or at == home + step - @counts.size)
    invariant every other in 0..@counts.size {
      if home <= other < home + step or other < home + step - @counts.size {
        look_in(other) is none
      }
    }

    if look_in(at) is some(found) { return found }
    if (@nonzero[at / 64] & bit_of(at)) == 0 { break }
    at = after(at, @counts.size)
  }

  none
}

// Returns the bucket and the number of a new item, and counts it in the buckets that it passes.
// `number_in` gives the number that it would have in a bucket, or none if that's full.
internal inline fn Spills.add(edit self, home: Int, number_in: fn(Int) -> u32?) -> (Int, u32) {
  proved require 0 <= home < @bucket_count()
  proved require every at in 0..@bucket_count() {
    if number_in(at) is some(item) { item < @trips.size and @trips[item] is none }
  }

  claim @bucket_count() == (old self).bucket_count()
  claim 0 <= result.0 < @bucket_count() and number_in(result.0) == result.1
  claim @trips == (old @trips).with_item_at(result.1, Trip { home, end: result.0 })

  var at = home
  for step in 0..@counts.size {
    invariant 0 <= at < @counts.size and (at == home + step or at == home + step - @counts.size)
    invariant every other in 0..@counts.size {
      @counts[other] == too_many
        or @counts[other]
          == @trips.count(trip => passes(trip, other))
            + Int(home <= other < home + step or other < home + step - @counts.size)
    }

    if number_in(at) is some(item) {
      @trips = proof_only(@trips.with_item_at(item, Trip { home, end: at }))
      return (at, item)
    }

    if @counts[at] < too_many { @counts[at] += 1 }
    @nonzero[at / 64] |= bit_of(at)
    at = after(at, @counts.size)
  }

  panic("an array is given no more items than it has room for")
}

// Returns the bucket of an item that's leaving, and undoes its `add`.
internal inline fn Spills.remove(
  edit self,
  _item: u32,
  home: Int,
  has_item: fn(Int) -> Bool,
) -> ignorable Int {
  proved require _item < @trips.size
    and @trips[_item] is some(trip)
    and trip.home == home
    and every at in 0..@bucket_count() { has_item(at) == (at == trip.end) }

  claim @bucket_count() == (old self).bucket_count()
  claim (old @trips)[_item] == Trip { home, end: result }
  claim @trips == (old @trips).with_item_at(_item, none)

  var at = home
  for step in 0..@counts.size {
    invariant 0 <= at < @counts.size and (at == home + step or at == home + step - @counts.size)
    invariant every other in 0..@counts.size { has_bit(@nonzero, other) == (@counts[other] > 0) }
    invariant every other in 0..@counts.size {
      @counts[other] == too_many
        or @counts[other]
          == @trips.count(trip => passes(trip, other))
            - Int(home <= other < home + step or other < home + step - @counts.size)
    }

    if has_item(at) {
      @trips = proof_only(@trips.with_item_at(_item, none))
      return at
    }

    if @counts[at] < too_many { @counts[at] -= 1 }
    if @counts[at] == 0 { @nonzero[at / 64] &= ~bit_of(at) }
    at = after(at, @counts.size)
  }

  panic("only an item that was added is removed")
}

pub fn Spills.bucket_count_with_any(self) -> Size { @nonzero.sum(bits => bits.count_ones()) }

fn after(at: Int, bucket_count: Size) -> Int {
  if at + 1 == bucket_count { 0 } else { at + 1 }
}

fn bit_of(at: Size) -> u64 { u64(1) << (at % 64) }

spec fn has_bit(words: [u64], at: Int) -> Bool {
  0 <= at < 64 * words.size and (words[at / 64] & (u64(1) << (at % 64))) != 0
}

// Whether an item found this bucket full. A trip may wrap around the end of the array.
spec fn passes(item: Trip?, at: Int) -> Bool {
  trip = item else return false
  if trip.home <= trip.end { trip.home <= at < trip.end } else { at >= trip.home or at < trip.end }
}
