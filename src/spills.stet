// For each bucket of a hash array, how many of the array's items found it full and went on to a
// later one. A search can stop at a bucket with none, so a removal needs no tombstone.

// A count that gets this high stays there. That only makes searches go on when they needn't, and
// with a keyed hash it takes astronomically bad luck.
const too_many: u8 = 255

// `nonzero` has a bit for each count. It's all that a search reads, and it stays in the cache.
pub type Spills { counts: List<u8>, nonzero: List<u64> }

pub fn Spills.new(bucket_count: Size) -> Spills {
  Spills {
    counts: List.filled(bucket_count, u8(0)),
    nonzero: List.filled(bucket_count.ceil_div(64), u64(0)),
  }
}

// Returns the first answer that `look_in` has for a bucket where an item from `home` may be.
pub inline fn Spills.search(self, home: Int, look_in: fn(Int) -> u32?) -> u32? {
  var at = home
  for _ in 0..@counts.size {
    if look_in(at) is some(found) { return found }
    if (@nonzero[at / 64] & bit_of(at)) == 0 { break }
    at = @after(at)
  }

  none
}

// Returns the bucket for a new item, and counts it in those that it passes.
pub inline fn Spills.add(edit self, home: Int, has_room: fn(Int) -> Bool) -> Int {
  var at = home
  for _ in 0..@counts.size {
    if has_room(at) { return at }
    if @counts[at] < too_many { @counts[at] += 1 }
    @nonzero[at / 64] |= bit_of(at)
    at = @after(at)
  }

  panic("an array is given no more items than it has room for")
}

// Returns the bucket of an item that's leaving, and undoes its `add`.
pub inline fn Spills.remove(edit self, home: Int, has_item: fn(Int) -> Bool) -> ignorable Int {
  var at = home
  for _ in 0..@counts.size {
    if has_item(at) { return at }
    if @counts[at] < too_many { @counts[at] -= 1 }
    if @counts[at] == 0 { @nonzero[at / 64] &= ~bit_of(at) }
    at = @after(at)
  }

  panic("only an item that was added is removed")
}

pub fn Spills.bucket_count_with_any(self) -> Size { @nonzero.sum(bits => bits.count_ones()) }

fn Spills.after(self, at: Int) -> Int {
  if at + 1 == @counts.size { 0 } else { at + 1 }
}

fn bit_of(at: Size) -> u64 { u64(1) << (at % 64) }
