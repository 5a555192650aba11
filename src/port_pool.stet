// The ports of one public address for one protocol, with a bit for each that says if it's free.

// From `first` to `last`, including both. Port 0 can't be used on the wire.
pub data PortRange { first: u16, last: u16 } where 1 <= first <= last

pub fn PortRange.count(self) -> Int { Int(@last) - @first + 1 }

// With nine ports in ten taken, these probes still place four connections in five.
const probe_count = 16

// Returns a port that's wanted. Someone who can't guess `hash` can't guess which.
//
// The probes may all miss in a crowded range, so it ends by going through the blocks, and then the
// ports of one that has a wanted port. That has to find even the last one.
internal inline fn PortRange.search(
  self,
  hash: u64,
  is_wanted: fn(u16) -> Bool,
  has_wanted: fn(Block) -> Bool,
) -> u16 {
  var state = hash
  for _ in 0..probe_count {
    port = @port_for(state)
    if is_wanted(port) { return port }
    state = next_state(state)
  }

  block = scan(block_of(@first), block_of(@last), state, at => has_wanted(at))
  (low, high) = (max(64 * block, @first), min(64 * block + 63, @last))
  u16(scan(low, high, next_state(state), at => is_wanted(u16(at))))
}

// Tries each number from `low` to `high`. The state chooses the stride as well as the start, or a
// number that came just after a wanted one would hardly ever be found.
inline fn scan(low: Int, high: Int, state: u64, is_wanted: fn(Int) -> Bool) -> Int {
  // An odd stride comes to every place, since their number is a power of two.
  size = u64(1) << (64 - u64(high - low).leading_zeros())
  (start, stride) = (state >> 48, ((state >> 32) % 65_536) | 1)
  for step in 0..size {
    at = low + Int((start + step * stride) & (size - 1))
    if at <= high and is_wanted(at) { return at }
  }

  panic("a search is only made for something that's there")
}

fn PortRange.port_for(self, state: u64) -> u16 { @first + u16(state.mul_high(u64(@count()))) }

// A block is the 64 ports whose bits are in one word.
pub const block_count = 65_536 / 64
pub type Block = Int where 0 <= it < block_count

pub inline fn block_of(port: u16) -> Block { port / 64 }

// Some of the ports of one block.
pub type PortSet { block: Block, pub readonly bits: u64 }

pub spec fn PortSet.has(self, port: u16) -> Bool {
  opaque

  block_of(port) == @block and (@bits & bit_of(port)) != 0
}

pub inline fn PortSet.pop(edit self) -> u16? {
  claim every port: u16 { (old self).has(port) == (result == port or @has(port)) }
  claim if result is none {
    every port: u16 { not @has(port) }
  } else {
    @bits < old @bits
  }

  if @bits == 0 { return none }
  port = u16(64 * @block + @bits.trailing_zeros())
  @bits &= @bits - 1
  port
}

pub type PortPool {
  pub readonly range: PortRange,
  free_bits: [u64; block_count],
  pub readonly free_count: Size,

  // How many times it has given out a port.
  pub readonly pick_count: Int = 0,
}
  claim every port: u16 {
    if @is_free(port) { @range.first <= port <= @range.last }
  }

pub fn PortPool.new(range: PortRange) -> PortPool {
  claim result.range == range and result.free_count == range.count()

  var pool = PortPool { range, free_bits: [0; block_count], free_count: 0 }
  for port in range.first..=range.last { pool.release(port) }
  pool
}

pub fn PortPool.is_free(self, port: u16) -> Bool { (@free_bits[port / 64] & bit_of(port)) != 0 }

pub fn PortPool.has_free_in(self, block: Block) -> Bool { @free_bits[block] != 0 }

pub inline fn PortPool.taken_in(self, block: Block) -> PortSet {
  claim every port: u16 {
    result.has(port)
      == (block_of(port) == block and @range.first <= port <= @range.last and not @is_free(port))
  }

  var bits = ~@free_bits[block]
  if block < block_of(@range.first) or block > block_of(@range.last) { bits = 0 }
  if block == block_of(@range.first) { bits &= u64.max_value() <<% (@range.first % 64) }
  if block == block_of(@range.last) { bits &= u64.max_value() >> (63 - @range.last % 64) }
  PortSet { block, bits }
}

pub inline fn PortPool.acquire(edit self, port: u16) {
  require @free_count > 0 and @is_free(port)

  claim @range.first <= port <= @range.last and @free_count == old @free_count - 1
  claim every other: u16 {
    @is_free(other) == (other != port and (old self).is_free(other))
  }

  @free_bits[port / 64] &= ~bit_of(port)
  @free_count -= 1
  @pick_count += 1
}

pub fn PortPool.release(edit self, port: u16) {
  require @range.first <= port <= @range.last and not @is_free(port)

  claim @free_count == old @free_count + 1
  claim every other: u16 {
    @is_free(other) == (other == port or (old self).is_free(other))
  }

  @free_bits[port / 64] |= bit_of(port)
  @free_count += 1
}

// Knuth's linear congruential generator, of which only the high bits are used.
fn next_state(state: u64) -> u64 {
  state *% 6_364_136_223_846_793_005 +% 1_442_695_040_888_963_407
}

fn bit_of(port: u16) -> u64 { u64(1) << (port % 64) }
