// The ports of one public address for one protocol, with a bit for each that says if it's free.

// From `first` to `last`, including both. Port 0 can't be used on the wire.
pub data PortRange { first: u16, last: u16 } where 1 <= first <= last

pub fn PortRange.count(self) -> Int { Int(@last) - @first + 1 }

// With nine ports in ten taken, these probes still place four connections in five.
const probe_count = 16

// Tries a sequence of ports that the hash chooses. Those may all miss in a crowded range, so it
// ends with a scan, which has to find even the last port that's wanted.
pub inline fn PortRange.search(
  self,
  hash: u64,
  is_wanted: fn(u16) -> Bool,
  scan_from: fn(u16) -> u16,
) -> u16 {
  var state = hash
  for _ in 0..probe_count {
    port = @port_for(state)
    if is_wanted(port) { return port }
    state = next_state(state)
  }

  scan_from(@port_for(state))
}

fn PortRange.port_for(self, state: u64) -> u16 { @first + u16(state.mul_high(u64(@count()))) }

// A block is the 64 ports whose bits are in one word.
pub const block_count = 65_536 / 64
pub type Block = Int where 0 <= it < block_count

pub inline fn block_of(port: u16) -> Block { port / 64 }

// Some of the ports of one block.
pub type PortSet { block: Block, pub readonly bits: u64 }

pub spec fn PortSet.has(self, port: u16) -> Bool {
  opaque

  block_of(port) == @block and (@bits & bit_of(port)) != 0
}

pub inline fn PortSet.pop(edit self) -> u16? {
  claim every port: u16 { (old self).has(port) == (result == port or @has(port)) }
  claim if result is none {
    every port: u16 { not @has(port) }
  } else {
    @bits < old @bits
  }

  if @bits == 0 { return none }
  port = u16(64 * @block + @bits.trailing_zeros())
  @bits &= @bits - 1
  port
}

pub type PortPool {
  pub readonly range: PortRange,
  free_bits: [u64; block_count],
  pub readonly free_count: Size,

  // How many times it has given out a port.
  pub readonly pick_count: Int = 0,
}
  claim every port: u16 {
    if @is_free(port) { @range.first <= port <= @range.last }
  }

pub fn PortPool.new(range: PortRange) -> PortPool {
  claim result.range == range and result.free_count == range.count()

  var pool = PortPool { range, free_bits: [0; block_count], free_count: 0 }
  for port in range.first..=range.last { pool.release(port) }
  pool
}

pub fn PortPool.is_free(self, port: u16) -> Bool { (@free_bits[port / 64] & bit_of(port)) != 0 }

pub inline fn PortPool.taken_in(self, block: Block) -> PortSet {
  claim every port: u16 {
    result.has(port)
      == (block_of(port) == block and @range.first <= port <= @range.last and not @is_free(port))
  }

  var bits = ~@free_bits[block]
  if block < block_of(@range.first) or block > block_of(@range.last) { bits = 0 }
  if block == block_of(@range.first) { bits &= u64.max_value() <<% (@range.first % 64) }
  if block == block_of(@range.last) { bits &= u64.max_value() >> (63 - @range.last % 64) }
  PortSet { block, bits }
}

// Takes a free port. Someone who can't guess `hash` can't guess which.
pub fn PortPool.acquire(edit self, hash: u64) -> u16 {
  require @free_count > 0

  claim @range.first <= result <= @range.last and @free_count == old @free_count - 1
  claim (old self).is_free(result) and not @is_free(result)
  claim every other: u16 {
    other == result or @is_free(other) == (old self).is_free(other)
  }

  port = @range.search(hash, tried => @is_free(tried), start => @scan_from(start))
  @acquire_port(port)
  port
}

pub inline fn PortPool.acquire_port(edit self, port: u16) {
  require @free_count > 0 and @is_free(port)

  claim @range.first <= port <= @range.last and @free_count == old @free_count - 1
  claim every other: u16 {
    @is_free(other) == (other != port and (old self).is_free(other))
  }

  @free_bits[port / 64] &= ~bit_of(port)
  @free_count -= 1
  @pick_count += 1
}

pub fn PortPool.release(edit self, port: u16) {
  require @range.first <= port <= @range.last and not @is_free(port)

  claim @free_count == old @free_count + 1
  claim every other: u16 {
    @is_free(other) == (other == port or (old self).is_free(other))
  }

  @free_bits[port / 64] |= bit_of(port)
  @free_count += 1
}

// Looks at 64 ports at a time, beginning with the word that has `start`.
fn PortPool.scan_from(self, start: u16) -> u16 {
  claim @is_free(result)

  for step in 0..block_count {
    at = (Int(start) / 64 + step) % block_count
    word = @free_bits[at]
    if word != 0 { return u16(64 * at + word.trailing_zeros()) }
  }

  panic("free_count is the number of bits that are set")
}

// Knuth's linear congruential generator, of which only the high bits are used.
fn next_state(state: u64) -> u64 {
  state *% 6_364_136_223_846_793_005 +% 1_442_695_040_888_963_407
}

fn bit_of(port: u16) -> u64 { u64(1) << (port % 64) }
