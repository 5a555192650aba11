// The ports of one public address for one protocol, with a bit for each that says if it's free.

// From `first` to `last`, including both. Port 0 can't be used on the wire.
pub data PortRange { first: u16, last: u16 } where 1 <= first <= last

pub fn PortRange.count(self) -> Int { Int(@last) - @first + 1 }

const word_count = 65_536 / 64

// With nine ports in ten taken, these probes still place four connections in five.
const probe_count = 16

pub type PortPool {
  pub readonly range: PortRange,
  free_bits: [u64; word_count],
  pub readonly free_count: Size,
}
  claim every port: u16 {
    if @is_free(port) { @range.first <= port <= @range.last }
  }

pub fn PortPool.new(range: PortRange) -> PortPool {
  claim result.range == range and result.free_count == range.count()

  var pool = PortPool { range, free_bits: [0; word_count], free_count: 0 }
  for port in range.first..=range.last { pool.release(port) }
  pool
}

pub fn PortPool.is_free(self, port: u16) -> Bool { (@free_bits[port / 64] & bit_of(port)) != 0 }

pub fn PortPool.prefetch(self, port: u16) { @free_bits.prefetch(port / 64) }

// Takes a free port. Someone who can't guess `hash` can't guess which.
pub fn PortPool.acquire(edit self, hash: u64) -> u16 {
  require @free_count > 0

  claim @range.first <= result <= @range.last and @free_count == old @free_count - 1
  claim (old self).is_free(result) and not @is_free(result)
  claim every other: u16 {
    other == result or @is_free(other) == (old self).is_free(other)
  }

  port = @probe(hash)
  @free_bits[port / 64] &= ~bit_of(port)
  @free_count -= 1
  port
}

pub fn PortPool.release(edit self, port: u16) {
  require @range.first <= port <= @range.last and not @is_free(port)

  claim @free_count == old @free_count + 1
  claim every other: u16 {
    @is_free(other) == (other == port or (old self).is_free(other))
  }

  @free_bits[port / 64] |= bit_of(port)
  @free_count += 1
}

// Tries a sequence of ports that the hash chooses. Those may all miss in a crowded pool, so it ends
// with a scan, which finds even the last free port.
fn PortPool.probe(self, hash: u64) -> u16 {
  claim @is_free(result)

  var state = hash
  for _ in 0..probe_count {
    port = @port_for(state)
    if @is_free(port) { return port }
    state = next_state(state)
  }

  @scan_from(@port_for(state))
}

fn PortPool.port_for(self, state: u64) -> u16 {
  @range.first + u16(state.mul_high(u64(@range.count())))
}

// Looks at 64 ports at a time, beginning with the word that has `start`.
fn PortPool.scan_from(self, start: u16) -> u16 {
  claim @is_free(result)

  for step in 0..word_count {
    at = (Int(start) / 64 + step) % word_count
    word = @free_bits[at]
    if word != 0 { return u16(64 * at + word.trailing_zeros()) }
  }

  panic("free_count is the number of bits that are set")
}

// Knuth's linear congruential generator, of which only the high bits are used.
fn next_state(state: u64) -> u64 {
  state *% 6_364_136_223_846_793_005 +% 1_442_695_040_888_963_407
}

fn bit_of(port: u16) -> u64 { u64(1) << (port % 64) }
