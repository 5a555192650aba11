// When each free port of a pool was freed, so that a new connection can pass over those that are
// resting. A sweep may come long after the expiry that freed a port, so the times arrive in any
// order. They're all in microseconds.
import ./port_pool { PortRange, block_of }

// What a port shows if it has never been used, and if it isn't free. No real time is near either.
pub const never_used = Int.min_value()
pub const not_free = Int.max_value()

pub type Rests {
  pub readonly range: PortRange,

  // The times of each block of ports that the range reaches, and the earliest of them.
  times: List<[Int; 64]>,
  earliest: List<Int>,
}

pub fn Rests.new(range: PortRange) -> Rests {
  size = block_of(range.last) - block_of(range.first) + 1
  var rests = Rests {
    range,
    times: List.filled(size, [not_free; 64]),
    earliest: List.filled(size, not_free),
  }

  for port in range.first..=range.last { rests.record(port, never_used) }
  rests
}

pub inline fn Rests.freed_at(self, port: u16) -> Int { @times[@index_of(port)][port % 64] }

pub fn Rests.record(edit self, port: u16, time: Int) {
  at = @index_of(port)
  was = replace(edit @times[at][port % 64], time)
  if time <= @earliest[at] {
    @earliest[at] = time
  } else if was == @earliest[at] {
    @earliest[at] = earliest_of(@times[at])
  }
}

// Returns the latest time at which a port may have been freed, if it's to be picked. That's
// `rested_by`, unless every port is resting, when only those that have rested longest will do.
pub fn Rests.cutoff(self, rested_by: Int) -> Int {
  var first = not_free
  for time in @earliest {
    if time <= rested_by { return rested_by }
    first = min(first, time)
  }

  first
}

// Returns a port that was freed by the cutoff. Someone who can't guess `hash` can't guess which.
pub fn Rests.pick(self, hash: u64, rested_by: Int) -> u16 {
  cutoff = @cutoff(rested_by)
  if cutoff == not_free { panic("a port is only picked if one is free") }
  @range.search(hash, port => @freed_at(port) <= cutoff, start => @scan_from(start, cutoff))
}

// Looks at 64 ports at a time, beginning with the block that has `start`.
fn Rests.scan_from(self, start: u16, cutoff: Int) -> u16 {
  from = @index_of(start)
  at = if @earliest[from..].find_where(time => time <= cutoff) is some(steps) {
    from + steps
  } else {
    @earliest.find_where(time => time <= cutoff) else panic("some port was freed by the cutoff")
  }

  lane = @times[at].find_where(time => time <= cutoff) else panic("a block has its earliest time")
  u16(64 * (block_of(@range.first) + at) + lane)
}

inline fn Rests.index_of(self, port: u16) -> Int { block_of(port) - block_of(@range.first) }

fn earliest_of(times: [Int; 64]) -> Int {
  var first = times[0]
  for time in times { first = min(first, time) }
  first
}
