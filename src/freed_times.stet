// When each free port of a pool was freed, so that a new connection can pass over those that are
// resting. A sweep may come long after the expiry that freed a port, so the times arrive in any
// order. They're all in microseconds.
import ./port_pool { Block, PortRange, block_of }
import ./ports { Port }

// What a port shows if it has never been used, and if it isn't free. No real time is near either.
pub const never_used = Int.min_value()
pub const not_free = Int.max_value()

pub type FreedTimes {
  pub readonly range: PortRange,

  // The times of each block of ports that the range reaches, and the earliest of them.
  times: List<[Int; 64]>,
  earliest: List<Int>,
}
  claim @times.size == @earliest.size
    and @times.size == block_of(@range.last) - block_of(@range.first) + 1
  claim every at in 0..@times.size {
    every lane in 0..64 { @earliest[at] <= @times[at][lane] }
  }

pub fn FreedTimes.new(range: PortRange) -> FreedTimes {
  claim result.range == range
  claim every port: u16 {
    result.time_of(port) == if range.first <= port <= range.last { never_used } else { not_free }
  }

  size = block_of(range.last) - block_of(range.first) + 1
  var freed = FreedTimes {
    range,
    times: List.filled(size, [not_free; 64]),
    earliest: List.filled(size, not_free),
  }

  for port in range.first..=range.last { freed.record(port, never_used) }
  freed
}

pub inline fn FreedTimes.freed_at(self, port: u16) -> Int {
  claim result == @time_of(port)

  @times[@index_of(port)][port % 64]
}

pub inline fn FreedTimes.earliest_in(self, block: Block) -> Int {
  @earliest[block - block_of(@range.first)]
}

pub fn FreedTimes.record(edit self, port: u16, time: Int) {
  claim every other: u16 {
    @time_of(other) == if other == port { time } else { (old self).time_of(other) }
  }

  at = @index_of(port)
  was = replace(edit @times[at][port % 64], time)
  if time <= @earliest[at] {
    @earliest[at] = time
  } else if was == @earliest[at] {
    @earliest[at] = earliest_of(@times[at])
  }
}

// Returns the latest time at which a port may have been freed, if it's to be picked. That's
// `rested_by`, unless every port is resting, when only those that have rested longest will do.
pub fn FreedTimes.cutoff(self, rested_by: Int) -> Int {
  claim result == max(rested_by, @first_freed())

  var first = not_free
  for time in @earliest {
    if time <= rested_by { return rested_by }
    first = min(first, time)
  }

  first
}

inline fn FreedTimes.index_of(self, port: u16) -> Int { block_of(port) - block_of(@range.first) }

fn earliest_of(times: [Int; 64]) -> Int {
  claim every lane in 0..64 { result <= times[lane] }

  var first = times[0]
  for time in times { first = min(first, time) }
  first
}

pub spec fn FreedTimes.time_of(self, port: u16) -> Int {
  opaque

  at = block_of(port) - block_of(@range.first)
  if 0 <= at < @times.size { @times[at][port % 64] } else { not_free }
}

pub spec fn FreedTimes.first_freed(self) -> Int { least_of(@earliest) }

spec fn least_of(times: [Int]) -> Int {
  claim result <= not_free

  last = times.last() else return not_free
  min(least_of(times[..times.size - 1]), last)
}

pub spec fn freed_in(freed: [FreedTimes], port: Port) -> Int {
  opaque

  if 0 <= port.pool < freed.size { freed[port.pool].time_of(port.number) } else { not_free }
}

pub spec fn first_freed_in(freed: [FreedTimes], pool: Int) -> Int {
  opaque

  claim result <= not_free

  if 0 <= pool < freed.size { freed[pool].first_freed() } else { not_free }
}

// Whether this port now has this time, and no other has changed.
pub spec fn have_recorded(
  freed: [FreedTimes],
  before: [FreedTimes],
  port: Port,
  time: Int,
) -> Bool {
  opaque

  every other: Port {
    freed_in(freed, other) == if other == port { time } else { freed_in(before, other) }
  }
}

pub proof fn first_freed_is_first(freed: [FreedTimes], port: Port) {
  claim first_freed_in(freed, port.pool) <= freed_in(freed, port)
}
