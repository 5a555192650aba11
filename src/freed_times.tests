import random

fn FreedTimes.pick(self, hash: u64, rested_by: Int) -> u16 {
  cutoff = @cutoff(rested_by)
  @range.search(hash, port => @freed_at(port) <= cutoff, block => @earliest_in(block) <= cutoff)
}

test "it picks a rested port, or else one of those that have rested longest" (seed: u64) {
  (first, last) = each((1, 1), (70, 100), (60, 200), (64, 191), (65_400, 65_535))
  var freed = FreedTimes.new(PortRange { first: u16(first), last: u16(last) })
  var rng = random.new(seed)
  var times = List.filled(last - first + 1, never_used)
  for _ in 0..600 {
    rested_by = rng.between(-5, 20)
    earliest = times.min() else panic("a range has a port")
    expect freed.cutoff(rested_by) == max(earliest, rested_by)
    if earliest != not_free and rng.below(3) > 0 {
      port = freed.pick(rng.next(), rested_by)
      expect times[port - first] <= max(earliest, rested_by)
      times[port - first] = not_free
      freed.record(port, not_free)
    } else {
      (at, time) = (rng.below(times.size), rng.below(50))
      times[at] = time
      freed.record(u16(first + at), time)
    }
  }
}

test "the only rested port of a whole address is found" (hash: u64) {
  var freed = FreedTimes.new(PortRange { first: 1, last: 65_535 })
  for port in u16(1)..=65_535 { freed.record(port, 11) }
  for port in [u16(1), 63, 64, 40_000, 65_535] {
    freed.record(port, 10)
    expect freed.pick(hash, 10) == port
    freed.record(port, not_free)
  }
}

test "the choice is spread over the rested ports, and isn't just the longest rested" {
  var freed = FreedTimes.new(PortRange { first: 1024, last: 9215 }), rng = random.new(2)

  // With one in 64 rested, most searches end in the scan.
  gap = each(2, 64)
  for port in u16(1024)..=9215 {
    freed.record(port, if port % gap == 0 { port } else { 10_001 })
  }

  var counts = [0; 8]
  for _ in 0..40_000 { counts[freed.pick(rng.next(), 10_000) / 1024 - 1] += 1 }
  expect counts.all(count => 4700 <= count <= 5300)
}
