import random

fn PortPool.pick(edit self, hash: u64) -> u16 {
  port = @range.search(hash, tried => @is_free(tried), block => @has_free_in(block))
  @acquire(port)
  port
}

test "every port of the range is handed out once, even if the hash never varies" (hash: u64) {
  (first, last) = each((1, 1), (60, 200), (65_500, 65_535))
  var pool = PortPool.new(PortRange { first: u16(first), last: u16(last) }), ports = List<Int>()
  while pool.free_count > 0 { ports.push(pool.pick(hash)) }
  expect ports.sorted() == List.filled_by(last - first + 1, n => first + n)
}

test "the only free port of a whole address is found" {
  var pool = PortPool.new(PortRange { first: 1, last: 65_535 }), rng = random.new(1)
  for _ in 0..65_535 { _ = pool.pick(rng.next()) }
  for port in [u16(1), 63, 64, 40_000, 65_535] {
    pool.release(port)
    expect pool.pick(rng.next()) == port
  }
}

test "ports are spread evenly over the range" {
  var pool = PortPool.new(PortRange { first: 1000, last: 8999 }), rng = random.new(2)
  var counts = [0; 8]
  for _ in 0..4000 { counts[pool.pick(rng.next()) / 1000 - 1] += 1 }
  expect counts.all(count => 440 <= count <= 560)
}

test "a probe that misses jumps away, so that a taken port doesn't give away the next" {
  var pool = PortPool.new(PortRange { first: 1, last: 65_535 })
  words = List.filled_by(probe_count, _ => pool.pick(12_345) / 64)
  expect Set.of(words).size == probe_count
}

test "the blocks list just the ports that are taken" (seed: u64) {
  (first, last) = each((1, 1), (70, 100), (60, 200), (64, 191), (65_500, 65_535))
  var pool = PortPool.new(PortRange { first: u16(first), last: u16(last) }), rng = random.new(seed)
  taken = List.filled_by(rng.between(0, pool.free_count), _ => pool.pick(rng.next()))
  var listed = List<u16>()
  for block in 0..block_count {
    var ports = pool.taken_in(block)
    while ports.pop() is some(port) { listed.push(port) }
  }

  expect listed == taken.sorted()
}
