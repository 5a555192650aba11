// The size of the inward hash array, and the hash that leads from an outside key to its bucket.
//
// If there aren't many more possible outside keys than connections, the array gets a slot for each
// key and the hash is perfect: each pool has a run of buckets, with two ports to a bucket, so
// nothing spills. Otherwise the pools share the buckets, by a keyed hash.
import ./config { Config }
import ./hashes { BucketHasher }
import ./packets { Endpoint, Ipv4, Protocol }

pub const slots_per_bucket = 2

// Slots for each connection that the table can hold.
const most_slots_if_perfect = 3
const slots_if_shared = 2

pub type Layout {
  pub readonly bucket_count: Size,
  pub readonly is_perfect: Bool,
  hasher: BucketHasher,
  buckets_per_pool: Size,

  // A small hash table of the pools, with linear probing. It's never more than a quarter full.
  runs: List<Run>,
}

// `origin` is where the bucket of the pool's port 0 would be.
type Run { pool_key: Int, origin: Int }
const no_run = Run { pool_key: -1, origin: 0 }

pub fn Layout.new(config: Config, capacity: u32, hasher: BucketHasher) -> Layout {
  pool_count = config.public_addresses.size * Protocol.all.size
  first_bucket = Int(config.ports.first) / slots_per_bucket
  buckets_per_pool = Int(config.ports.last) / slots_per_bucket - first_bucket + 1
  bucket_count = pool_count * buckets_per_pool
  if bucket_count * slots_per_bucket > most_slots_if_perfect * Int(capacity) {
    shared_count = slots_if_shared * Int(capacity) / slots_per_bucket
    return Layout {
      bucket_count: shared_count,
      is_perfect: false,
      hasher,
      buckets_per_pool,
      runs: [],
    }
  }

  var runs = List.filled(4 * pool_count, no_run), origin = -first_bucket
  for address in config.public_addresses {
    for protocol in Protocol.all {
      key = pool_key(protocol, address)
      runs[find_run(runs, key)] = Run { pool_key: key, origin }
      origin += buckets_per_pool
    }
  }

  Layout { bucket_count, is_perfect: true, hasher, buckets_per_pool, runs }
}

// Returns the bucket where a search starts. For a key that no pool has, it may be out of range.
pub inline fn Layout.home(self, protocol: Protocol, public: Endpoint) -> Int {
  if not @is_perfect {
    return Int(@hasher.outside(protocol, public).mul_high(u64(@bucket_count)))
  }

  key = pool_key(protocol, public.address)
  var run = @runs[first_probe(@runs, key)]
  if run.pool_key != key { run = @runs[find_run(@runs, key)] }
  run.origin + public.port / slots_per_bucket
}

// A region is a run of slots, together with one protocol. It's the region of the pools whose
// connections are there. Regions are numbered like pools, with the protocols in turn.
pub fn Layout.region_count(self) -> Size {
  if @is_perfect { @bucket_count / @buckets_per_pool } else { Protocol.all.size }
}

pub fn Layout.region_of(self, pool: u32) -> u32 {
  if @is_perfect { pool } else { pool % u32(Protocol.all.size) }
}

// Returns a region's first slot, and how many it has.
pub fn Layout.slots_of(self, region: Int) -> (u32, u32) {
  if not @is_perfect { return (0, u32(@bucket_count * slots_per_bucket)) }
  slot_count = @buckets_per_pool * slots_per_bucket
  (u32(region * slot_count), u32(slot_count))
}

fn pool_key(protocol: Protocol, address: Ipv4) -> Int { 2 * Int(u32(address)) + Int(protocol) }

// The operator chooses the addresses, so this hash needs no secret.
fn first_probe(runs: [Run], key: Int) -> Int {
  Int((u64(key) *% 0x9e37_79b9_7f4a_7c15).mul_high(u64(runs.size)))
}

// Returns the position of a pool's run, or of the vacancy where it would go.
fn find_run(runs: [Run], key: Int) -> Int {
  var at = first_probe(runs, key)
  for _ in 0..runs.size {
    if runs[at].pool_key == key or runs[at] == no_run { return at }
    at = if at + 1 == runs.size { 0 } else { at + 1 }
  }

  panic("the table of runs is never full")
}
