// The size of the inward hash array, and the hash that leads from an outside key to its bucket.
//
// If there aren't many more possible outside keys than connections, the array gets a slot for each
// key and the hash is perfect: each pool has a run of buckets, with two ports to a bucket, so
// nothing spills. Otherwise the pools share the buckets, by a keyed hash.
import ./config { Config }
import ./hash_index { Slot }
import ./hashes { BucketHasher, golden_ratio }
import ./packets { Endpoint, Ipv4, Protocol }

pub const slots_per_bucket = 2

// Slots for each connection that the table can hold.
const most_slots_if_perfect = 3
const slots_if_shared = 2

const shortcut_bits = 8
const shortcut_count = 1 << shortcut_bits

pub type Layout {
  pub readonly bucket_count: Size,
  hasher: BucketHasher,

  // For each pool's key, the slot where its port 0 would be. It's empty if the buckets are shared.
  origins: Map<Int, Int> = Map(),

  // The same, for those pools whose keys don't collide here, to be read in a few instructions.
  shortcut_keys: [Int; shortcut_count] = [-1; shortcut_count],
  shortcut_origins: [Int; shortcut_count] = [0; shortcut_count],
}

pub fn Layout.new(config: Config, capacity: u32, hasher: BucketHasher) -> Layout {
  lowest_port = Int(config.ports.first).round_down(slots_per_bucket)
  slots_per_pool = (Int(config.ports.last) + 1).round_up(slots_per_bucket) - lowest_port
  slot_count = config.public_addresses.size * Protocol.all.size * slots_per_pool
  if slot_count > most_slots_if_perfect * Int(capacity) {
    return Layout { bucket_count: slots_if_shared * Int(capacity) / slots_per_bucket, hasher }
  }

  var layout = Layout { bucket_count: slot_count / slots_per_bucket, hasher }
  for address in config.public_addresses {
    for protocol in Protocol.all {
      key = pool_key(protocol, address)
      origin = layout.origins.size * slots_per_pool - lowest_port
      layout.origins[key] = origin
      layout.shortcut_keys[shortcut_of(key)] = key
      layout.shortcut_origins[shortcut_of(key)] = origin
    }
  }

  layout
}

pub fn Layout.is_perfect(self) -> Bool { @origins.size > 0 }

// Returns the slot that a key takes if it's vacant, in the bucket where a search starts. For a key
// that no pool has, it may be any number.
pub inline fn Layout.home(self, protocol: Protocol, public: Endpoint) -> Int {
  if @quick_home(protocol, public) is some(slot) { return slot }
  key = pool_key(protocol, public.address)
  if @is_perfect() { return @origin_of(key) + public.port }
  Int(@hasher.hash((u64(key), u64(public.port))).mul_high(u64(@bucket_count * slots_per_bucket)))
}

// The same, if the hash is perfect and the key's pool has a shortcut.
pub inline fn Layout.quick_home(self, protocol: Protocol, public: Endpoint) -> Int? {
  key = pool_key(protocol, public.address)
  at = shortcut_of(key)
  if @shortcut_keys[at] == key { @shortcut_origins[at] + public.port } else { none }
}

// A pool's region is the connections of its protocol in the slots that it can use. So each pool has
// its own if the hash is perfect, and otherwise there's one for each protocol.
pub fn Layout.region_count(self) -> Size {
  if @is_perfect() { @origins.size } else { Protocol.all.size }
}

pub fn Layout.region_of(self, pool: u32) -> u32 {
  if @is_perfect() { pool } else { pool % u32(Protocol.all.size) }
}

// Returns a region's first slot, and how many it has.
pub fn Layout.slots_of(self, region: Int) -> (Slot, u32) {
  slot_count = @bucket_count * slots_per_bucket
  if not @is_perfect() { return (0, u32(slot_count)) }
  slots_per_pool = slot_count / @origins.size
  (u32(region * slots_per_pool), u32(slots_per_pool))
}

fn Layout.origin_of(self, key: Int) -> Int { @origins.get(key) else 0 }

inline fn pool_key(protocol: Protocol, address: Ipv4) -> Int {
  2 * Int(u32(address)) + Int(protocol)
}

// The operator chooses the addresses, so this hash needs no secret.
inline fn shortcut_of(key: Int) -> u64 { (u64(key) *% golden_ratio) >> (64 - shortcut_bits) }
