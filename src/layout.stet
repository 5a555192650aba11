// The size of the inward hash array, and the hash that leads from an outside key to its bucket.
//
// If there aren't many more possible outside keys than connections, the array gets a slot for each
// key and the hash is perfect: each pool has a run of buckets, with two ports to a bucket, so
// nothing spills. Otherwise the pools share the buckets, by a keyed hash. So do keys that include
// the remote end, of which there are far too many for a slot each.
import ./config { Config }
import ./hashes { BucketHasher, golden_ratio }
import ./packets { Connection, Endpoint, Ipv4, Protocol, nowhere }

pub const slots_per_bucket = 2

// Slots for each connection that the table can hold.
const most_slots_if_perfect = 3
const slots_if_shared = 2

const shortcut_bits = 8
const shortcut_count = 1 << shortcut_bits

// What tells connections apart from outside, besides their protocol.
pub type OutsideKey = public_end | both_ends

pub type Layout {
  pub readonly outside_key: OutsideKey,
  pub readonly bucket_count: Size,
  hasher: BucketHasher,

  // For each pool's key, the slot where its port 0 would be. It's empty if the buckets are shared.
  origins: Map<Int, Int> = Map(),

  // The same, for those pools whose keys don't collide here, to be read in a few instructions.
  shortcut_keys: [Int; shortcut_count] = [-1; shortcut_count],
  shortcut_origins: [Int; shortcut_count] = [0; shortcut_count],
  pub readonly config: ProofOnly<Config>,
}
  claim 0 < @bucket_count <= 1 << 34 and @config.has_distinct_addresses()
  claim @origins.size == 0
    or (@origins.size == 2 * @config.public_addresses.size
      and @bucket_count * slots_per_bucket == @origins.size * pool_width(@config))
  claim @origins.size == 0 or @outside_key == :public_end
  claim are_end_to_end(@origins, @config)
  claim every at in 0..shortcut_count {
    @shortcut_keys[at] == -1 or @origins.get(@shortcut_keys[at]) == @shortcut_origins[at]
  }

internal fn Layout.new(
  config: Config,
  capacity: u32,
  outside_key: OutsideKey,
  hasher: BucketHasher,
) -> Layout {
  proved require config.has_distinct_addresses() and capacity > 0

  claim result.config == config and result.outside_key == outside_key

  lowest_port = Int(config.ports.first).round_down(slots_per_bucket)
  slots_per_pool = (Int(config.ports.last) + 1).round_up(slots_per_bucket) - lowest_port
  prove lowest_port == pool_start(config) and slots_per_pool == pool_width(config)
  pool_count = config.public_addresses.size * Protocol.all.size
  slot_count = pool_count * slots_per_pool
  if outside_key == :both_ends or slot_count > most_slots_if_perfect * Int(capacity) {
    bucket_count = slots_if_shared * Int(capacity) / slots_per_bucket
    return Layout { outside_key, bucket_count, hasher, config: proof_only(config) }
  }

  var layout = Layout {
    outside_key,
    bucket_count: slot_count / slots_per_bucket,
    hasher,
    config: proof_only(config),
  }

  for pool in 0..pool_count {
    invariant layout.origins.size == pool and are_end_to_end(layout.origins, config)

    key = pool_key(Protocol.all[pool % 2], config.public_addresses[pool / 2])
    prove key == key_of_pool(config, pool) and not layout.origins.has(key)
    origin = pool * slots_per_pool - lowest_port
    layout.origins[key] = origin
    layout.shortcut_keys[shortcut_of(key)] = key
    layout.shortcut_origins[shortcut_of(key)] = origin
  }

  layout
}

pub fn Layout.is_perfect(self) -> Bool { @origins.size > 0 }

// Returns the slot that a key takes if it's vacant, in the bucket where a search starts. For a key
// that no pool has, it may be any number. The remote end only matters if it's part of the key.
pub inline fn Layout.home(self, protocol: Protocol, public: Endpoint, remote: Endpoint) -> Int {
  claim result == @home_of(protocol, public, remote)

  if @quick_home(protocol, public) is some(slot) { return slot }
  key = pool_key(protocol, public.address)
  if @outside_key == :both_ends { return @shared_home(key, public.port, remote) }
  @port_home(protocol, public)
}

// The same for a key with no remote end.
pub inline fn Layout.port_home(self, protocol: Protocol, public: Endpoint) -> Int {
  claim result == @home_of(protocol, public, nowhere)

  if @quick_home(protocol, public) is some(slot) { return slot }
  key = pool_key(protocol, public.address)
  if @is_perfect() { return @origin_of(key) + public.port }
  @shared_home(key, public.port, nowhere)
}

// The same, if the hash is perfect and the key's pool has a shortcut.
pub inline fn Layout.quick_home(self, protocol: Protocol, public: Endpoint) -> Int? {
  claim if result is some(home) {
    home == @home_of(protocol, public, nowhere)
      and @is_perfect()
      and @has_pool(protocol, public.address)
  }

  key = pool_key(protocol, public.address)
  at = shortcut_of(key)
  if @shortcut_keys[at] == key { @shortcut_origins[at] + public.port } else { none }
}

inline fn Layout.shared_home(self, key: Int, port: u16, remote: Endpoint) -> Int {
  other_bits = u64(port) | (u64(remote.port) << 16) | (u64(u32(remote.address)) << 32)
  Int(@hasher.hash((u64(key), other_bits)).mul_high(u64(@bucket_count * slots_per_bucket)))
}

fn Layout.origin_of(self, key: Int) -> Int { @origins.get(key) else 0 }

inline fn pool_key(protocol: Protocol, address: Ipv4) -> Int {
  2 * Int(u32(address)) + Int(protocol)
}

// The operator chooses the addresses, so this hash needs no secret.
inline fn shortcut_of(key: Int) -> u64 { (u64(key) *% golden_ratio) >> (64 - shortcut_bits) }

// `home`, without the shortcuts.
pub spec fn Layout.home_of(self, protocol: Protocol, public: Endpoint, remote: Endpoint) -> Int {
  @home_of_key(protocol, public, if @outside_key == :both_ends { remote } else { nowhere })
}

spec fn Layout.home_of_key(self, protocol: Protocol, public: Endpoint, remote: Endpoint) -> Int {
  opaque

  key = pool_key(protocol, public.address)
  if @is_perfect() { return @origin_of(key) + public.port }
  @shared_home(key, public.port, remote)
}

pub spec fn Layout.has_pool(self, protocol: Protocol, address: Ipv4) -> Bool {
  @origins.has(pool_key(protocol, address))
}

// A pool's run of slots stands for this many ports, from this one on.
spec fn pool_width(config: Config) -> Int {
  Int(config.ports.last) / 2 * 2 + 2 - pool_start(config)
}

spec fn pool_start(config: Config) -> Int { Int(config.ports.first) / 2 * 2 }

spec fn key_of_pool(config: Config, pool: Int) -> Int {
  2 * Int(u32(config.public_addresses.get(pool / 2) else Ipv4(0))) + pool % 2
}

// Whether these are the first few pools, with their runs of slots end to end.
spec fn are_end_to_end(origins: Map<Int, Int>, config: Config) -> Bool {
  every pool, entry in origins.entry_list() {
    entry.key == key_of_pool(config, pool)
      and entry.value == pool * pool_width(config) - pool_start(config)
  }
}

pub proof fn home_is_in_bounds(layout: Layout, connection: Connection) {
  require layout.config.allows(connection)

  spec home = layout.home_of(connection.protocol, connection.public, connection.remote)
  spec pool = layout.config.pool_of(connection.inside.address, connection.protocol)

  claim 0 <= home < layout.bucket_count * slots_per_bucket
  claim if layout.is_perfect() {
    layout.has_pool(connection.protocol, connection.public.address)
      and 0 <= home - pool * pool_width(layout.config) < pool_width(layout.config)
  }

  if layout.is_perfect() {
    key = pool_key(connection.protocol, connection.public.address)
    prove layout.origins.entry_list()[pool].key == key
  }
}

// In a perfect layout, no other outside key leads to a connection's slot.
pub proof fn home_is_exclusive(
  layout: Layout,
  connection: Connection,
  protocol: Protocol,
  public: Endpoint,
) {
  require layout.config.allows(connection), layout.has_pool(protocol, public.address)
  require layout.config.ports.first <= public.port <= layout.config.ports.last
  require layout.home_of(protocol, public, nowhere)
    == layout.home_of(connection.protocol, connection.public, nowhere)

  claim protocol == connection.protocol and public == connection.public

  home_is_in_bounds(layout, connection)
  key = pool_key(protocol, public.address)
  if layout.origins.entry_list().find_where(entry => entry.key == key) is some(pool) {
    prove layout.origins.get(key) == pool * pool_width(layout.config) - pool_start(layout.config)
    prove pool == layout.config.pool_of(connection.inside.address, connection.protocol)
  }
}
