// The two bucketed hash arrays. Each connection is stored once, in its bucket of the inward array,
// so a packet from outside reads one cache line. The outward array holds the numbers of those
// slots. They know nothing of limits or timeouts, so they find expired connections too.
import ./age_tree { Use }
import ./config { Config }
import ./entry { Entry, inside_key, vacant_entry }
import ./hash_index { HashIndex, Slot }
import ./hashes { BucketHasher }
import ./layout { Layout, slots_per_bucket }
import ./packets { Connection, Ipv4, Packet }
import ./queues { Chain, Link, Linked }
import ./spills { Spills }

pub type Entries {
  hasher: BucketHasher,
  pub readonly slots: List<Entry>,
  spills: Spills,  // It's empty if the layout is perfect.
  pub readonly outward: HashIndex,
  pub readonly count: Size = 0,

  // Each subscriber's public address.
  first_subscriber: Ipv4,
  public_addresses: List<Ipv4>,
  pub readonly layout: Layout,
}

pub fn Entries.new(config: Config, capacity: u32, hasher: BucketHasher) -> Entries {
  layout = Layout.new(config, capacity, hasher)
  slot_count = u32(layout.bucket_count * slots_per_bucket)
  addresses = config.public_addresses
  Entries {
    hasher,
    slots: List.filled(slot_count, vacant_entry),
    spills: Spills.new(if layout.is_perfect() { 0 } else { layout.bucket_count }, slot_count),
    outward: HashIndex.new(capacity, slot_count),
    first_subscriber: config.first_subscriber,
    public_addresses: List.filled_by(config.subscriber_count, n => addresses[n % addresses.size]),
    layout,
  }
}

pub inline fn Entries.has_slot(self, slot: Int) -> Bool { 0 <= slot < @slots.size }

// The slot mustn't be vacant.
pub inline fn Entries.connection(self, slot: Slot) -> Connection {
  entry = @slots[slot]
  public = @public_address_of(entry.inside().address).at(entry.public_port())
  Connection { protocol: entry.protocol(), inside: entry.inside(), public, remote: entry.remote() }
}

pub inline fn Entries.public_address_of(self, subscriber: Ipv4) -> Ipv4 {
  @public_addresses[Int(u32(subscriber)) - u32(@first_subscriber)]
}

pub inline fn Entries.set_last_use(edit self, slot: Int, use: Use) {
  @slots[slot].set_last_use(use)
}

pub fn Entries.mark_queued(edit self, slot: Slot) { @slots[slot].mark_queued() }

pub Entries is Linked {
  fn link(self, chain: Chain, slot: Slot) -> Link { @slots[slot].link(chain) }
  fn set_link(edit self, chain: Chain, slot: Slot, link: Link) {
    @slots[slot].set_link(chain, link)
  }
}

pub inline fn Entries.outward_hash(self, packet: Packet) -> u64 { @hasher.hash(inside_key(packet)) }

pub inline fn Entries.guess_inward(self, packet: Packet) -> Int {
  @layout.home(packet.protocol, packet.destination)
}

pub fn Entries.find_outward(self, packet: Packet) -> Slot? {
  @outward.find(@outward_hash(packet), slot => @connection(slot).outgoing() == packet)
}

pub inline fn Entries.find_inward(self, packet: Packet) -> Slot? {
  home = @layout.home(packet.protocol, packet.destination)
  if not @has_slot(home) { return none }
  if @layout.is_perfect() {
    return if @receives(u32(home), packet) { u32(home) } else { none }
  }

  @spills.search(
    home / slots_per_bucket,
    bucket => first_where(bucket, slot => @receives(slot, packet)),
  )
}

// No stored connection may have either of this one's keys.
pub fn Entries.insert(edit self, connection: Connection, use: Use) -> Slot {
  home = u32(@layout.home(connection.protocol, connection.public))
  slot = if @layout.is_perfect() {
    home
  } else {
    @spills.add(home / slots_per_bucket, bucket => vacancy(@slots, bucket, home)).1
  }

  @slots[slot] = Entry.new(connection, use)
  @outward.insert(@outward_hash(connection.outgoing()), slot)
  @count += 1
  slot
}

pub fn Entries.remove(edit self, slot: Slot) {
  connection = @connection(slot)
  if not @layout.is_perfect() {
    home = @layout.home(connection.protocol, connection.public)
    @spills.remove(slot, home / slots_per_bucket, bucket => bucket == slot / slots_per_bucket)
  }

  @outward.remove(@outward_hash(connection.outgoing()), slot)
  @slots[slot] = vacant_entry
  @count -= 1
}

inline fn Entries.receives(self, slot: Slot, packet: Packet) -> Bool {
  not @slots[slot].is_vacant() and @connection(slot).incoming() == packet
}

// The home slot comes first, since it's the one that a burst guesses.
fn vacancy(slots: [Entry], bucket: Int, home: Slot) -> Slot? {
  if home / slots_per_bucket == bucket and slots[home].is_vacant() { return home }
  first_where(bucket, slot => slots[slot].is_vacant())
}

inline fn first_where(bucket: Int, is_wanted: fn(Slot) -> Bool) -> Slot? {
  for lane in 0..slots_per_bucket {
    slot = u32(bucket * slots_per_bucket + lane)
    if is_wanted(slot) { return slot }
  }

  none
}
