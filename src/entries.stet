// The two bucketed hash arrays. Each connection is stored once, in its bucket of the inward array,
// so a packet from outside reads one cache line. The outward array holds the numbers of those
// slots. They know nothing of limits or timeouts, so they find expired connections too.
import ./age_tree { Use }
import ./config { Config }
import ./hash_index { HashIndex, Slot }
import ./hashes { BucketHasher }
import ./layout { Layout, slots_per_bucket }
import ./packets { Connection, Endpoint, Ipv4, Packet, Protocol }
import ./queues { Chain, Link, Linked }
import ./spills { Spills }

// Once a connection is known to have expired, its last use makes way for its links in two queues.
type State = vacant | used(Use) | queued([Link; 2])

// It fits in 32 bytes, since the endpoints are spelled out without their padding, and the public
// address follows from the inside one.
type Entry {
  inside_address: Ipv4 = Ipv4(0),
  remote_address: Ipv4 = Ipv4(0),
  inside_port: u16 = 0,
  remote_port: u16 = 0,
  public_port: u16 = 0,
  protocol: Protocol = :tcp,
  state: State = :vacant,
}

pub type Entries {
  hasher: BucketHasher,
  pub readonly layout: Layout,
  slots: List<Entry>,
  spills: Spills,
  pub readonly outward: HashIndex,
  pub readonly count: Size = 0,

  // Each subscriber's public address.
  first_subscriber: Ipv4,
  public_addresses: List<Ipv4>,
}

pub fn Entries.new(config: Config, capacity: u32, hasher: BucketHasher) -> Entries {
  layout = Layout.new(config, capacity, hasher)
  slot_count = u32(layout.bucket_count * slots_per_bucket)
  addresses = config.public_addresses
  Entries {
    hasher,
    slots: List.filled(slot_count, Entry {}),
    spills: Spills.new(layout.bucket_count),
    outward: HashIndex.new(capacity, slot_count),
    first_subscriber: config.first_subscriber,
    public_addresses: List.filled_by(config.subscriber_count, n => addresses[n % addresses.size]),
    layout,
  }
}

pub spec fn Entries.has_slot(self, slot: Slot) -> Bool { slot < @slots.size }

// The slot mustn't be vacant.
pub inline fn Entries.connection(self, slot: Slot) -> Connection {
  entry = @slots[slot]
  subscriber = Int(u32(entry.inside_address)) - u32(@first_subscriber)
  Connection {
    protocol: entry.protocol,
    inside: entry.inside_address.at(entry.inside_port),
    public: @public_addresses[subscriber].at(entry.public_port),
    remote: entry.remote_address.at(entry.remote_port),
  }
}

pub fn Entries.protocol(self, slot: Slot) -> Protocol { @slots[slot].protocol }

pub inline fn Entries.last_use(self, slot: Slot) -> Use? {
  if @slots[slot].state is :used(use) { use } else { none }
}

pub fn Entries.set_last_use(edit self, slot: Slot, use: Use) { @slots[slot].state = :used(use) }
pub fn Entries.mark_queued(edit self, slot: Slot) { @slots[slot].state = :queued([Link {}; 2]) }

pub Entries is Linked {
  fn link(self, chain: Chain, slot: Slot) -> Link {
    :queued(links) = @slots[slot].state else panic("only a queued slot has links")
    links[Int(chain)]
  }

  fn set_link(edit self, chain: Chain, slot: Slot, link: Link) {
    if edit @slots[slot].state is :queued(links) {
      links[Int(chain)] = link
    } else {
      panic("only a queued slot has links")
    }
  }
}

// A search takes its hash from one of these two, so that the caller can prefetch by it first.
pub fn Entries.outward_hash(self, packet: Packet) -> u64 { @hasher.inside(packet) }

pub fn Entries.inward_hash(self, packet: Packet) -> u64 {
  u64.wrap(@layout.home(packet.protocol, packet.destination))
}

pub fn Entries.find_outward(self, packet: Packet, hash: u64) -> Slot? {
  @outward.find(hash, slot => @connection(slot).outgoing() == packet)
}

pub fn Entries.find_inward(self, packet: Packet, hash: u64) -> Slot? {
  if hash >= @layout.bucket_count { return none }
  @spills.search(Int(hash), bucket => {
    first_where(
      bucket,
      slot => not is_vacant(@slots[slot]) and @connection(slot).incoming() == packet,
    )
  })
}

pub fn Entries.prefetch(self, slot: Slot) { @slots.prefetch(slot) }

pub fn Entries.prefetch_bucket(self, hash: u64) {
  @slots.prefetch(Int.wrap(hash *% slots_per_bucket))
}

// No stored connection may have either of this one's keys.
pub fn Entries.insert(edit self, connection: Connection, use: Use) -> Slot {
  Connection { protocol, inside, public, remote } = connection
  home = @layout.home(protocol, public)
  bucket = @spills.add(home, other => vacancy(@slots, other) is not none)
  slot = vacancy(@slots, bucket) else panic("the bucket was chosen for having room")
  @slots[slot] = Entry {
    inside_address: inside.address,
    remote_address: remote.address,
    inside_port: inside.port,
    remote_port: remote.port,
    public_port: public.port,
    protocol,
    state: :used(use),
  }

  @outward.insert(@outward_hash(connection.outgoing()), slot)
  @count += 1
  slot
}

pub fn Entries.remove(edit self, slot: Slot) {
  connection = @connection(slot)
  home = @layout.home(connection.protocol, connection.public)
  @spills.remove(home, bucket => bucket == slot / slots_per_bucket)
  @outward.remove(@outward_hash(connection.outgoing()), slot)
  @slots[slot] = Entry {}
  @count -= 1
}

fn is_vacant(entry: Entry) -> Bool { entry.state is :vacant }

fn vacancy(slots: [Entry], bucket: Int) -> Slot? {
  first_where(bucket, slot => is_vacant(slots[slot]))
}

fn first_where(bucket: Int, is_wanted: fn(Slot) -> Bool) -> Slot? {
  for lane in 0..slots_per_bucket {
    slot = u32(bucket * slots_per_bucket + lane)
    if is_wanted(slot) { return slot }
  }

  none
}
