// A table's settings, and the limits that follow from them.
import ./packets { Connection, Ipv4, Protocol }
import ./port_pool { PortRange }

// The upper limit lets the table number its slots and queues in 32 bits.
pub type Count = Int where 1 <= it <= 1 << 30
pub type Timeout = Duration where it > 0s

pub data Config {
  // The most connections that can be live at once.
  capacity: Count,

  // The subscribers are this many consecutive inside addresses.
  first_subscriber: Ipv4,
  subscriber_count: Count,

  // These are dealt to the subscribers in turn, and a subscriber always has the same one.
  public_addresses: List<Ipv4>,
  ports: PortRange = PortRange { first: 1024, last: 65_535 },

  // The most ports that one subscriber may hold, TCP and UDP together. The default is the fair
  // share. With a higher limit, an address or the table can run out before a subscriber reaches it.
  port_limit: Count? = none,

  // The most live connections that one subscriber may have, TCP and UDP together. The default is an
  // equal share of the capacity, or the port limit if that's higher.
  connection_limit: Count? = none,

  // How long a connection may be idle. The defaults are from RFC 5382 and RFC 4787.
  tcp_timeout: Timeout = 124m,
  udp_timeout: Timeout = 5m,

  // Whether all of a socket's live connections share one public port. A socket is a protocol, an
  // inside address and an inside port. Otherwise each connection has a port of its own.
  one_port_per_socket: Bool = false,

  // How long a freed port is passed over, while its address has a free one that isn't resting. RFC
  // 6888 asks for two minutes. Each subscriber's closes may only keep so many ports resting for
  // each protocol: a quarter of the range, rounded up, or the port limit if that's higher. At that
  // allowance, they get their own longest rested port back.
  port_rest: Timeout? = none,
}

pub type ConfigError =
  | no_public_address
  | repeated_public_address(Ipv4)
  | subscribers_past_last_address
  | no_fair_share
  | unusable_public_address(Ipv4)

pub ConfigError is Shown {
  fn text(self) -> Text {
    match self {
      :no_public_address => "there's no public address"
      :repeated_public_address(address) => "the public address {address} is listed twice"
      :subscribers_past_last_address => "the subscribers' addresses run past 255.255.255.255"
      :no_fair_share => "there isn't a port and a slot for every subscriber, so set port_limit"
      :unusable_public_address(address) =>
        "no reply can come back to the public address {address}, which is 0.0.0.0 or a subscriber's"
    }
  }
}

pub fn Config.validate(self) fails ConfigError {
  claim succeeds == @is_usable()
  claim if fails :unusable_public_address(named) {
    @public_addresses.first_where(address => not @can_get_replies_at(address)) == named
  }

  if @public_addresses.is_empty() { fail :no_public_address }

  // An address that was listed twice would have each of its ports handed out twice.
  var seen = Set<Ipv4>()
  for done, address in @public_addresses {
    invariant every at in 0..done { seen.has(@public_addresses[at]) }
    invariant every other: Ipv4 { not seen.has(other) or @public_addresses[..done].has(other) }

    // No address has been repeated so far.
    invariant every at in 0..done {
      every other in 0..at { @public_addresses[other] != @public_addresses[at] }
    }

    if not seen.add(address) { fail :repeated_public_address(address) }
  }

  if Int(u32(@first_subscriber)) + @subscriber_count > 1 << 32 {
    fail :subscribers_past_last_address
  }

  if @port_limit is none and @fair_share() == 0 { fail :no_fair_share }

  for address in @public_addresses {
    number = Int(u32(address)) - u32(@first_subscriber)
    if address == Ipv4(0) or 0 <= number < @subscriber_count {
      fail :unusable_public_address(address)
    }
  }
}

// Returns the highest limit that all the subscribers can reach at once, whichever protocols they
// use.
pub fn Config.fair_share(self) -> Size {
  require @public_addresses.size > 0

  claim @has_room_for_all(result) and not @has_room_for_all(result + 1)

  most_on_one_address = @subscriber_count.ceil_div(@public_addresses.size)
  min(@ports.count() / most_on_one_address, @capacity / @subscriber_count)
}

// Whether the table and the busiest address can give this many ports to each of their subscribers.
pub spec fn Config.has_room_for_all(self, ports_each: Int) -> Bool {
  ports_each * @subscriber_count <= @capacity
    and ports_each * @subscriber_count.ceil_div(@public_addresses.size)
      <= @ports.last - @ports.first + 1
}

pub fn Config.timeout(self, protocol: Protocol) -> Timeout {
  match protocol {
    :tcp => @tcp_timeout
    :udp => @udp_timeout
  }
}

pub spec fn Config.is_usable(self) -> Bool {
  @has_distinct_addresses()
    and @subscriber_count - 1 <= @number_of(Ipv4(u32.max_value()))
    and (@port_limit is not none or @has_room_for_all(1))
    and @can_get_replies()
}

pub spec fn Config.can_get_replies(self) -> Bool {
  every address in @public_addresses { @can_get_replies_at(address) }
}

pub spec fn Config.can_get_replies_at(self, address: Ipv4) -> Bool {
  address != Ipv4(0) and not @is_subscriber(address)
}

pub spec fn Config.has_distinct_addresses(self) -> Bool {
  @public_addresses.size > 0 and every at in 0..@public_addresses.size {
    every other in 0..at { @public_addresses[other] != @public_addresses[at] }
  }
}

// An inside address's position in the block of subscribers.
pub spec fn Config.number_of(self, inside: Ipv4) -> Int {
  Int(u32(inside)) - u32(@first_subscriber)
}

pub spec fn Config.is_subscriber(self, inside: Ipv4) -> Bool {
  0 <= @number_of(inside) < @subscriber_count
}

// Which of the public addresses a subscriber is dealt.
pub spec fn Config.address_index_of(self, inside: Ipv4) -> Int {
  opaque

  claim if @public_addresses.size > 0 { 0 <= result < @public_addresses.size }

  if @public_addresses.size > 0 and @is_subscriber(inside) {
    @number_of(inside) % @public_addresses.size
  } else {
    0
  }
}

// Whether it's a subscriber's connection, on their public address and on a port in the range.
pub spec fn Config.allows(self, connection: Connection) -> Bool {
  @is_subscriber(connection.inside.address)
    and @public_addresses.get(@address_index_of(connection.inside.address))
      == connection.public.address
    and @ports.first <= connection.public.port <= @ports.last
}

// There's a pool of ports for each public address and protocol.
pub spec fn Config.pool_of(self, inside: Ipv4, protocol: Protocol) -> Int {
  2 * @address_index_of(inside) + Int(protocol)
}
