# conntable
A fixed-size IPv4 address translation table, for a provider whose households share a few public addresses. It gives each outgoing connection a public port, finds the connection again from either direction, and holds each subscriber to a fair number of ports. It touches no network or clock: you pass in packets' headers and the time, and get back translations or reasons for refusal.

Add it with `stet add PATH_TO_THIS_FOLDER net/conntable`.

```stet
import net/conntable { Config, Ipv4, Packet, Table }

fn main() {
  config = Config {
    capacity: 100_000,
    first_subscriber: Ipv4.from_octets(100, 64, 0, 1),
    subscriber_count: 400,
    public_addresses: [Ipv4.from_octets(203, 0, 113, 1), Ipv4.from_octets(203, 0, 113, 2)],
  }

  var table = Table.new(config, Random.bytes(16))
  query = Packet {
    protocol: :udp,
    source: Ipv4.from_octets(100, 64, 0, 7).at(5000),
    destination: Ipv4.from_octets(192, 0, 2, 9).at(53),
  }

  sent = table.translate_outward(query)
  Console.print("{sent}")  // udp 203.0.113.1:PORT > 192.0.2.9:53
  Console.print("{table.translate_inward(sent.reply())}")  // udp 192.0.2.9:53 > 100.64.0.7:5000

  table.advance_to(5m)
  _ = table.translate_inward(sent.reply()) catch why {
    Console.print("{why}")  // no live connection expects this packet
  }

  table.sweep(16)
}
```

The 16 random bytes are the secret that keys the hashes and the choice of ports. Fixed ones make a simulation repeat exactly.

For a longer story, told in events, run `stet build demo/main.stet -o tmp/demo && tmp/demo`.

## Calls
| Call | What it does |
|-|-|
| `translate_outward(packet)` | Rewrites the source, and opens a connection if there's none. It may fail with `not_a_subscriber`, `subscriber_at_limit`, `no_free_port` or `table_full`. |
| `translate_inward(packet)` | Rewrites the destination. It fails with `no_connection` unless the packet comes from a live connection's remote end. |
| `find_outward(packet)`, `find_inward(packet)` | Return the packet's live connection, without keeping it alive. |
| `close(packet)` | Ends the connection of a subscriber's packet, and frees its port. |
| `advance_to(time)` | Sets the time since the table was made. An earlier time is ignored. |
| `sweep(dose)` | Removes up to `dose` expired connections, and returns how many. |
| `stored_count()` | Counts connections, including expired ones that haven't been swept. |
| `apply(event)` | Takes `:outward(packet)`, `:inward(packet)`, `:close(packet)` or `:tick(time, dose)`, and returns `:translated(packet)`, `:refused(why)`, `:closed(connection)` or `:swept(count)`. |
| `apply_all(events, (position, outcome) => …)` | Does the same for many events, faster. |

A packet in either direction keeps its connection alive. The table doesn't read TCP flags, so call `close` when you know that a connection is over. Sweeping saves later packets some work, but falling behind never causes a refusal.

## Settings
Besides the four in the example, a `Config` has these.

| Field | Default |
|-|-|
| `ports` | `PortRange { first: 1024, last: 65_535 }`, on each address, for each of TCP and UDP |
| `port_limit` | The fair share: the most ports that all the subscribers can hold at once, whichever protocols they use |
| `tcp_timeout`, `udp_timeout` | `124m` and `5m` |

The public addresses are dealt to the subscribers in turn, and a subscriber always has the same one. With the default limit, nobody is refused because of a neighbor. With a higher one, an address or the table can run out first.

## Speed
Each connection is one 32-byte entry. Two bucketed hash arrays lead to it, both keyed by SipHash so that nobody can choose headers that collide. Queues in order of last use put expired connections within reach without a search. The table takes about 80 bytes for each connection of its capacity, 20 for each subscriber and 16 KB for each public address.

`stet build bench/main.stet -o tmp/bench && tmp/bench` takes all 516,096 ports of four addresses for 504 households, and sends packets in a random order. One core of a shared Xeon gave about these times.

| Event | `apply` | `apply_all` |
|-|-:|-:|
| Opening a connection | 330 ns | 260 ns |
| An outward packet | 190 ns | 60 ns |
| An inward packet | 105 ns | 45 ns |
| A refusal at the limit | 70 ns | 40 ns |
| Sweeping 16 connections | 3 µs | 3 µs |

A connection's first packet after the clock has moved costs about 40% more, so advance it in ticks, such as once a second.

## What's proved
These hold for every call that returns.
- `find_outward` and `find_inward` only return an entry that matches the whole packet, and whose recorded last use is less than its timeout ago. `translate_inward` lets in just the packets that `find_inward` finds, and sends them to that entry's inside end.
- The clock never goes back.
- `translate_outward` and `sweep` only remove entries that have expired. A sweep removes no more than its dose, and says exactly how many.
- Probing picks a port that's in the range and marked free, and marks just that one as taken.
- The fair share is the highest limit for which the table and the busiest address have room.
- `apply`, `sweep`, `close`, and the calls that translate and find never allocate memory or loop forever.

## What's only tested
That the hash arrays, queues, counts and times of last use stay in step with the entries is only tested, and so is everything that rests on it:
- The two lookups agree, and find every live connection and no closed one.
- No two live connections share a protocol, public address and port, and none is overwritten.
- A subscriber at the limit is refused, and nobody is refused while there's room.
- A sweep finds all that has expired, and `apply_all` agrees with `apply`.

tests/model.tests compares the table with a plain list on random events, and test/full-size.sh fills it at the size above. Array bounds and arithmetic that the compiler can't prove safe are checked at run time.
