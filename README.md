# conntable
This is a fixed-size IPv4 address translation table, for a provider whose subscribers share a few public addresses. A subscriber is a household, and has one address in a block of consecutive inside addresses.

The table gives each outgoing connection a public port, finds the connection again from either direction, and holds each subscriber to a fair number of ports and connections. It touches no network or clock. You pass in packets' headers and the time, and get back translations or reasons for refusal.

## Using it
Add it to your program with `stet add PATH_TO_THIS_FOLDER net/conntable`. Then put this in src/main.stet, and run `stet run src/main.stet`.

```stet
import net/conntable { Config, Ipv4, Packet, Table }

fn main() {
  config = Config {
    capacity: 100_000,
    first_subscriber: Ipv4.from_octets(100, 64, 0, 1),
    subscriber_count: 400,
    public_addresses: [Ipv4.from_octets(203, 0, 113, 1), Ipv4.from_octets(203, 0, 113, 2)],
    port_rest: 2m,
  }

  var table = Table.new(config, Random.bytes(16))
  query = Packet {
    protocol: :udp,
    source: Ipv4.from_octets(100, 64, 0, 7).at(5000),
    destination: Ipv4.from_octets(192, 0, 2, 9).at(53),
  }

  sent = table.translate_outward(query)
  Console.print("{sent}")  // udp 203.0.113.1:PORT > 192.0.2.9:53
  Console.print("{table.translate_inward(sent.reply())}")  // udp 192.0.2.9:53 > 100.64.0.7:5000

  table.advance_to(5m)
  _ = table.translate_inward(sent.reply()) catch why {
    Console.print("{why}")  // no live connection expects this packet
  }

  Console.print("swept {table.sweep(16)}")  // swept 1
}
```

The 16 random bytes are the secret that keys the hashes and chooses each PORT. Fixed ones make a simulation repeat exactly. For a longer story, run `stet run demo/main.stet` in this folder.

| Call | What it does |
|-|-|
| `translate_outward(packet)` | Rewrites the source, and opens a connection if there's none. |
| `translate_inward(packet)` | Rewrites the destination. It fails with `no_connection` unless the packet comes from a live connection's remote end. |
| `find_outward(packet)`, `find_inward(packet)` | Return the packet's live connection, without keeping it alive. |
| `close(packet)` | Ends the connection of a subscriber's packet. The table doesn't read TCP flags, so call it when a connection is over. |
| `advance_to(time)` | Sets the time since the table was made. An earlier time is ignored. |
| `sweep(dose)` | Removes up to `dose` expired connections, and returns how many. That saves later packets work, but falling behind never causes a refusal. |
| `stored_count()` | Counts connections, including expired ones that haven't been swept. |
| `apply(event)` | Takes `:outward(packet)`, `:inward(packet)`, `:close(packet)` or `:tick(time, dose)`, and returns `:translated(packet)`, `:refused(why)`, `:closed(connection)` or `:swept(count)`. |
| `apply_all(events, report)` | Does the same for many events, faster, and calls `report(position, outcome)` for each. |

A new connection is refused for the first of these reasons that applies.
1. `not_a_subscriber`: the sender isn't a subscriber.
2. `subscriber_at_limit`: it needs a port, and the subscriber is at the port limit.
3. `too_many_connections`: the subscriber is at the connection limit.
4. `no_free_port`: it needs a port, and the address has none free for that protocol.
5. `table_full`: live connections fill the table.

## Settings
The example's first four settings are required. The public addresses are dealt to the subscribers in turn, and none may be 0.0.0.0 or a subscriber's.

| Setting | What it is | Default |
|-|-|-|
| `ports` | The ports of each address, for each of TCP and UDP | 1024 to 65,535 |
| `port_limit` | The most ports that a subscriber may hold | The fair share, which is the most that all of them can hold at once |
| `connection_limit` | The most live connections that a subscriber may have | The capacity divided by the number of subscribers and rounded down, or the port limit if that's higher |
| `tcp_timeout`, `udp_timeout` | How long a connection lasts with no packet in either direction | `124m` and `5m` |
| `port_rest` | How long a freed port is passed over | `none` |
| `one_port_per_socket` | Whether a socket's connections share a port | `false` |

Both limits count TCP and UDP together, and `table.port_limit` and `table.connection_limit` are those in force. With higher ones than the defaults, an address or the table can run out, since ports and room go to whoever asks first.

**Set `port_rest: 2m`,** as RFC 6888 recommends. A port then rests from the close or expiry of its last live connection, and new connections get other ports meanwhile. So a late reply doesn't reach a neighbor, and a complaint whose clock is a minute out still names the right subscriber.

So that nobody can use up their neighbors' rests, each subscriber has an **allowance** of resting ports for each protocol. It's a quarter of the port range, rounded up, or the port limit if that's higher. A port counts against it from the subscriber's `close` that frees it, until its rest is over or it's given out again. One that expires doesn't count. A subscriber at the allowance gets the longest rested of those ports back.

**Set `one_port_per_socket`** if subscribers make calls, play games or share files. A socket is a protocol, an inside address and an inside port. All of its live connections then share one public port, as RFC 4787 asks, though only their remote ends get in. Otherwise each remote end takes a port of its own, and peer-to-peer programs may need a relay.

With that setting, choose the capacity as the number of subscribers times the connections that each needs, counting quiet ones until their timeouts. For 600 subscribers, 1,200,000 gives each 2,000 and takes 170 MB.

## Limits and warnings
- **Take the time from a steady clock,** such as `Clock.monotonic()`. Any later time is believed. After one that's years ahead, every connection expires and the true times are ignored. Nothing expires again, so subscribers fill their limits and are refused until you make a new table.
- **A restart forgets every connection and rest,** so replies to the old table's connections can reach the wrong subscribers. Wait out one rest before the new table translates anything, or give it other public addresses or ports.
- **Without `port_rest`, a neighbor can get a freed port at once,** and with it a late reply from a server that both use.
- **A rest is cut short before anyone is refused.** If every free port is resting, one of the longest rested is given out. The default ports, with half of them held and a rest of two minutes, allow about 270 new connections a second for each address and protocol.
- **Several subscribers together can use up the rests.** Four at their allowances can, and fewer if many ports are held. With a port limit near the size of the range, one can.
- **Ports can sometimes be foretold.** If few free ports have rested, a guess may well be right, and if none has, they come back in the order that they were freed. A subscriber at the allowance gets their own in order too, which by default takes about 135 closes a second with a rest of two minutes.
- **A server that keeps sending keeps its connection alive,** and so holds one of the subscriber's ports until you close it.
- **Don't set the limits far higher than a subscriber needs.** With `one_port_per_socket`, one event may have to remove all of a socket's unswept connections, or at a port limit of over 1,024, all of a subscriber's.
- **Check numbers from outside first.** A `Count`, `Timeout` or `PortRange` that's out of range panics.

## Speed
One core of a shared Xeon gave about these times, and up to twice as much while it was busy. The evening is 50 million events for 600 subscribers, with about 155,000 live connections. To play it, run `stet build bench/evening.stet -o tmp/evening && tmp/evening`, with `--one-port-per-socket`, `--port-rest` or both, in that order. The single events are from bench/main.stet, which takes all the ports of four addresses.

| Event | `apply` | `apply_all` |
|-|-:|-:|
| The evening's average | 44 ns | 32 ns |
| The same with `port_rest` | 50 ns | 38 ns |
| The same with `one_port_per_socket` | 170 ns | 110 ns |
| The same with both | 180 ns | 115 ns |
| Opening a connection | 240 ns | 230 ns |
| An outward packet | 95 ns | 50 ns |
| An inward packet | 50 ns | 40 ns |
| A refusal at the limit | 40 ns | 40 ns |
| Sweeping 16 connections | 5 µs | 6 µs |

No event goes through everyone's connections. Apart from hash collisions and the search for a free port, a sweep's work grows only with its dose and the number of public addresses, and any other event's only with that number and the two limits. These are the slow cases.

| Case | Time |
|-|-:|
| A packet of a subscriber with over 1,024 connections | 40 ns more |
| An open and its close, at the allowance | 0.3 µs |
| An open and its close, with every free port resting | 2 µs |
| An open with no sweeping | 0.6 µs |
| The same with `one_port_per_socket` | 1.2 µs |
| An open with no sweeping and every free port resting | 3 µs |
| An open at a limit of 430, with sweeping behind | Up to 20 µs |
| The same at any higher limit | Up to 50 µs |
| The slowest event while 200,000 connections open and expire together | 0.14 ms |
| An event that removes 400 of a socket's unswept connections | 0.1 ms |
| The same for 2,000 | 0.6 ms |
| The same for a million | 250 ms |
| An open that removes as many to get under a port limit of over 1,024 | Up to 5 ms more |

## Memory
`Table.new` allocates all of it, and takes at most this many bytes.

| For | By default | With `one_port_per_socket` | `port_rest` adds |
|-|-:|-:|-:|
| Each connection of the capacity | 127 | 120 | 0 |
| Each port that can be held at once | 0 | 151 | 0 |
| Each port | 0 | 0 | 20.13 |
| Each subscriber | 32 | 64 | 24 |
| Each public address | 55 KB | 55 KB | 3 KB |
| The table itself | 10 KB | 15 KB | 0 |

The ports number protocols × addresses × the size of the range. Those that can be held at once are the least of that, the capacity, and subscribers × `port_limit`. By default, if there are more than three ports for each connection of the capacity, a connection takes at most 88 bytes.

The evening's table takes 22.6 MB, or 63 MB with `one_port_per_socket`. On the default ports, `port_rest` adds 2.6 MB for each address.

## What's proved
These hold for any settings, secret and order of calls, for every call that returns. src/rules.stet says what each call may do, and proved.stet states the main promises again in terms of the public calls alone.
- **The lookups agree.** Both find every live connection, by its whole packet, and nothing else.
- **No two live connections look the same from outside.** They differ in protocol, public address or port. With `one_port_per_socket` they may differ in just the remote end, and then each socket has one port, which no other socket has.
- **Replies come back.** Just the packets of a live connection get in, and they go to its inside end. A new connection is on the subscriber's public address and on a port in the range.
- **Nobody is evicted.** Only its own `close` or its expiry ends a connection, and its port never changes. A refused packet changes no live connection.
- **Expiry is exact.** A translated packet gives its connection, and no other, a whole timeout. From the microsecond that this runs out, the connection isn't found, whether or not it has been swept.
- **Limits are exact.** No subscriber goes over either, and a new connection is refused just for the five reasons above, in that order. Only live connections and their ports count. The fair share is the highest port limit for which the table and the busiest address have room.
- **Rests are respected.** A subscriber at the allowance who is given a port gets one of the longest rested of the ports that count against it. For anyone else, a resting port is never picked ahead of a free one that isn't resting or has rested longer, swept or not. No packet from outside changes a rest.
- **`close`** ends and returns the packet's live connection. **A sweep** removes its whole dose of expired connections, or all of them if there are fewer.
- **`apply` and `apply_all`** follow the same rules, and `report` receives each outcome once and in order. That's proved for the `report` closures in this repository, and not for every possible one.
- **`Table.new`** succeeds just when there's a public address, none is listed twice, none is 0.0.0.0 or a subscriber's, the subscribers end by 255.255.255.255, and there's either a `port_limit` or room for a port each.
- **`apply`, `apply_all`, `sweep`, `close`, and the calls that translate and find never allocate memory,** though your `report` may. All but `apply_all` are also proved not to loop forever.

A program that imports the package proves none of this again, unless it has a claim of its own. Then its first proof takes some minutes.

## What's only tested
- No call panics, given a secret of 16 bytes, and for `Config.fair_share`, a public address. Array bounds, overflow and room in the hash arrays are checked at run time, and the proofs assume that the lookups and helpers in which they're stated don't panic.
- Ports are hard to guess. Each choice is fresh, every free port that isn't resting has its chance, and neither sweeping nor `apply_all` changes the choice.
- Expired connections are removed in the order that NOTES.md gives.
- The allowance is enough to keep one subscriber from a neighbor's resting port.
- With the default limits, nobody is refused because of a neighbor.
- `Table.new` names what's wrong with the settings that it refuses.
- No event stalls, and the memory bounds hold.
- Addresses are parsed and printed correctly, and the hashes don't crowd a bucket.

The tests also compare the table with two plain models on random events. To run all the checks, use `stet prove --thorough` and then `stet test --thorough --scripts`. After changing a claim or a proof, run `sh slow/importer-every-call.sh` too.

## How it works
Each connection is one 32-byte entry in a bucketed hash array that's indexed from outside, and a second array leads to it from inside. Where there are few enough ports, the first hash is perfect. Otherwise buckets are chosen by a keyed multiplication, and SipHash chooses the ports. Start reading at src/table.stet, which has the calls.
