# conntable
A fixed-size IPv4 address translation table, for a provider whose households share a few public addresses. It gives each outgoing connection a public port, finds the connection again from either direction, and holds each subscriber to a fair number of ports and connections. It touches no network or clock: you pass in packets' headers and the time, and get back translations or reasons for refusal.

Add it with `stet add PATH_TO_THIS_FOLDER net/conntable`.

```stet
import net/conntable { Config, Ipv4, Packet, Table }

fn main() {
  config = Config {
    capacity: 100_000,
    first_subscriber: Ipv4.from_octets(100, 64, 0, 1),
    subscriber_count: 400,
    public_addresses: [Ipv4.from_octets(203, 0, 113, 1), Ipv4.from_octets(203, 0, 113, 2)],
  }

  var table = Table.new(config, Random.bytes(16))
  query = Packet {
    protocol: :udp,
    source: Ipv4.from_octets(100, 64, 0, 7).at(5000),
    destination: Ipv4.from_octets(192, 0, 2, 9).at(53),
  }

  sent = table.translate_outward(query)
  Console.print("{sent}")  // udp 203.0.113.1:PORT > 192.0.2.9:53
  Console.print("{table.translate_inward(sent.reply())}")  // udp 192.0.2.9:53 > 100.64.0.7:5000

  table.advance_to(5m)
  _ = table.translate_inward(sent.reply()) catch why {
    Console.print("{why}")  // no live connection expects this packet
  }

  table.sweep(16)
}
```

The 16 random bytes are the secret that keys the hashes and the choice of ports. Fixed ones make a simulation repeat exactly.

For a longer story, told in events, run `stet build demo/main.stet -o tmp/demo && tmp/demo`.

## Calls
| Call | What it does |
|-|-|
| `translate_outward(packet)` | Rewrites the source, and opens a connection if there's none. It may fail with `not_a_subscriber`, `subscriber_at_limit`, `too_many_connections`, `no_free_port` or `table_full`, and gives the first of those that applies. |
| `translate_inward(packet)` | Rewrites the destination. It fails with `no_connection` unless the packet comes from a live connection's remote end. |
| `find_outward(packet)`, `find_inward(packet)` | Return the packet's live connection, without keeping it alive. |
| `close(packet)` | Ends the connection of a subscriber's packet, and frees its port unless another live connection is on it. |
| `advance_to(time)` | Sets the time since the table was made. An earlier time is ignored. |
| `sweep(dose)` | Removes up to `dose` expired connections, and returns how many. |
| `stored_count()` | Counts connections, including expired ones that haven't been swept. |
| `apply(event)` | Takes `:outward(packet)`, `:inward(packet)`, `:close(packet)` or `:tick(time, dose)`, and returns `:translated(packet)`, `:refused(why)`, `:closed(connection)` or `:swept(count)`. |
| `apply_all(events, (position, outcome) => …)` | Does the same for many events, faster. |

A packet in either direction keeps its connection alive. The table doesn't read TCP flags, so call `close` when you know that a connection is over. Sweeping saves later packets some work, but falling behind never causes a refusal.

Take the time from a steady clock, such as `Clock.monotonic()`, and not from the date. Any later time is believed. One wild time that's years ahead expires every connection at once, and the true times after it are ignored for being earlier. From then on nothing expires, so households fill their limits and are refused until you make a new table.

## Settings
Besides the four in the example, a `Config` has these.

| Field | Default |
|-|-|
| `ports` | `PortRange { first: 1024, last: 65_535 }`, on each address, for each of TCP and UDP |
| `port_limit` | The fair share: the most ports that all the subscribers can hold at once, whichever protocols they use |
| `connection_limit` | The capacity divided by the number of subscribers, rounded down, or the port limit if that's higher |
| `tcp_timeout`, `udp_timeout` | `124m` and `5m` |
| `one_port_per_socket` | `false` |
| `port_rest` | `none` |

`port_limit` is the most ports that a subscriber may hold, and `connection_limit` is the most live connections that they may have. Each counts TCP and UDP together. `table.port_limit` and `table.connection_limit` are the limits in force.

The public addresses are dealt to the subscribers in turn, and a subscriber always has the same one. With both limits at their defaults, nobody is refused because of a neighbor. With a higher one, an address or the table can run out first.

No reply could come back to 0.0.0.0 or to a subscriber's own address. If the public addresses include one, `Table.new` fails with `unusable_public_address`, which names the first. Any other address is accepted, even a private one.

### One port for each socket
A socket is a protocol, an inside address and an inside port. With `one_port_per_socket`, all of a socket's live connections go out from one public port, as RFC 4787 asks. The port is free from the moment that the last of them is closed or expires. The connections still have their own timeouts, and only a live connection's remote end gets in.

**Turn it on** if households make calls, play games or share files. Those programs tell their peers the port that a server saw, and one with 1,000 peers then takes one port and not 1,000. Leave it off if speed or memory matters more, since the evening below takes four to five times as long with it, and nearly three times the memory.

**Choose the capacity** as the number of subscribers times the connections that each should be able to have at once. It's then the connection limit that stops a busy household, and not its ports. A peer that has gone quiet counts until its timeout, so allow for those. For 600 households, a capacity of 300,000 gives each only 500 connections, and 1,200,000 gives each 2,000 and takes 170 MB. You can set a `connection_limit` above that share, but then a few busy households can fill the table.

### Letting a freed port rest
**Set `port_rest: 2m`,** as RFC 6888 recommends. Then a late reply to one household doesn't reach the neighbor who got its port, and a complaint whose clock is a minute out still names the right home. It costs about 2.6 MB for each public address, and up to about 20% of the evening's time.

A port rests for that long from the moment that its last live connection is closed or expires, whether or not that has been swept. New connections are given other free ports meanwhile, even those of the household that last held it. A packet from outside to a resting port is refused with `no_connection`, and doesn't lengthen the rest. A resting port counts against nobody's limit.

So that one household can't use up its neighbors' rests, each has an **allowance** of resting ports for each protocol. It's a quarter of the port range, rounded up, or the port limit if that's higher, which comes to 16,128 for 600 households on the default ports. A port counts against it from the household's `close` that frees it, until its rest is over or it's given out again. One that's freed by expiry doesn't count. A household that needs a port and has reached its allowance gets the longest rested of those back, and is never refused for it.

## Limits
- **By default, a freed port doesn't rest.** Any household on its address can be given it at once. If the new connection has the same remote end, such as a popular DNS server, a late reply that was meant for one household reaches its neighbor.
- **A rest is cut short before anyone is refused.** If all of an address's free ports for a protocol are resting, a new connection gets one of those that have rested longest. So an address needs ports for its live connections and for all that end within one rest. With the default ports, half of them held and a rest of two minutes, that allows about 270 new connections a second for each protocol.
- **Several households together can still use up the rests.** Four that are at their allowances can leave every free port of their address resting, and fewer can if many ports are held. With a port limit near the size of the range, one can.
- **A household at its allowance gets its own ports again, in order.** Someone who has seen them go round can foretell its next. With the default allowance and a rest of two minutes, that takes about 135 closes a second.
- **Ports can be foretold when few have rested.** The secret chooses each one afresh, swept or not, but only among the free ports that aren't resting. If there are few of those, a guess may well be right, and if there are none, they come back in the order that they were freed.
- **A restart forgets every connection and every rest.** A new table can give any port to any household at once, so replies to the old table's connections can reach the wrong homes. After 30,000 connections to one DNS server, and 3,000 new ones, about 1,400 did. So when you replace a table, wait out one rest before the new one translates anything, or start it on other public addresses or ports.
- **By default, each remote end gets its own public port,** even from one inside port, where RFC 4787 asks for the same one. So a household's peer-to-peer calls and games may not connect directly, and may need a relay. Each remote end also counts against its port limit. `one_port_per_socket` changes both.

## Speed
`stet build bench/evening.stet -o tmp/evening && tmp/evening` plays half an hour of a busy evening: 50 million events, for 600 households with about 155,000 live connections. bench/main.stet takes all 516,096 ports of four addresses, and times each kind of event in a random order. One core of a shared Xeon gave about these times, and up to twice as much while its neighbors were busy.

| Event | `apply` | `apply_all` |
|-|-:|-:|
| **The evening's average** | **44 ns** | **32 ns** |
| Opening a connection | 240 ns | 230 ns |
| An outward packet | 95 ns | 50 ns |
| An inward packet | 50 ns | 40 ns |
| A refusal at the limit | 40 ns | 40 ns |
| Sweeping 16 connections | 5 µs | 6 µs |

With `one_port_per_socket`, the evening's average is about **170 ns** by `apply` and **110 ns** by `apply_all`. `tmp/evening --one-port-per-socket` plays it that way.

A `port_rest` of two minutes adds about **6 ns** to the evening's average, which is 10 to 20%. With `one_port_per_socket` it adds about 5%. `tmp/evening --port-rest` plays it that way, and the flag can follow the other. An open and its close take about 0.3 µs for a household at its allowance, and about 2 µs when every free port of an address is resting. With no sweeping, an open takes about 0.6 µs, or 1.2 µs with `one_port_per_socket`, and about 3 µs if every free port is resting too.

No event has to go through everyone's connections, however many there are or come due together. That costs 10 to 15% of the evening's average. Apart from hash collisions and the search for a free port:
- A sweep's work grows only with its dose and the number of public addresses.
- Any other event's grows only with that number, the port limit and the connection limit, and `advance_to` does a fixed amount.

bench/stalls.stet times each event while about 200,000 connections open, send and expire together. The slowest took 0.14 ms. An open at a limit looks through that subscriber's own connections, if any on their address have expired and not been swept. That takes up to about 20 µs with a limit of 430, so sweep often enough to keep up. It's no more than about 50 µs however high the limit, since a household with over 1,024 connections has them kept in order of last use. That adds about 40 ns to its own packets. Behind 299,999 expired connections, bench/backlog.stet's 2,000 opens take under 10 ms in all.

With `one_port_per_socket`, one event may remove many expired connections. A packet that's given an expired socket's port, or comes from that socket, first removes all of its unswept connections. That takes about 0.1 ms for 400 of them, 0.6 ms for 2,000 and 250 ms for a million, so don't set the connection limit far higher than a household needs. With `port_rest` too, closing or reopening a connection first removes its socket's unswept ones that expired before it, and so can take as long. So can an open at a port limit of over 1,024, with up to 5 ms more, since it removes its household's expired connections until a port is free.

## Memory
A table takes at most 127 bytes for each connection of the capacity, 32 for each subscriber, 55 KB for each public address and 10 KB besides. If there are more than three outside keys (protocols × addresses × ports) for each connection of the capacity, a connection takes at most 88 bytes. The evening's table takes 22.6 MB.

With `one_port_per_socket`, a table takes at most 120 bytes for each connection of the capacity, 151 for each port that can be held at once, 64 for each subscriber, 55 KB for each public address and 15 KB besides. The ports that can be held at once are the least of the capacity, subscribers × `port_limit`, and protocols × addresses × ports. The evening's table then takes 63 MB.

Either way, `port_rest` adds at most 20.13 bytes for each port (protocols × addresses × ports), 24 for each subscriber and 3 KB for each public address, whatever its length and the capacity. With the default ports that's 2.6 MB for each address, so the evening's table takes 33 MB, or 73 MB with `one_port_per_socket`.

## How it works
- **Inward.** Each connection is one 32-byte entry, stored in its bucket of the inward hash array. If there are at most three possible outside keys for each connection that the table can hold, as in the evening, each key gets a slot of its own and the hash is perfect. Otherwise the hash is keyed, and a full bucket spills into the next.
- **Outward.** A second bucketed hash array leads from a subscriber's packet to that entry.
- **Keys.** SipHash chooses each port, from the packet and the number of ports that its address has given out for that protocol. It tries 16 ports, and then blocks of 64 in a keyed order, so where few can be picked the choice is less even. A port whose connections have all expired can be picked like any other, and they're removed then. Buckets are chosen by a multiplication with keys drawn from the secret, so headers that collide can't be worked out in advance. That isn't a cryptographic hash, but its results never leave the table.
- **Expiry.** A packet stamps its entry. For each address and protocol, a tree has the longest idle connection of each block of 64 ports. When that one is used or removed, its block is looked at again, so the tree is never behind. Each subscriber's connections are linked together too, to find one that can give way at the limit. While they have over 1,024, a packet sends its connection to the back, so the search can stop early.
- **Sockets.** With `one_port_per_socket`, the inward hash includes the remote end, and is never perfect. Each socket has an entry in a second pair of hash arrays, which holds its port and has its newest connection's stamp. The trees are then of sockets, and lead to the port that has been idle for longest. The connections of each socket, and of each address and protocol, are queued in order of last use, for closes and sweeps.
- **Rests.** With `port_rest`, each free port has the time that it was freed, and each block of 64 has the earliest of those. The keyed search passes over ports that were freed too lately. If that's all of them, it looks for those that were freed first, swept or not. Each household's closed ports are queued in order, and counted against its allowance.

## What's proved
These hold for any settings, secret and order of calls, and for every call that returns. src/rules.stet says what each call may do. As a second check, proved.stet states the main promises again in terms of the public calls alone, though for rests it only covers a closed port going to another household, with `one_port_per_socket` off.
- **The lookups agree.** Both find every live connection, by its whole packet, and nothing else.
- **No two live connections look the same from outside.** They differ in protocol, public address or port. With `one_port_per_socket`, they may differ in just the remote end.
- **With `one_port_per_socket`,** all of a socket's live connections have the same public address and port, and no other socket's live connection of that protocol has them. A socket that has a live connection reaches any new peer from its port, unless it's refused with `too_many_connections` or `table_full`.
- **Replies come back.** `translate_inward` lets in just the packets that `find_inward` finds, and sends them to that connection's inside end. `translate_outward` gives a packet its connection's public end, and a new one is on the subscriber's public address and on a port in the range.
- **Nobody is evicted.** Only its own `close` or its expiry ends a connection, and its port never changes. A refused packet changes no live connection.
- **Expiry is exact.** A packet that's translated gives its connection, and no other, a whole timeout. From the microsecond that this runs out, the connection isn't found and lets nothing in, whether or not it has been swept. The clock never goes back.
- **Limits are exact.** A port counts as held while a live connection is on it. No subscriber holds more ports than the port limit, or has more live connections than the connection limit. A new connection is refused just when one of these is so, and the first is given as the reason:
  1. The sender isn't a subscriber.
  2. It needs a port, and the subscriber is at the port limit.
  3. The subscriber is at the connection limit.
  4. It needs a port, and the address has none free for that protocol.
  5. Live connections fill the table.
- **A resting port is never picked ahead of a free one that isn't,** nor ahead of one that has rested longer, whether or not either has been swept, unless the household is at its allowance. A rest starts at the close or expiry of the port's last live connection, and no packet from outside changes it. Resting causes no refusal, so a whole rest isn't promised: if every free port is resting, one of them is given out early.
- **A household at its allowance gets its own port back:** if it needs a port and isn't refused, it gets one of the longest rested of those that count against it. The allowance and what counts against it are just as described above, and cause no refusal.
- **`close`** ends and returns the packet's live connection, if there is one. **A sweep** removes its whole dose of expired connections, or all of them if there are fewer, and says how many.
- **`apply` and `apply_all`** follow those same rules. `apply_all` works out one outcome for each event, and `report` receives each of them, once and in order.
- **`Table.new`** succeeds just when there's a public address, none is listed twice, none is 0.0.0.0 or a subscriber's, the subscribers end by 255.255.255.255, and there's either a `port_limit` or room for a port each. So no packet goes out from 0.0.0.0 or from a subscriber's address.
- **The fair share** is the highest port limit for which the table and the busiest address have room.
- `apply`, `apply_all`, `sweep`, `close`, and the calls that translate and find never allocate memory, though your own `report` closure may. All but `apply_all` are also proved not to loop forever.

The proofs cover the hash arrays, port pools, trees and queues down to their bits. They stop in three places:
- They don't rule out a panic. Array bounds, overflow and having room in a hash array are checked at run time. The rules also assume that the lookups and helpers in which they're stated don't panic.
- `apply_all` is proved with the `report` closures in this repository, and not for every possible one.
- They don't say which expired connections are removed first, or which free port a new connection gets, apart from the rules on resting. So it isn't proved that ports are hard to guess.

A program that imports the package and has no claims doesn't have to prove any of it again. One with any claim of its own proves much of it again, which takes a minute or two the first time.

## What's only tested
- No call panics, given a secret of 16 bytes, and for `Config.fair_share`, a public address. Making a `Count`, `Timeout` or `PortRange` that's out of range does panic, so check numbers from outside first.
- The choice of ports, their spread and their dependence on the secret, and the order of sweeping. So it's only tested that each choice is fresh, that every free port that isn't resting has its chance, that sweeping changes no port, that `apply_all` picks the same ports as `apply`, and that a port whose rest is just over can be picked as readily as one that was freed long ago.
- That the allowance is enough to keep one household from a neighbor's resting port (tests/guessing.tests).
- With the default limits, nobody is refused because of a neighbor. The proofs give the defaults' arithmetic and the reasons for a refusal, but don't join the two.
- `Table.new` names what's wrong with the settings that it refuses. It gets that from `Config.validate`, where it's proved just that an address named as unusable is the first such one.
- That no event stalls, and the figures for memory (tests/memory.tests).
- Addresses are parsed and printed correctly, and the hashes don't crowd a bucket.

tests/model.tests compares the table with a plain list on random events, and with a plain version (tests/plain.tests) that fixes every port and the order of sweeping, with `one_port_per_socket` and `port_rest` each on and off. Its clocks move by anything from a microsecond to weeks, and its tables have up to 150 public addresses. test/full-size.sh takes all the ports of four addresses, test/evening.sh checks two minutes of the evening against a recorded checksum for each setting, and test/stalls.sh, test/stalls-sockets.sh and test/stalls-rest.sh fail if any event of their crowds and drawn storms takes over a millisecond in each of ten plays. test/backlog.sh fails if a household's opens crawl behind its unswept connections, at limits of up to 300,000. test/importer.sh runs the example above in a new program. test/importer-with-claim.sh proves that program with a claim added, and slow/importer-every-call.sh, which is run by hand, releases one that relies on a claim of each call.
