# Notes

## Open questions about the spec
None.

## Rules that must always hold
1. A reply on a live connection reaches the socket that opened it, and nobody else: the inward and outward lookups always agree.
2. No two live connections share an outside key.
3. A subscriber never holds more ports than the port limit, nor has more live connections than the connection limit. A packet that would take them past either is refused.
4. Nobody is evicted. A connection keeps its public port until it's closed or has expired.
5. An expired connection can't be found from either side, whether or not it has been swept.
6. Nobody is refused while there's room for them. Expired connections, and ports that have no live one, count against no limit, however far behind the sweeping is and whether or not they're resting.
7. The table never grows, and takes no more memory than README.md says. A sweep removes no more than its dose, and a short count means that no expired connection is left.
8. A program that imports the package can be proved and released, whether or not it has claims of its own. If it has none, it has none of the package's to prove. So a function with a `proved require` is `internal` or private, and no trait has claims.
9. No packet goes out from 0.0.0.0 or from a subscriber's address.
10. No packet and no small sweep waits while the table goes through everyone's connections. A sweep's work grows only with its dose and the number of public addresses, and any other event's only with that number, the port limit and the connection limit. Hash collisions and the search for a free port are excepted. To find an expired connection or port, an open goes through at most 1,025 of its household's for each protocol, however high the limits. This outranks the average speed.
11. `report` receives every outcome of `apply_all`, once and in order.
12. With `one_port_per_socket`, all of a socket's live connections have the same public port, and no two sockets ever hold the same protocol, public address and port.
13. A port that's resting is never picked ahead of a free one that isn't, nor ahead of one that has rested longer, however far behind the sweeping is. The one exception is that a household at its allowance gets the longest rested of the ports that count against it.
14. Outside that exception, the secret chooses each port afresh, even for the same packet at the same time, among all the free ports that aren't resting. Sweeping has no say in it.

## Other rules
The owner has settled these.
- An outside key is the protocol, the public address and the public port. With `one_port_per_socket` it includes the remote end too. Either way, a port and a time always name one socket.
- A subscriber is one IPv4 address in a block of consecutive inside addresses.
- Everyone has the same two limits, which count TCP and UDP together. By default they're shares that everyone can use at once. An operator may set higher ones, and then ports and room go to whoever asks first.
- If several reasons to refuse apply, the first of these is given: not a subscriber, at the port limit, too many connections, no free port, table full.
- A reply keeps a connection alive, so that a one-way stream isn't cut. A server that keeps sending can therefore hold one of a subscriber's ports until the connection is closed.
- A bucketed hash array may have a perfect hash.
- Any later time is believed, however far ahead it is.
- With `port_rest`, a port rests for that long from the moment that its last live connection is closed or expires, and for every household alike. Packets from outside don't lengthen the rest. By default, a freed port doesn't rest.

These are the program's own choices.
- `too_many_connections` is the last case of `Refusal`, so that the others keep their numbers.
- `Table.new` only names an unusable public address if nothing else is wrong with the settings.
- A connection has expired from the very moment that it has been idle for its timeout.
- A refused packet keeps nothing alive.
- A sweep goes through the public addresses in order, TCP before UDP, and takes the longest idle first. A subscriber at a limit gives up their longest idle expired connection or port, TCP before UDP. At a port limit of over 1,024, they give up expired connections in that order until a port is free, so even a packet that's refused can lower the stored count.
- With `one_port_per_socket`, taking back a socket's port removes all of its expired connections, so one packet can lower the stored count by many. That happens when the socket sends again, when its port is picked for another, or when its subscriber or its address has no other port to give.
- If all the free ports of an address and protocol are resting, the secret chooses among those that have rested longest, since rule 6 forbids refusing the connection.
- If several of the ports that count against a household were closed at one time, it gets them back in the order of their closes.
- An open that's given an expired port removes what was on it, so the stored count may not rise. With `port_rest` and `one_port_per_socket`, closing or reopening a connection also removes its socket's expired ones that have been idle for longer.
- The same secret, settings and events always give the same ports.
