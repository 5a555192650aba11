# Notes

## Open questions about the spec
None.

## Rules that must always hold
1. A reply on a live connection reaches the household that opened it, and nobody else: the inward and outward lookups always agree.
2. No two live connections share an outside key.
3. A subscriber never holds more ports than the limit, and one at the limit is refused.
4. Nobody is evicted. A connection keeps its public port until it's closed or has expired.
5. An expired connection can't be found from either side, whether or not it has been swept.
6. Nobody is refused while there's room for them. Expired connections count against no limit, however far behind the sweeping is.
7. The table never grows, and takes no more memory than README.md says. A sweep removes no more than its dose, and a short count means that no expired connection is left.
8. A program that imports the package can be proved and released, whether or not it has claims of its own. If it has none, it has none of the package's to prove. So a function with a `proved require` is `internal` or private, and no trait has claims.
9. No packet goes out from 0.0.0.0 or from a subscriber's address.
10. No packet and no small sweep waits while the table goes through everyone's connections. A sweep's work grows only with its dose and the number of public addresses, and any other event's only with that number and the port limit. Hash collisions and the search for a free port are excepted. This outranks the average speed.
11. `report` receives every outcome of `apply_all`, once and in order.

## Other rules
The owner has settled these.
- An outside key is the protocol, the public address and the public port. So a port isn't shared even between connections to different servers, and a port and a time always name one household.
- A subscriber is one IPv4 address in a block of consecutive inside addresses.
- Everyone has the same limit, which counts TCP and UDP ports together. By default it's a share that everyone can use at once. An operator may set a higher one, and then ports go to whoever asks first.
- A reply keeps a connection alive, so that a one-way stream isn't cut. A server that keeps sending can therefore hold one of a subscriber's ports until the connection is closed.
- A bucketed hash array may have a perfect hash.
- Any later time is believed, however far ahead it is.
- For now, a freed port doesn't rest, and each remote end gets its own public port.

These are the program's own choices.
- If several reasons to refuse apply, the first of these is given: not a subscriber, at the limit, no free port, table full.
- `Table.new` only names an unusable public address if nothing else is wrong with the settings.
- A connection has expired from the very moment that it has been idle for its timeout.
- A refused packet keeps nothing alive.
- A sweep goes through the public addresses in order, TCP before UDP, and takes the longest idle first. A subscriber at the limit gives up their longest idle expired connection, TCP before UDP.
- The same secret, settings and events always give the same ports.
