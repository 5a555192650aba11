# Notes

## Open questions about the spec
- **What is an outside key?** It's taken to be the protocol, the public address and the public port. So a port isn't shared even between connections to different servers, and a port and a time always name one household.
- **What is a subscriber?** It's taken to be one IPv4 address in a block of consecutive inside addresses.
- **What is a fair limit?** Everyone has the same limit, which counts TCP and UDP ports together. By default it's a share that everyone can use at once. An operator may set a higher one, and then ports go to whoever asks first.
- **Does a reply keep a connection alive?** Here it does, so that a one-way stream isn't cut. A server that keeps sending can therefore hold one of a subscriber's ports until the connection is closed.
- **Does a dose limit a sweep's time, or only what it removes?** Only what it removes. When very many connections come due at once, one call can take milliseconds (README.md, Speed).
- **May a bucketed hash array have a perfect hash?** It's taken to. In a table with room for a third of its outside keys, each key has its own slot in the inward array.

## Rules that must always hold
1. A reply reaches the household that opened the connection, and nobody else: the inward and outward lookups always agree.
2. No two live connections share an outside key.
3. A subscriber never holds more ports than the limit, and one at the limit is refused.
4. Nobody is evicted. A connection keeps its public port until it's closed or has expired.
5. An expired connection can't be found from either side, whether or not it has been swept.
6. Nobody is refused while there's room for them. Expired connections count against no limit, however far behind the sweeping is.
7. The table never grows, and a sweep removes no more than its dose.
8. A program that imports the package can be proved and released, whether or not it has claims of its own. If it has none, it has none of the package's to prove. So a function with a `proved require` is `internal` or private, and no trait has claims.

## Other rules
- If several reasons to refuse apply, the first of these is given: not a subscriber, at the limit, no free port, table full.
- A connection has expired from the very moment that it has been idle for its timeout.
- A refused packet keeps nothing alive.
- A freed port can be given out again at once, to any subscriber on its address. A late packet for the old connection is refused unless the new one has the same remote end.
- A sweep goes through the public addresses in order, TCP before UDP, and takes the longest idle first. A subscriber at the limit gives up their longest idle expired connection, TCP before UDP.
- The same secret, settings and events always give the same ports.
