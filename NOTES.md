# Notes

## Open questions about the spec
- **What is an outside key?** It's taken to be the protocol, the public address and the public port. So a port isn't shared even between connections to different servers, and a port and a time always name one household.
- **What is a subscriber?** It's taken to be one IPv4 address in a block of consecutive inside addresses.
- **What is a fair limit?** Everyone has the same limit, which counts TCP and UDP ports together. By default it's a share that everyone can use at once. An operator may set a higher one, and then ports go to whoever asks first.
- **Does a reply keep a connection alive?** Here it does, so that a one-way stream isn't cut. A server that keeps sending can therefore hold one of a subscriber's ports until the connection is closed.
- **Does a dose limit a sweep's time, or only what it removes?** Only what it removes. When very many connections come due at once, one sweep or refusal can take up to 150 ms (README.md, Speed), and every packet waits for it. Keeping live connections in order of use would bound both, but costs up to eight cache lines a packet. Or a sweep could stop early, and then a short count wouldn't mean that none are left.
- **Should a freed port rest before it's given out again?** Here any subscriber on its address can get it at once. If their connection has the same remote end, such as a popular DNS server, a late reply to the old one reaches the wrong household. A rest would stop that, but would refuse some subscribers while there's room (rule 6).
- **Should one inside port keep one public port?** Here each remote end gets its own, and each counts against the limit. RFC 4787 asks for one, which peer-to-peer calls and games rely on.
- **Should a wild time be refused?** Here any later time is believed. After one that's years ahead, the true times are ignored, so nothing expires again. The alternative is a setting for the longest step.
- **May a bucketed hash array have a perfect hash?** It's taken to. In a table with room for a third of its outside keys, each key has its own slot in the inward array.

## Rules that must always hold
1. A reply on a live connection reaches the household that opened it, and nobody else: the inward and outward lookups always agree.
2. No two live connections share an outside key.
3. A subscriber never holds more ports than the limit, and one at the limit is refused.
4. Nobody is evicted. A connection keeps its public port until it's closed or has expired.
5. An expired connection can't be found from either side, whether or not it has been swept.
6. Nobody is refused while there's room for them. Expired connections count against no limit, however far behind the sweeping is.
7. The table never grows, and a sweep removes no more than its dose.
8. A program that imports the package can be proved and released, whether or not it has claims of its own. If it has none, it has none of the package's to prove. So a function with a `proved require` is `internal` or private, and no trait has claims.
9. No packet goes out from 0.0.0.0 or from a subscriber's address.

## Other rules
- If several reasons to refuse apply, the first of these is given: not a subscriber, at the limit, no free port, table full.
- `Table.new` only names an unusable public address if nothing else is wrong with the settings.
- A connection has expired from the very moment that it has been idle for its timeout.
- A refused packet keeps nothing alive.
- A sweep goes through the public addresses in order, TCP before UDP, and takes the longest idle first. A subscriber at the limit gives up their longest idle expired connection, TCP before UDP.
- The same secret, settings and events always give the same ports.
