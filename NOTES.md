# Notes

## Open questions about the spec
None.

## Rules that must always hold
1. A reply on a live connection reaches the socket that opened it, and nobody else: the inward and outward lookups always agree.
2. No two live connections share an outside key, which is the protocol, the public address and the public port. With `one_port_per_socket` it includes the remote end too, and all of a socket's live connections have the same public port. Either way, a protocol, a public address and a port name at most one socket at a time.
3. A subscriber never holds more ports than the port limit, nor has more live connections than the connection limit. A packet that would take them past either is refused.
4. Nobody is refused while there's room for them. Expired connections, and ports that have no live one, count against no limit, however far behind the sweeping is and whether or not they're resting.
5. Nobody is evicted. A connection keeps its public port until it's closed or has expired.
6. An expired connection can't be found from either side, whether or not it has been swept.
7. A subscriber who needs a port and is at their allowance gets the longest rested of the ports that count against them. For anyone else, the secret chooses among all the free ports that aren't resting, or if every free port is resting, among those that have rested longest. It chooses afresh, even for the same packet at the same time. Sweeping has no say in any of this.
8. No packet goes out from 0.0.0.0 or from a subscriber's address.
9. `report` receives every outcome of `apply_all`, once and in order.
10. The table never grows, and takes no more memory than README.md says.
11. A sweep removes no more than its dose, and a short count means that no expired connection is left.
12. No packet and no small sweep waits while the table goes through everyone's connections. A sweep's work grows only with its dose and the number of public addresses, and any other event's only with that number, the port limit and the connection limit. Hash collisions and the search for a free port are excepted. To find an expired connection or port, an open goes through at most 1,025 of its subscriber's for each protocol, however high the limits. This outranks the average speed.
13. A program that imports the package can be proved and released, whether or not it has claims of its own. If it has none, it has none of the package's to prove. So a function with a `proved require` is `internal` or private, and no trait has claims.

## Other rules
- `too_many_connections` is the last case of `Refusal`, though it's the third reason to apply. Importers can see that order.
- `Table.new` names the first unusable public address, but only if nothing else is wrong with the settings.
- If several of the ports that count against a subscriber were closed at one time, they come back in the order of their closes.
- A sweep goes through the public addresses in order, TCP before UDP, and takes the longest idle first.
- A subscriber at a limit gives up their longest idle expired connection or port, TCP before UDP. At a port limit of over 1,024, they give up expired connections in that order until a port is free, so even a packet that's refused can lower the stored count.
- An open that's given an expired port removes what was on it, so the stored count may not rise. With `one_port_per_socket`, that's all of a socket's expired connections, so one packet can lower the count by many. The same happens when that socket sends again, or when its subscriber or its address has no other port to give.
- With `port_rest` and `one_port_per_socket`, closing or reopening a connection also removes its socket's expired ones that have been idle for longer.
