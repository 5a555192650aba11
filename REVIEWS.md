# Reviews

## 2027-01-08, at 021be17
**No bug found.**

### What was tried
All of it was done from new programs that import the package.
- A separately written model, on 4,000 drawn settings of 6,000 events each, with `one_port_per_socket` and `port_rest` each on and off. They had 1 to 65,535 ports, up to 300 addresses, subscribers at both ends of the address space, timeouts and rests from a microsecond to the longest, many ties, and clocks that went back or reached their end. Every outcome agreed, including 200,000 picks of a resting port. `apply_all` matched `apply` down to the ports, and nothing panicked.
- Tables of 5 to 16.5 million connections on 128 or 256 addresses, filled three times over with a rest of two minutes. Every open succeeded, and every reply reached its sender.
- Releasing four importers: one with no claims under `must only panic explicitly`, one that passes a batch through two tables, one with a claim about a single lookup, and slow/importer-every-call.sh. All were released and ran.
- Odd text for `Ipv4.parse`, and ten minutes of the evening in all four settings.
- Making a copy of `apply_all` repeat and drop reports late in a long batch. `stet prove` refused it.

### Known gaps, for the owner to decide
README.md or NOTES.md allows each of these, but each could hurt a user. Unless it says otherwise, the table has 600 households, four addresses, a capacity of 300,000, the default limits and `port_rest: 2m`.

1. **One household can take a neighbor's resting port, and get their late reply.** A sends to a DNS server, and that connection is closed at 0 s. B, on the same address, then opens and closes 10,000 connections a second to that server, and so never holds more than one port. B's 64,512th open, at 6.5 s, gets A's port, and the reply meant for A is delivered to B. At 1,000 a second it takes 65 s, and at 500 the rest holds. It's the same with `one_port_per_socket`. *Should a household's resting ports be limited, even if that means refusing it?*
2. **With no sweeping, ports can be foretold without the secret.** The 150 households of one address open 100 UDP connections a second between them, which are left to expire. With `port_limit: 1000`, once every port has been used, each of 100,000 opens got the port that was given out 64,512 opens before, under both secrets tried. With the default limit, two guesses found 14% of them. With a sweep of 16 before each open, they found at most 5 in 100,000. It's the same with no `port_rest`. The ticket counts an expired port as free "whether or not it has been swept", and wants the secret to choose among the free ones. README.md's advice on sweeping only speaks of saving work. *Should the secret choose among unswept ports too, or should sweeping be required?*
3. **With a high connection limit, falling behind on sweeping makes opens very slow.** Take four households, a capacity of 1,200,000 and `one_port_per_socket`, so that the default connection limit is 300,000. One household fills that, and all but one of its connections expire unswept. Its next 2,000 opens took 91 s, or 45 ms each, during which the table serves nobody else. With a sweep of 1 before each they took 2 ms in all, and with 600 households and no sweeping, 43 ms. Sweeps start from the first address, so later ones can be behind even while sweeping goes on. Refilling 16.5 million expired connections on 256 addresses took 300 s with a sweep of 2 before each open, and under 30 s after a full sweep. Rule 10 allows both. *Is that cost acceptable?*
4. **One wild time stops all later expiry.** After one tick of 20,000 days, a household that opens a UDP connection every ten minutes is refused from its 431st on, though all the others have long been idle. The owner has settled that any later time is believed.
5. **By default, a neighbor can get a late reply at once.** With no `port_rest`, B in the first case got A's port and reply after 0.18 s. The ticket asks for that default.
