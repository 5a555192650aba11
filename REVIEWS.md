# Reviews

## 2027-01-08, at 021be17
**No bug found.**

### What was tried
All of it was done from new programs that import the package.
- A separately written model, on 4,000 drawn settings of 6,000 events each, with `one_port_per_socket` and `port_rest` each on and off. They had 1 to 65,535 ports, up to 300 addresses, subscribers at both ends of the address space, timeouts and rests from a microsecond to the longest, many ties, and clocks that went back or reached their end. Every outcome agreed, including 200,000 picks of a resting port. `apply_all` matched `apply` down to the ports, and nothing panicked.
- Tables of 5 to 16.5 million connections on 128 or 256 addresses, filled three times over with a rest of two minutes. Every open succeeded, and every reply reached its sender.
- Releasing four importers: one with no claims under `must only panic explicitly`, one that passes a batch through two tables, one with a claim about a single lookup, and slow/importer-every-call.sh. All were released and ran.
- Odd text for `Ipv4.parse`, and ten minutes of the evening in all four settings.
- Making a copy of `apply_all` repeat and drop reports late in a long batch. `stet prove` refused it.

### Known gaps, for the owner to decide
README.md or NOTES.md allows each of these, but each could hurt a user. Unless it says otherwise, the table has 600 households, four addresses, a capacity of 300,000, the default limits and `port_rest: 2m`.

1. **One household can take a neighbor's resting port, and get their late reply.** A sends to a DNS server, and that connection is closed at 0 s. B, on the same address, then opens and closes 10,000 connections a second to that server, and so never holds more than one port. B's 64,512th open, at 6.5 s, gets A's port, and the reply meant for A is delivered to B. At 1,000 a second it takes 65 s, and at 500 the rest holds. It's the same with `one_port_per_socket`. *Should a household's resting ports be limited, even if that means refusing it?*
2. **With no sweeping, ports can be foretold without the secret.** The 150 households of one address open 100 UDP connections a second between them, which are left to expire. With `port_limit: 1000`, once every port has been used, each of 100,000 opens got the port that was given out 64,512 opens before, under both secrets tried. With the default limit, two guesses found 14% of them. With a sweep of 16 before each open, they found at most 5 in 100,000. It's the same with no `port_rest`. The ticket counts an expired port as free "whether or not it has been swept", and wants the secret to choose among the free ones. README.md's advice on sweeping only speaks of saving work. *Should the secret choose among unswept ports too, or should sweeping be required?*
3. **With a high connection limit, falling behind on sweeping makes opens very slow.** Take four households, a capacity of 1,200,000 and `one_port_per_socket`, so that the default connection limit is 300,000. One household fills that, and all but one of its connections expire unswept. Its next 2,000 opens took 91 s, or 45 ms each, during which the table serves nobody else. With a sweep of 1 before each they took 2 ms in all, and with 600 households and no sweeping, 43 ms. Sweeps start from the first address, so later ones can be behind even while sweeping goes on. Refilling 16.5 million expired connections on 256 addresses took 300 s with a sweep of 2 before each open, and under 30 s after a full sweep. Rule 10 allows both. *Is that cost acceptable?*
4. **One wild time stops all later expiry.** After one tick of 20,000 days, a household that opens a UDP connection every ten minutes is refused from its 431st on, though all the others have long been idle. The owner has settled that any later time is believed.
5. **By default, a neighbor can get a late reply at once.** With no `port_rest`, B in the first case got A's port and reply after 0.18 s. The ticket asks for that default.

## 2027-01-08, at 2273a16
**No bug found.** This review looked where the one above didn't.

### What was tried
- **Other targets.** A library that imports the package was released for Python, JavaScript and Wasm. On 400 drawn settings of 4,000 events each, all three gave the same outcomes down to the ports, and `apply_all` matched `apply`.
- **Other importers.** Nine tasks sharing one table through a locked port. A package that wraps this one, with and without claims, and a program that imports the one without. Tables in lists, and copies that mustn't change their original. In programs with a claim, `report` closures that print, wait, may panic or call another table's `apply_all`. All were released, as was the package itself, and `stet prove deps` passed.
- **Wear and weak secrets.** A full table of 60,000 connections was replaced 100 times over, with six patterns of counting headers and `one_port_per_socket` on and off. It didn't slow down as it aged. Of 100 secrets for each, including all zeros and all ones, none took much over twice the median time.
- **Wide tables.** 4 million subscribers on 4,096 addresses, and 134 million on 256, ending at 255.255.255.255. Every reply reached its sender.
- **Memory as the system sees it.** With the evening's settings and a rest, the whole process peaked at 26.9 MB, or 65.5 MB with `one_port_per_socket`. README.md gives 26.8 and 67 MB for the table.
- **Guessing ports while sweeping keeps up, and a restart.** See below.

### More known gaps, for the owner to decide
Nothing in SPEC.md, README.md or NOTES.md rules these out, but each could hurt a user. The table has 600 households, four addresses, a capacity of 300,000, the default limits, a random secret and `port_rest: 2m`. The first four are the same with `one_port_per_socket`.

1. **With a rest, a household can foretell its neighbor's ports, even if you sweep.** B opens and closes 600 UDP connections a second, which soon leaves every free port of its address resting. A, on the same address, opens one a second from a random inside port. The table is fully swept throughout. B guesses that A will get the port that followed B's latest one the last time round. From 200 s on, that was right for 399 of A's 400 opens. At 400 a second, or with no `port_rest`, it was right for none. So the recommended setting helps a neighbor who wants to forge A's DNS replies. NOTES.md says that the longest rested port is given out, but README.md only warns of guessing "if you don't sweep". *When all are resting, should the secret choose among many of the longest rested? If not, should README.md warn of this?*
2. **With a rest, a connection that keeps reopening gets consecutive ports.** On an empty, swept table, A:5000 sends to 192.0.2.9:53 ten times a second, and is closed each time, as a resolver with a fixed port might be. Its first 17 ports are scattered, and then they count up: 30080, 30081, 30082 and so on. Of 1,000 opens, 983 got the last port plus one, though over 98% of the ports were free and rested. At one a second, 847 did. The secret still chooses where the run starts, which is why this isn't called a bug, and with no `port_rest` all 1,000 get the very same port. But someone who learns one port knows the next. *Should a reopened connection get a port that can't be told from its last?*
3. **A restart forgets every rest.** The 150 households of one address have 30,000 connections to one DNS server. The table is replaced by a new one with a new secret, and they open 3,000 more. Of the 30,000 replies to the old connections, about 1,400 were then delivered to the wrong household. To a new table, no port has ever been used, and README.md doesn't mention restarts. *Should it tell operators to wait out one rest, or should a caller be able to carry the rests over?*
4. **A server can keep a household offline for good.** A is led to open 430 UDP connections to one server, and then sends nothing. The server sends a packet on each every four minutes. After 30 days, A's first TCP connection is still refused with `subscriber_at_limit`. The owner has settled that replies keep a connection alive. But no call lists or closes one subscriber's connections, so an operator has to know their headers to free A. *Is such a call wanted?*
5. **Each `report` closure adds to an importer's proof.** A program with one trivial claim and four calls of `apply_all` took four and a half minutes to release the first time, where one with a single call took two and a half. README.md says "a minute or two".
