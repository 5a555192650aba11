#!/bin/sh
# Plays two minutes of the busy evening both ways, and checks the tally against a recorded one.
set -e
mkdir -p tmp
stet build bench/evening.stet -o tmp/evening
tmp/evening 2 1 > tmp/evening.txt
cat tmp/evening.txt
tally='Tally { checksum: 7189444885981794979, at_limit: 1787, closed: 32171, swept: 33369 }, from 153789 stored to 153313'
[ "$(grep -cxF "$tally" tmp/evening.txt)" = 2 ]

# The same with one port for each socket.
tmp/evening --one-port-per-socket 2 1 > tmp/evening.txt
cat tmp/evening.txt
tally='Tally { checksum: 13171637224326992781, at_limit: 1768, closed: 32199, swept: 33421 }, from 153717 stored to 153210'
[ "$(grep -cxF "$tally" tmp/evening.txt)" = 2 ]

# Resting changes the ports, and so the checksum, but none of the counts.
tmp/evening --port-rest 2 1 > tmp/evening.txt
cat tmp/evening.txt
tally='Tally { checksum: 7972804691925218642, at_limit: 1787, closed: 32171, swept: 33369 }, from 153789 stored to 153313'
[ "$(grep -cxF "$tally" tmp/evening.txt)" = 2 ]
