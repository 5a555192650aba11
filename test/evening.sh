#!/bin/sh
# Plays two minutes of the busy evening both ways. The tally is the one that the table gave before
# it was tuned.
set -e
mkdir -p tmp
stet build bench/evening.stet -o tmp/evening
tmp/evening 2 1 > tmp/evening.txt
cat tmp/evening.txt
tally='Tally { checksum: 10606797705018414705, at_limit: 1787, closed: 32171, swept: 33369 }, from 153789 stored to 153313'
[ "$(grep -cxF "$tally" tmp/evening.txt)" = 2 ]
