#!/bin/sh
# Fails if one event takes over a millisecond every time that it's played, or if any outcome differs
# from the recorded ones.
set -e
mkdir -p tmp
stet build bench/stalls.stet -o tmp/stalls
tmp/stalls > tmp/stalls.txt
diff test/stalls.txt tmp/stalls.txt
