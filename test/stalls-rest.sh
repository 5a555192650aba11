#!/bin/sh
# The same as stalls.sh, with ports that rest.
set -e
mkdir -p tmp
stet build bench/stalls.stet -o tmp/stalls-rest
tmp/stalls-rest --port-rest > tmp/stalls-rest.txt
diff test/stalls-rest.txt tmp/stalls-rest.txt
