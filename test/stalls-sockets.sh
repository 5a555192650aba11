#!/bin/sh
# The same as stalls.sh, with one port for each socket.
set -e
mkdir -p tmp
stet build bench/stalls.stet -o tmp/stalls-sockets
tmp/stalls-sockets --one-port-per-socket > tmp/stalls-sockets.txt
diff test/stalls-sockets.txt tmp/stalls-sockets.txt
