#!/bin/sh
# Fails if one event takes over a millisecond every time that it's played.
set -e
mkdir -p tmp
stet build bench/stalls.stet -o tmp/stalls
tmp/stalls
