#!/bin/sh
# Takes every port of four public addresses. The benchmark panics at a wrong outcome.
set -e
mkdir -p tmp
stet build bench/main.stet -o tmp/full-size
tmp/full-size 4
