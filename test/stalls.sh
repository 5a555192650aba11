#!/bin/sh
# Fails if one event takes over a millisecond every time that it's played, or if any outcome differs
# from the recorded ones.
set -e
mkdir -p tmp
stet build bench/stalls.stet -o tmp/stalls

# Takes the name of the recorded outcomes, and then any flag.
play() {
  recorded=$1
  shift
  tmp/stalls "$@" > "tmp/$recorded"
  diff "test/$recorded" "tmp/$recorded"
}

# One after another, they'd take about a minute.
play stalls.txt & plays=$!
play stalls-sockets.txt --one-port-per-socket & plays="$plays $!"
play stalls-rest.txt --port-rest & plays="$plays $!"

status=0
for pid in $plays; do wait "$pid" || status=1; done
exit $status
