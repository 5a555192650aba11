#!/bin/sh
# Plays two minutes of the busy evening in each setting, and checks the tallies against recorded ones.
set -e
mkdir -p tmp
stet build bench/evening.stet -o tmp/evening

# Takes the checksum and the counts that both `apply` and `apply_all` must give, and then any flags.
play() {
  tally="Tally { checksum: $1, $2"
  shift 2
  tmp/evening "$@" 2 1 > tmp/evening.txt
  cat tmp/evening.txt
  [ "$(grep -cxF "$tally" tmp/evening.txt)" = 2 ]
}

# Resting changes the ports, and so the checksum, but none of the counts.
counts='at_limit: 1787, closed: 32171, swept: 33369 }, from 153789 stored to 153313'
play 7189444885981794979 "$counts"
play 7972804691925218642 "$counts" --port-rest

counts='at_limit: 1768, closed: 32199, swept: 33421 }, from 153717 stored to 153210'
play 13171637224326992781 "$counts" --one-port-per-socket
play 17302919799050291520 "$counts" --one-port-per-socket --port-rest
