#!/bin/sh
# Runs the README's example in a new program, which mustn't have to prove the package's claims. It
# would if a pub function had a `proved require`, or a trait had claims.
set -e
. test/support/new-importer.sh
stet run src/main.stet | grep -xF 'udp 192.0.2.9:53 > 100.64.0.7:5000'
stet prove > "$folder/proved.txt" 2>&1 || { cat "$folder/proved.txt"; exit 1; }
if grep '^Proved' "$folder/proved.txt"; then exit 1; fi
