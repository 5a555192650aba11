#!/bin/sh
# Runs the README's example in a new program, which mustn't have to prove the package's claims. It
# would if a pub function had a `proved require`, or a trait had claims.
set -e
. test/support/new-importer.sh
stet run src/main.stet > "$folder/printed.txt"

# It prints just what its comments say, with some port for PORT.
sed -n 's|.*Console.print.*  // ||p' src/main.stet > "$folder/expected.txt"
sed '1s/:[0-9]* >/:PORT >/' "$folder/printed.txt" | diff "$folder/expected.txt" -
grep -xF 'udp 192.0.2.9:53 > 100.64.0.7:5000' "$folder/printed.txt"
stet prove > "$folder/proved.txt" 2>&1 || { cat "$folder/proved.txt"; exit 1; }
if grep '^Proved' "$folder/proved.txt"; then exit 1; fi
