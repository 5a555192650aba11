#!/bin/sh
# Runs the README's example in a new program, which mustn't have to prove the package's claims. It
# would if a pub function had a `proved require`, or a trait had claims.
set -e
package=$PWD
folder=$(mktemp -d)
trap 'rm -rf "$folder"' EXIT
stet new "$folder/app" tool empty > /dev/null
cd "$folder/app"
stet add "$package" net/conntable
awk '/^```$/ { exit } is_example; /^```stet$/ { is_example = 1 }' "$package/README.md" > src/main.stet
stet run src/main.stet | grep -xF 'udp 192.0.2.9:53 > 100.64.0.7:5000'
stet prove > "$folder/proved.txt" 2>&1 || { cat "$folder/proved.txt"; exit 1; }
if grep '^Proved' "$folder/proved.txt"; then exit 1; fi
