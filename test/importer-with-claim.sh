#!/bin/sh
# Once a program has any claim of its own, stet proves much of the package again there, with less to
# go on than it has here. That has to succeed, or the program can't be released.
set -e
package=$PWD
folder=$(mktemp -d)
trap 'rm -rf "$folder"' EXIT
stet new "$folder/app" tool empty > /dev/null
cd "$folder/app"
stet add "$package" net/conntable
awk '/^```$/ { exit } is_example; /^```stet$/ { is_example = 1 }' "$package/README.md" > src/main.stet
cat >> src/main.stet <<'END'

pub fn double(n: u8) -> Int {
  claim result >= n

  2 * Int(n)
}
END
stet prove --thorough
