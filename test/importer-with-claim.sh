#!/bin/sh
# Once a program has any claim of its own, stet proves much of the package again there, with less to
# go on than it has here. That has to succeed, or the program can't be released.
set -e
. test/support/new-importer.sh
cat >> src/main.stet <<'END'

pub fn double(n: u8) -> Int {
  claim result >= n

  2 * Int(n)
}
END
stet prove --thorough
