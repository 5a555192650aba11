#!/bin/sh
# Fails if a household's opens crawl behind its unswept connections.
set -e
mkdir -p tmp
stet build bench/backlog.stet -o tmp/backlog
tmp/backlog
