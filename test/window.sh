#!/bin/sh
# Stops the built program's moves partway, on the clusters of large.sh.
set -e

check() {
  "$PROGRAM" generate "$@" | "$PROGRAM" run - --stop-at 40 > stopped.txt
  if ! grep -q 'still full: out of time$' stopped.txt; then
    echo "generate $*: expected a node that's out of time:"
    cat stopped.txt
    exit 1
  fi
}

check --nodes 12 --volumes 100 --blocks 10000
check --nodes 6 --volumes 2000 --blocks 100
check --nodes 300
