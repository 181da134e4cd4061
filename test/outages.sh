#!/bin/sh
# A long run with many outages has to take about as long as one with as many losses and no outages.
set -e

# Takes a cluster's file, a number of outages, the --loss that stands in for them, and other options.
check() {
  cluster=$1 outages=$2 loss=$3
  shift 3
  start=$(date +%s)
  "$PROGRAM" run "$cluster" "$@" --outages 0 --loss "$loss" > without.txt

  # This leaves room for a busy machine, and for a clock that counts whole seconds.
  limit=$((4 * ($(date +%s) - start + 1)))
  if ! timeout $limit "$PROGRAM" run "$cluster" "$@" --outages "$outages" > with.txt; then
    echo "run $cluster $* --outages $outages: expected a clean audit within $limit s"
    exit 1
  fi
}

for name in a b c d; do printf 'node %s 1000\nvolume %s1 1-100\n' $name $name; done > four.txt
check four.txt 12000 20 --ticks 4000000 --changes 300000
if ! grep -qx 'Network:  828,990 messages, 163,929 lost, 33,317 duplicated, 14,017 late' with.txt; then
  echo "the outages lost other messages than they used to:"
  cat with.txt
  exit 1
fi

# The most outages: apart on one node, overlapping on one node, spread over many, and amid moves.
printf 'node a 1000\nvolume a1 1-100\n' > one.txt
check one.txt 65535 25 --ticks 20000000 --changes 200000 --deletions 0 --delay 2
check one.txt 65535 100 --ticks 2000000 --changes 100000 --deletions 0 --delay 2
awk 'BEGIN { for (i = 0; i < 200; i++) print "node n" i " 1000\nvolume v" i " 1-100" }' > many.txt
check many.txt 65535 35 --ticks 100000 --changes 200000
"$PROGRAM" generate --volumes 6 --blocks 10 > moving.txt
check moving.txt 65535 35 --ticks 4000000 --changes 200000
