#!/bin/sh
# Measures the times and memory that README.md gives. Run it from the project's top, after
# `stet build`, with the names of some inputs or with none for all. It needs GNU time.
set -e
PROGRAM=${PROGRAM:-tmp/main}
folder=$(mktemp -d)
trap 'rm -r "$folder"' EXIT

# Takes an input's name and prints its cluster.
cluster() {
  case $1 in
    many-blocks) "$PROGRAM" generate --nodes 12 --volumes 100 --blocks 10000 ;;
    many-volumes) "$PROGRAM" generate --nodes 6 --volumes 2000 --blocks 100 ;;
    many-volumes-30) "$PROGRAM" generate --nodes 30 --volumes 2000 --blocks 100 ;;
    nodes-600) "$PROGRAM" generate --nodes 600 ;;
    nodes-1200) "$PROGRAM" generate --nodes 1200 ;;
    all-full) awk 'BEGIN {
      for (i = 0; i < 300; i++) print "node n" i " 1000\nvolume v" i, i * 900 + 1 "-" i * 900 + 900
    }' ;;
    all-alike) awk 'BEGIN {
      for (i = 0; i < 300; i++) print "node n" i " 1000\nvolume v" i " 1-900"
    }' ;;
    many-moves) awk 'BEGIN {
      print "node a 111122"
      for (i = 1; i <= 1000; i++) print "volume v" i " 1-10", i * 100 "-" i * 100 + 99
      for (i = 0; i < 60; i++) print "node p" i " 500"
    }' ;;
    # It draws its own numbers, since each awk has a different rand().
    scattered) awk 'BEGIN {
      print "node a 110000"
      drawn = 1
      for (i = 0; i < 500; i++) {
        printf "volume v%d", i
        for (j = 0; j < 1000; j++) {
          drawn = drawn * 48271 % 2147483647
          printf " %d", drawn % 100000
        }
        print ""
      }
      print "node b 200000"
    }' ;;
    joined) awk 'BEGIN {
      print "node a 110000"
      for (i = 0; i < 100000; i++) print "volume v" i, i
      for (i = 1; i < 100000; i++) print "together v0 v" i
      print "node b 200000"
    }' ;;
    outages | losses) cat examples/clones.txt ;;
    *) echo "no input is named $1" >&2; exit 2 ;;
  esac
}

# Takes an input's name and prints the command to time on it.
command_for() {
  case $1 in
    nodes-*) echo run ;;
    outages) echo run --ticks 20000000 --changes 4000000 --outages 20000 ;;
    losses) echo run --ticks 20000000 --changes 4000000 --outages 0 --loss 14 ;;
    *) echo plan ;;
  esac
}

[ $# -gt 0 ] || set -- many-blocks many-volumes many-volumes-30 scattered many-moves joined \
  all-full all-alike nodes-600 nodes-1200 outages losses

for name in "$@"; do
  cluster "$name" > "$folder/cluster.txt"
  env time -f '%e s, %M KiB' -o "$folder/time.txt" \
    "$PROGRAM" $(command_for "$name") "$folder/cluster.txt" > "$folder/report.txt"
  echo "$name: $(cat "$folder/time.txt"), moves made: $(grep -c '^  freed ' "$folder/report.txt")"
done
