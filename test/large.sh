#!/bin/sh
# Runs the built program on large clusters: many blocks, many volumes and many nodes.
set -e

# Of every eight volumes, one stays, two are joined, and two are kept apart from their counterparts
# on all the other nodes.
with_rules() {
  awk '
    { print }
    $1 == "node" { at = 0 }
    $1 == "volume" {
      at++
      if (at % 8 == 1) print "stay", $2
      if (at % 8 == 3) print "together", last, $2
      if (at % 4 == 0) apart[at] = apart[at] " " $2
      last = $2
    }
    END { for (at = 4; at in apart; at += 4) print "apart" apart[at] }
  ' "$1"
}

check() {
  "$PROGRAM" generate "$@" > cluster.txt
  "$PROGRAM" plan cluster.txt > plan.txt
  "$PROGRAM" plan cluster.txt --target 1 > last-resort.txt
  "$PROGRAM" run - --changes 20000 --deletions 10 --loss 20 --outages 5 < cluster.txt > run.txt
  with_rules cluster.txt | "$PROGRAM" run - --deletions 10 --placement > rules.txt
  for report in plan.txt last-resort.txt run.txt rules.txt; do
    if ! grep -q '^  freed ' $report || ! grep -q '^Audit: *passed' $report; then
      echo "generate $*: expected a move and a clean audit in $report:"
      cat $report
      exit 1
    fi
  done

  "$PROGRAM" run cluster.txt --stop-at 40 > stopped.txt
  if ! grep -q 'still full: out of time$' stopped.txt; then
    echo "generate $*: expected a node that's out of time:"
    cat stopped.txt
    exit 1
  fi
}

check --nodes 12 --volumes 100 --blocks 10000
check --nodes 6 --volumes 2000 --blocks 100
check --nodes 300
