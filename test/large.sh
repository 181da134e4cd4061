#!/bin/sh
# Runs the built program on large clusters: many blocks, many volumes and many nodes.
set -e

check() {
  "$PROGRAM" generate "$@" > cluster.txt
  "$PROGRAM" plan cluster.txt > plan.txt
  "$PROGRAM" plan cluster.txt --target 1 > last-resort.txt
  "$PROGRAM" run - --changes 20000 --deletions 10 --loss 20 --outages 5 < cluster.txt > run.txt
  for report in plan.txt last-resort.txt run.txt; do
    if ! grep -q '^  freed ' $report || ! grep -q '^Audit: *passed' $report; then
      echo "generate $*: expected a move and a clean audit in $report:"
      cat $report
      exit 1
    fi
  done
}

check --nodes 12 --volumes 100 --blocks 10000
check --nodes 6 --volumes 2000 --blocks 100
check --nodes 300
