#!/bin/sh
# Checks a runbook far longer than a person would write. Each step changes a fact of its own, so
# the work grows with the square of the number of steps.
set -eu
steps=${STEPS:-2000}

awk -v steps="$steps" 'BEGIN {
  print "protect service = up"
  for (n = 1; n <= steps; n++) print "fact port" n " = old"
  for (n = 1; n <= steps; n++) {
    print "step Move port " n "\n  sets service = down\n  sets port" n " = new"
    print "  undo Move port " n " back\n    needs port" n " = old or new"
    print "    sets port" n " = old\n    sets service = up"
  }
  print "step Remove the first port\n  sets port1 = removed"
}' > long.runbook

start=$(date +%s)
code=0
"$PROGRAM" long.runbook > out || code=$?
echo "$steps steps took $(( $(date +%s) - start )) s"
[ "$code" = 1 ]
grep -qF "FAILED. Reversible steps: $steps of $((steps + 1))." out
