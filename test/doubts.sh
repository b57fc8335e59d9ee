#!/bin/sh
# Checks a long runbook in which every undo needs an uncertain fact of its own, so that a rollback
# may get stuck at each of its actions. The report has a million such places.
set -eu
steps=1000

awk -v steps="$steps" 'BEGIN {
  print "protect service = up"
  for (n = 1; n <= steps; n++) print "fact port" n " = old\nfact cable" n " = good or worn"
  for (n = 1; n <= steps; n++) {
    print "step Move port " n "\n  sets service = down\n  sets port" n " = new"
    print "  undo Move port " n " back\n    needs cable" n " = good"
    print "    sets port" n " = old\n    sets service = up"
  }
}' > long.runbook

# It takes a second or two. The limit is on processor time, which a busy machine doesn't use up.
ulimit -t 20
{ "$PROGRAM" long.runbook || echo $? > code; } | grep -F 'FAILED. ' > out || true
[ "$(cat code)" = 1 ] || { echo "exited with $(cat code), not 1"; exit 1; }
[ "$(cat out)" = "FAILED. Reversible steps: 0 of $steps." ]
