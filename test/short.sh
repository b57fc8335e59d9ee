#!/bin/sh
# Shortens the report of a long runbook in which every undo may get stuck, and every step leaves the
# customer in a new state. Each dead end is printed in full under every step from its own on.
set -eu
steps=800

awk -v steps="$steps" 'BEGIN {
  print "protect service = up\nprotect version = v0"
  for (n = 1; n <= steps; n++) print "fact cable" n " = good or worn"
  for (n = 1; n <= steps; n++) {
    print "step Move port " n "\n  sets service = down\n  sets version = v" n
    print "  undo Move port " n " back\n    needs cable" n " = good\n    sets service = up"
  }
}' > long.runbook

# It takes a second or two. The limit is on processor time, which a busy machine doesn't use up.
ulimit -t 20
{ "$PROGRAM" long.runbook --short || echo $? > code; } | grep -cF ', as in step ' > out || true
[ "$(cat code)" = 1 ] || { echo "exited with $(cat code), not 1"; exit 1; }

# Backing out of a step says nothing that its failure hasn't.
[ "$(cat out)" = $((steps * (steps + 1) / 2)) ]
