#!/bin/sh
# Times a runbook far longer than a person would write, in which each action takes as long as it may.
set -eu
steps=${STEPS:-2000}

awk -v steps="$steps" 'BEGIN {
  print "window 00:01 to 00:00\nprotect service = up"
  for (n = 1; n <= steps; n++) {
    print "step Move port " n "\n  takes 1440 min\n  sets service = down"
    print "  on failure Reset port " n "\n    takes 1440 min"
    print "  undo Move port " n " back\n    takes 1440 min\n    sets service = up"
  }
}' > long.runbook

# It takes about a second. The limit is on processor time, which a busy machine doesn't use up.
ulimit -t 20
code=0
"$PROGRAM" long.runbook > out || code=$?
[ "$code" = 1 ]
grep -qxF "Time needed: $(((2 * steps + 1) * 1440)) min of 1439." out
[ "$(grep -cF 'may begin too late.' out)" = "$steps" ]

code=0
"$PROGRAM" long.runbook --step "$steps" > out || code=$?
[ "$code" = 1 ]
grep -qF "Done $(((steps + 1) * 1440)) min after the failure." out
