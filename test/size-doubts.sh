#!/bin/sh
# Every undo needs an uncertain fact of its own, so a rollback may get stuck at each of its actions.
# The report has a million such places.
. "$(dirname "$0")/size-helpers.sh"

write_long 1000 '
  print "protect service = up"
  for (n = 1; n <= steps; n++) print "fact port" n " = old\nfact cable" n " = good or worn"
  for (n = 1; n <= steps; n++) {
    print "step Move port " n "\n  sets service = down\n  sets port" n " = new"
    print "  undo Move port " n " back\n    needs cable" n " = good"
    print "    sets port" n " = old\n    sets service = up"
  }
'

check_long 'FAILED\. '
expect_equal "the summary" "$(cat out)" "FAILED. Reversible steps: 0 of $steps."
