#!/bin/sh
# Each step changes a fact of its own, so the work grows with the square of the number of steps.
. "$(dirname "$0")/size-helpers.sh"

write_long 2000 '
  print "protect service = up"
  for (n = 1; n <= steps; n++) print "fact port" n " = old"
  for (n = 1; n <= steps; n++) {
    print "step Move port " n "\n  sets service = down\n  sets port" n " = new"
    print "  undo Move port " n " back\n    needs port" n " = old or new"
    print "    sets port" n " = old\n    sets service = up"
  }
  print "step Remove the first port\n  sets port1 = removed"
'

check_long 'FAILED\. '
expect_equal "the summary" "$(cat out)" "FAILED. Reversible steps: $steps of $((steps + 1))."
