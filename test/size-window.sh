#!/bin/sh
# There is a window, and each action takes as long as it may.
. "$(dirname "$0")/size-helpers.sh"

write_long 2000 '
  print "window 00:01 to 00:00\nprotect service = up"
  for (n = 1; n <= steps; n++) {
    print "step Move port " n "\n  takes 1440 min\n  sets service = down"
    print "  on failure Reset port " n "\n    takes 1440 min"
    print "  undo Move port " n " back\n    takes 1440 min\n    sets service = up"
  }
'

check_long '^Time needed|may begin too late\.'
needed=$(((2 * steps + 1) * 1440))
expect_equal "the time" "$(grep '^Time needed' out)" "Time needed: $needed min of 1439."
expect_equal "the number of late steps" "$(grep -cF 'may begin too late.' out)" "$steps"

check_long '^  Done ' --step "$steps"
total=$(((steps + 1) * 1440))
expect_equal "the last total" "$(tail -n 1 out)" "  Done $total min after the failure."
