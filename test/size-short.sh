#!/bin/sh
# Every undo may get stuck, and every step leaves the customer in a new state. So even with --short,
# each dead end is printed in full under every step from its own on.
. "$(dirname "$0")/size-helpers.sh"

write_long 800 '
  print "protect service = up\nprotect version = v0"
  for (n = 1; n <= steps; n++) print "fact cable" n " = good or worn"
  for (n = 1; n <= steps; n++) {
    print "step Move port " n "\n  sets service = down\n  sets version = v" n
    print "  undo Move port " n " back\n    needs cable" n " = good\n    sets service = up"
  }
'

# Backing out of a step says nothing that its failure hasn't.
check_long ', as in step ' --short
expect_equal "the number of references" "$(grep -c '' out)" $((steps * (steps + 1) / 2))
