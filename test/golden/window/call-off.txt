Step 3 fails: Reopen the shop (line 22)
  Known: primary = new_server
  Uncertain: orders = closed or open, old_data = current or stale

Rollback action 1: Move back (line 18)
  Known: primary = old_server
  Uncertain: orders = closed or open, old_data = current or stale
  Done 50 min after the failure.

Rollback action 2: Reopen the shop (line 10)
  MAY GET STUCK: Line 12 needs old_data = current, but it may be stale (set by step 3, line 26).
  Known: orders = open, primary = old_server, old_data = current
  Done 55 min after the failure.

Step 3: Reopen the shop (line 22)
  Point of no return (announced)
  Begin by 00:50 (10 min for the step, 0 min to go on)
  Or call it off by 00:05 (55 min to roll back)
  If it fails: orders = closed or open (uncertain), primary = new_server
    The rollback may get stuck at "Reopen the shop".
      Line 12 needs old_data = current, but it may be stale (set by step 3, line 26).
      The customer is left with: orders = closed or open (uncertain), primary = old_server
    Otherwise it restores: orders = open, primary = old_server
  If it succeeds and is backed out: orders = open, primary = new_server
    The rollback gets stuck at "Reopen the shop".
      Line 12 needs old_data = current, but it is stale (set by step 3, line 26).
      The customer is left with: orders = open, primary = old_server

PASSED. Reversible steps: 2 of 3.
  Step 3 (line 22) is announced as the point of no return.
