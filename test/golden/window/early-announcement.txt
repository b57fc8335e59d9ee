Move the orders database

Step 1: Close the shop (line 7)
  Reversible
  Begin by 00:15 (5 min for the step, 5 min to roll back)
  If it fails: orders = open or closed (uncertain), primary = old_server
    The rollback restores: orders = open, primary = old_server

Step 2: Move to the new server (line 15)
  Reversible, though it is announced as the point of no return
  Begin by 23:35 (40 min for the step, 10 min to go on)
  Or call it off by 00:20 (5 min to roll back)
  If it fails: orders = closed, primary = old_server or new_server (uncertain)
    The rollback restores: orders = open, primary = old_server

Step 3: Reopen the shop (line 23)
  Point of no return (announced)
  Begin by 00:15 (10 min for the step, 0 min to go on)
  If it fails: orders = closed or open (uncertain), primary = new_server
    The rollback may get stuck at "Reopen the shop".
      Line 12 needs old_data = current, but it may be stale (set by step 3, line 26).
      The customer is left with: orders = closed or open (uncertain), primary = old_server
    Otherwise it restores: orders = open, primary = old_server
  If it succeeds and is backed out: orders = open, primary = new_server
    The rollback gets stuck at "Reopen the shop".
      Line 12 needs old_data = current, but it is stale (set by step 3, line 26).
      The customer is left with: orders = open, primary = old_server

If every step succeeds: orders = open, primary = new_server
Time needed: 55 min of 55. Start by 23:30.

PASSED. Reversible steps: 2 of 3.
  Step 2 (line 15) is announced as the point of no return.
