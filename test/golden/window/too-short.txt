Move the orders database

Step 1: Close the shop (line 7)
  Reversible
  Begin by 00:20 (5 min for the step, 5 min to roll back)
  If it fails: orders = open or closed (uncertain), primary = old_server
    The rollback restores: orders = open, primary = old_server

Step 2: Move to the new server (line 15)
  Reversible
  No time to begin (40 min for the step, 55 min to roll back)
  OUT OF TIME: it may begin 10 min too late.
  If it fails: orders = closed, primary = old_server or new_server (uncertain)
    The rollback restores: orders = open, primary = old_server

Step 3: Reopen the shop (line 22)
  Point of no return (announced)
  Begin by 00:20 (10 min for the step, 0 min to go on)
  Or call it off by 23:35 (55 min to roll back)
  If it fails: orders = closed or open (uncertain), primary = new_server
    The rollback may get stuck at "Reopen the shop".
      Line 12 needs old_data = current, but it may be stale (set by step 3, line 26).
      The customer is left with: orders = closed or open (uncertain), primary = old_server
    Otherwise it restores: orders = open, primary = old_server
  If it succeeds and is backed out: orders = open, primary = new_server
    The rollback gets stuck at "Reopen the shop".
      Line 12 needs old_data = current, but it is stale (set by step 3, line 26).
      The customer is left with: orders = open, primary = old_server

If every step succeeds: orders = open, primary = new_server
Time needed: 100 min of 90.

FAILED. Reversible steps: 2 of 3.
  Step 2 (line 15) may begin too late.
  Step 3 (line 22) is announced as the point of no return.
