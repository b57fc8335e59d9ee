Move the orders database to a new server

Step 1: Close the shop for maintenance (line 10)
  Reversible
  If it fails: orders = open or closed (uncertain), primary = old_server
    The rollback restores: orders = open, primary = old_server

Step 2: Import the data on the new server (line 17)
  Reversible
  If it fails: orders = closed, primary = old_server
    The rollback restores: orders = open, primary = old_server

Step 3: Point the shop at the new server (line 28)
  Reversible
  If it fails: orders = closed, primary = old_server or new_server or nowhere (uncertain)
    The rollback restores: orders = open, primary = old_server

Step 4: Reopen the shop (line 36)
  Point of no return (announced)
  If it fails: orders = closed or open (uncertain), primary = new_server
    The rollback may get stuck at "Point the shop at the old server".
      Line 33 needs old_data = current, but it may be stale (set by step 4, line 39).
      The customer is left with: orders = closed or open (uncertain), primary = new_server
    Otherwise it restores: orders = open, primary = old_server
  If it succeeds and is backed out: orders = open, primary = new_server
    The rollback gets stuck at "Point the shop at the old server".
      Line 33 needs old_data = current, but it is stale (set by step 4, line 39).
      The customer is left with: orders = open, primary = new_server

If every step succeeds: orders = open, primary = new_server

PASSED. Reversible steps: 3 of 4.
  Step 4 (line 36) is announced as the point of no return.
