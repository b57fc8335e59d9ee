Step 1: Close the shop (line 6)
  Reversible
  Begin by 00:15 (5 min for the step, 10 min to roll back)
  If it fails: orders = open or closed (uncertain)
    The rollback restores: orders = open

Step 2: Convert the data (line 14)
  Point of no return (announced)
  Begin by 23:30 (50 min for the step, 10 min to go on)
  OUT OF TIME: it may begin 5 min too late.
  Or call it off by 00:20 (10 min to roll back)
  If it fails: orders = closed
    The rollback restores: orders = open
  If it succeeds and is backed out: orders = closed
    The rollback gets stuck at "Reopen on the old data".
      Line 11 needs old_data = current, but it is converted (set by step 2, line 18).
      The customer is left with: orders = closed

Step 3: Send the report (line 20)
  Not reversible: past the announced point of no return
  Begin by 00:20 (10 min for the step, 0 min to go on)
  OUT OF TIME: it may begin 5 min too late.
  If it fails: orders = closed
    The rollback gets stuck at "Reopen on the old data" (line 11 needs old_data), as in step 2 if it is backed out.
  If it succeeds and is backed out: orders = closed
    The rollback gets stuck at "Reopen on the old data" (line 11 needs old_data), as in step 2 if it is backed out.

If every step succeeds: orders = closed
Time needed: 65 min of 60.

FAILED. Reversible steps: 1 of 3.
  Step 2 (line 14) is announced as the point of no return.
  Step 2 (line 14) may begin too late.
  Step 3 (line 20) may begin too late.
