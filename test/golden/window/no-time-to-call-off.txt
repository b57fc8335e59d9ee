Step 1: Close the shop (line 5)
  Reversible
  No time to begin (10 min for the step, 75 min to roll back)
  OUT OF TIME: it may begin 25 min too late.
  If it fails: orders = open or closed (uncertain)
    The rollback restores: orders = open

Step 2: Purge the old data (line 15)
  UNANNOUNCED POINT OF NO RETURN
  Begin by 23:35 (55 min for the step, 0 min to go on)
  OUT OF TIME: it may begin 5 min too late.
  No time to call it off (70 min to roll back)
  If it fails: orders = closed
    The rollback may get stuck at "Reopen the shop".
      Line 12 needs old_data = current, but it may be gone (set by step 2, line 17).
      The customer is left with: orders = closed
    Otherwise it restores: orders = open
  If it succeeds and is backed out: orders = closed
    The rollback gets stuck at "Reopen the shop".
      Line 12 needs old_data = current, but it is gone (set by step 2, line 17).
      The customer is left with: orders = closed

If every step succeeds: orders = closed
Time needed: 85 min of 60.

FAILED. Reversible steps: 1 of 2.
  Step 1 (line 5) may begin too late.
  Step 2 (line 15) is an unannounced point of no return.
  Step 2 (line 15) may begin too late.
