Step 4 fails: Replace the disk (line 24)
  Known: service = down, image = deleted
  Uncertain: key = held or lost

Rollback action 1: Call the duty manager (line 27)
  Known: service = down, image = deleted
  Uncertain: key = held or lost
  Done 4 min after the failure.

Rollback action 2: Put the old disk back (line 29)
  MAY GET STUCK: Line 31 needs key = held, but it may be lost (left by the failure of step 4, line 26).
  Known: service = down, key = held, image = deleted
  Done 29 min after the failure.

Rollback action 3: Boot the image (line 14)
  STUCK: Line 16 needs image = present, but it is deleted (set by step 3, line 22).

Rollback action 4: Send the all clear (line 8)
  Never reached.

Step 4: Replace the disk (line 24)
  Not reversible: past the announced point of no return
  Begin by 05:15 (30 min for the step, 15 min to go on)
  If it fails: service = down
    The rollback may get stuck at "Put the old disk back".
      Line 31 needs key = held, but it may be lost (left by the failure of step 4, line 26).
      The customer is left with: service = down
    Otherwise it gets stuck at "Boot the image".
      Line 16 needs image = present, but it is deleted (set by step 3, line 22).
      The customer is left with: service = down
  If it succeeds and is backed out: service = down
    The rollback gets stuck at "Boot the image".
      Line 16 needs image = present, but it is deleted (set by step 3, line 22).
      The customer is left with: service = down

PASSED. Reversible steps: 2 of 5.
  Step 3 (line 19) is announced as the point of no return.
