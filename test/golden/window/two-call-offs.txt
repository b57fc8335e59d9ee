Step 1: Stop the service (line 5)
  Reversible
  Begin by 00:45 (5 min for the step, 10 min to roll back)
  If it fails: service = up or down (uncertain)
    The rollback restores: service = up

Step 2: Patch the image (line 13)
  UNANNOUNCED POINT OF NO RETURN
  Begin by 00:10 (15 min for the step, 35 min to go on)
  Or call it off by 00:50 (10 min to roll back)
  If it fails: service = down
    The rollback may get stuck at "Boot the image".
      Line 10 needs image = present, but it may be corrupt (left by the failure of step 2, line 15).
      The customer is left with: service = down
    Otherwise it restores: service = up

Step 3: Read the log (line 19)
  Reversible
  Begin by 00:25 (5 min for the step, 30 min to roll back)
  If it fails: service = down
    The rollback restores: service = up

Step 4: Delete the image (line 22)
  UNANNOUNCED POINT OF NO RETURN
  Begin by 00:58 (2 min for the step, 0 min to go on)
  Or call it off by 00:30 (30 min to roll back)
  If it fails: service = down
    The rollback restores: service = up
  If it succeeds and is backed out: service = down
    The rollback gets stuck at "Boot the image".
      Line 10 needs image = present, but it is deleted (set by step 4, line 25).
      The customer is left with: service = down

If every step succeeds: service = down
Time needed: 55 min of 120. Start by 00:05.

FAILED. Reversible steps: 2 of 4.
  Step 2 (line 13) is an unannounced point of no return.
  Step 4 (line 22) is an unannounced point of no return.
