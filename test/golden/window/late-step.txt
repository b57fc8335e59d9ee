Step 1: Stop the service (line 5)
  Reversible
  Begin by 01:15 (5 min for the step, 10 min to roll back)
  If it fails: service = up or down (uncertain)
    The rollback restores: service = up

Step 2: Delete the image (line 13)
  UNANNOUNCED POINT OF NO RETURN
  No time to begin (3 min for the step, 42 min to go on)
  OUT OF TIME: it may begin 20 min too late.
  Or call it off by 01:20 (10 min to roll back)
  If it fails: service = down
    The rollback may get stuck at "Boot the image".
      Line 10 needs image = present, but it may be deleted (set by step 2, line 15).
      The customer is left with: service = down
    Otherwise it restores: service = up
  If it succeeds and is backed out: service = down
    The rollback gets stuck at "Boot the image".
      Line 10 needs image = present, but it is deleted (set by step 2, line 15).
      The customer is left with: service = down

Step 3: Copy the image back (line 17)
  Reversible
  No time to begin (12 min for the step, 30 min to roll back)
  OUT OF TIME: it may begin 20 min too late.
  If it fails: service = down
    The rollback restores: service = up

Step 4: Start the service (line 24)
  Reversible
  UNMET NEED: Line 26 needs image = signed, but it is present (set by step 3, line 19).
  Begin by 01:15 (5 min for the step, 10 min to roll back)
  OUT OF TIME: it may begin 5 min too late.
  If it fails: service = down or up (uncertain)
    The rollback restores: service = up

If every step succeeds: service = up
Time needed: 50 min of 30.

FAILED. Reversible steps: 3 of 4.
  Step 2 (line 13) is an unannounced point of no return.
  Step 2 (line 13) may begin too late.
  Step 3 (line 17) may begin too late.
  Step 4 (line 24) may not have what it needs.
  Step 4 (line 24) may begin too late.
