Step 1: Free space (line 3)
  Reversible
  If it fails: service = up
    The rollback restores: service = up

Step 2: Confirm the image (line 5)
  Reversible
  UNMET NEED: Line 6 needs image = present, but it is deleted (set by step 1, line 4).
  If it fails: service = up
    The rollback restores: service = up

Step 3: Stop the service (line 7)
  UNANNOUNCED POINT OF NO RETURN
  If it fails: service = up or down (uncertain)
    The rollback gets stuck at "Boot the old image".
      Line 10 needs image = present, but it is deleted (set by step 1, line 4).
      The customer is left with: service = up or down (uncertain)
  If it succeeds and is backed out: service = down
    The rollback gets stuck at "Boot the old image".
      Line 10 needs image = present, but it is deleted (set by step 1, line 4).
      The customer is left with: service = down

If every step succeeds: service = down

FAILED. Reversible steps: 2 of 3.
  Step 2 (line 5) may not have what it needs.
  Step 3 (line 7) is an unannounced point of no return.
