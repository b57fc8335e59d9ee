Step 1: Survey the rack (line 4)
  Reversible
  If it fails: service = up
    The rollback restores: service = up

Step 2: Survey it again (line 7)
  Reversible
  If it fails: service = up
    The rollback restores: service = up

Step 3: Swap the card (line 9)
  Reversible
  UNMET NEED: Line 10 needs spare = present, but it is absent (from the start, line 2).
  UNMET NEED: Line 11 needs link = fibre, but it is copper (checked by step 1, line 6).
  If it fails: service = up
    The rollback restores: service = up

If every step succeeds: service = up

FAILED. Reversible steps: 3 of 3.
  Step 3 (line 9) may not have what it needs.
