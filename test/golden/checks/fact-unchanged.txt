Step 1: Confirm that we hold the lock (line 3)
  Reversible
  UNMET NEED: Line 4 needs lock = held, but it is free (from the start, line 2).
  If it fails: service = up
    The rollback restores: service = up

Step 2: Release the lock (line 5)
  Reversible
  If it fails: service = up
    The rollback restores: service = up

If every step succeeds: service = up

FAILED. Reversible steps: 2 of 2.
  Step 1 (line 3) may not have what it needs.
