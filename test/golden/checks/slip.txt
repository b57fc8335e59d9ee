Step 1: Confirm the service (line 2)
  Reversible
  UNMET NEED: Line 3 needs service = Up, but it is up (from the start, line 1).
  If it fails: service = up
    The rollback restores: service = up

Step 2: Tell the customer (line 4)
  Reversible
  If it fails: service = up
    The rollback restores: service = up

If every step succeeds: service = up

FAILED. Reversible steps: 2 of 2.
  Step 1 (line 2) may not have what it needs.
