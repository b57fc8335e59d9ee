Step 1 fails: Restart the service (line 4)
  Uncertain: service = up or stopping or down, lock = free or held

Rollback action 1: Release the lock (line 12)
  Known: lock = free
  Uncertain: service = up or stopping or down

Rollback action 2: Start the service (line 9)
  Known: service = up, lock = free

Step 1: Restart the service (line 4)
  Reversible
  If it fails: service = up or stopping or down (uncertain)
    The rollback restores: service = up

PASSED. Reversible steps: 1 of 1.
