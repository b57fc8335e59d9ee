Step 1: Stop the service (line 5)
  Reversible
  Begin by 02:50 (2 min for the step, 8 min to roll back)
  If it fails: service = up
    The rollback restores: service = up

Step 2: Change the schema (line 16)
  Reversible
  Begin by 02:27 (10 min for the step, 23 min to roll back)
  If it fails: service = down
    The rollback restores: service = up

Step 3: Rebuild the index (line 26)
  Reversible
  Begin by 02:12 (20 min for the step, 28 min to roll back)
  If it fails: service = down
    The rollback restores: service = up

Step 4: Note the time (line 35)
  Reversible
  Begin by 02:36 (0 min for the step, 24 min to roll back)
  If it fails: service = down
    The rollback restores: service = up

If every step succeeds: service = down
Time needed: 60 min of 60. Start by 02:00.

PASSED. Reversible steps: 4 of 4.
