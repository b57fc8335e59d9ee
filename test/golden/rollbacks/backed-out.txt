Step 1 fails: Switch over (line 5)
  Known: service = up, image = present, config = saved

There are no rollback actions to run.

Step 1: Switch over (line 5)
  UNANNOUNCED POINT OF NO RETURN
  If it fails: service = up
    The rollback restores: service = up
  If it succeeds and is backed out: service = down
    The rollback gets stuck at "Boot".
      Line 11 needs image = present, but it is deleted (set by step 1, line 8).
      The customer is left with: service = down

FAILED. Reversible steps: 0 of 1.
  Step 1 (line 5) is an unannounced point of no return.
