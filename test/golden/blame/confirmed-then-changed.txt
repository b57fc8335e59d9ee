Step 3 fails: Fetch the backup (line 8)
  Known: service = up
  Uncertain: backup = shredded or partial

Rollback action 1: Restore from the backup (line 11)
  STUCK: Line 12 needs backup = good, but it is shredded (set by step 2, line 7) or partial (set by step 3, line 10).

Step 3: Fetch the backup (line 8)
  UNANNOUNCED POINT OF NO RETURN
  If it fails: service = up
    The rollback gets stuck at "Restore from the backup".
      Line 12 needs backup = good, but it is shredded (set by step 2, line 7) or partial (set by step 3, line 10).
      The customer is left with: service = up
  If it succeeds and is backed out: service = up
    The rollback gets stuck at "Restore from the backup".
      Line 12 needs backup = good, but it is partial (set by step 3, line 10).
      The customer is left with: service = up

FAILED. Reversible steps: 2 of 3.
  Step 3 (line 8) is an unannounced point of no return.
