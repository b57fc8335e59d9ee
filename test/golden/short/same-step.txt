Rebuild the mail index

Step 1: Stop the mail (line 6)
  Reversible
  If it fails: mail = flowing or stopped (uncertain)
    The rollback restores: mail = flowing

Step 2: Drop the snapshot (line 12)
  UNANNOUNCED POINT OF NO RETURN
  If it fails: mail = stopped
    The rollback may get stuck at "Start from the snapshot".
      Line 9 needs snapshot = kept, but it may be dropped (set by step 2, line 13).
      The customer is left with: mail = stopped
    Otherwise it restores: mail = flowing
  If it succeeds and is backed out: mail = stopped
    The rollback gets stuck at "Start from the snapshot" (line 9 needs snapshot), as in step 2 if it fails.

Step 3: Build the index (line 15)
  NOT REVERSIBLE: past an unannounced point of no return
  If it fails: mail = stopped
    The rollback gets stuck at "Start from the snapshot" (line 9 needs snapshot), as in step 2 if it fails.
  If it succeeds and is backed out: mail = stopped
    The rollback gets stuck at "Start from the snapshot" (line 9 needs snapshot), as in step 2 if it fails.

If every step succeeds: mail = stopped

FAILED. Reversible steps: 1 of 3.
  Step 2 (line 12) is an unannounced point of no return.
