Restart the mail

Step 1: Stop the mail (line 4)
  Reversible
  If it fails: mail = flowing or stopped (uncertain)
    The rollback restores: mail = flowing

If every step succeeds: mail = stopped

PASSED. Reversible steps: 1 of 1.
