Step 1: Stop (line 5)
  Reversible
  If it fails: service = up or down (uncertain)
    The rollback restores: service = up

If every step succeeds: service = down

PASSED. Reversible steps: 1 of 1.
