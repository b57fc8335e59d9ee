The job that sets mtu = 9000

Step 1: Set mtu = 9000 (line 4)
  Reversible
  If it fails: service = up or down (uncertain)
    The rollback restores: service = up

Step 2: Sets image = deleted (line 10)
  Reversible
  If it fails: service = down
    The rollback restores: service = up

If every step succeeds: service = down

PASSED. Reversible steps: 2 of 2.
