Step 1: Take it down (line 5)
  Reversible
  If it fails: net = up or down (uncertain)
    The rollback restores: net = up

Step 2: Clean up (line 12)
  UNANNOUNCED POINT OF NO RETURN
  If it fails: net = down
    The rollback may get stuck at "Boot".
      Line 8 needs image = present, but it may be deleted (set by step 2, line 13).
      The customer is left with: net = down
    Otherwise it may get stuck at "Boot".
      Line 9 needs config = saved, but it may be lost (set by step 2, line 14).
      The customer is left with: net = down
    Otherwise it restores: net = up
  If it succeeds and is backed out: net = down
    The rollback gets stuck at "Boot" (line 8 needs image), as in step 2 if it fails.

Step 3: Copy the image back (line 16)
  NOT REVERSIBLE: past an unannounced point of no return
  If it fails: net = down
    The rollback gets stuck at "Boot" (line 8 needs image), as in step 2 if it fails.
  If it succeeds and is backed out: net = down
    The rollback gets stuck at "Boot" (line 9 needs config), as in step 2 if it fails.

Step 4: Carry on (line 20)
  NOT REVERSIBLE: past an unannounced point of no return
  If it fails: net = down
    The rollback gets stuck at "Boot" (line 9 needs config), as in step 2 if it fails.
  If it succeeds and is backed out: net = down
    The rollback gets stuck at "Boot" (line 9 needs config), as in step 2 if it fails.

If every step succeeds: net = down

FAILED. Reversible steps: 1 of 4.
  Step 2 (line 12) is an unannounced point of no return.
