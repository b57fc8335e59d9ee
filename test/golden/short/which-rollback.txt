Step 1: Stop (line 4)
  Reversible
  If it fails: service = up or down (uncertain), data = intact
    The rollback restores: service = up, data = intact

Step 2: Delete the image (line 9)
  Point of no return (announced)
  If it fails: service = down, data = intact
    The rollback may get stuck at "Boot".
      Line 7 needs image = present, but it may be deleted (set by step 2, line 11).
      The customer is left with: service = down, data = intact
    Otherwise it restores: service = up, data = intact
  If it succeeds and is backed out: service = down, data = intact
    The rollback gets stuck at "Boot" (line 7 needs image), as in step 2 if it fails.

Step 3: Reformat (line 12)
  Not reversible: past the announced point of no return
  If it fails: service = down or degraded (uncertain), data = intact
    The rollback gets stuck at "Boot".
      Line 7 needs image = present, but it is deleted (set by step 2, line 11).
      The customer is left with: service = down or degraded (uncertain), data = intact
  If it succeeds and is backed out: service = down, data = erased
    The rollback gets stuck at "Boot".
      Line 7 needs image = present, but it is deleted (set by step 2, line 11).
      The customer is left with: service = down, data = erased

Step 4: Install (line 16)
  Not reversible: past the announced point of no return
  If it fails: service = down, data = erased
    The rollback gets stuck at "Boot" (line 7 needs image), as in step 3 if it is backed out.
  If it succeeds and is backed out: service = up, data = erased
    The rollback gets stuck at "Boot".
      Line 7 needs image = present, but it is deleted (set by step 2, line 11).
      The customer is left with: service = up, data = erased

If every step succeeds: service = up, data = erased

PASSED. Reversible steps: 1 of 4.
  Step 2 (line 9) is announced as the point of no return.
