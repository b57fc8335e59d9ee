Step 1: Take the router out of service (line 5)
  Reversible
  If it fails: internet = up or down (uncertain)
    The rollback restores: internet = up

Step 2: Free up flash space (line 11)
  Point of no return (announced)
  If it fails: internet = down
    The rollback restores: internet = up
  If it succeeds and is backed out: internet = down
    The rollback gets stuck at "Boot the old image".
      Line 8 needs old_image = present, but it is deleted (set by step 2, line 14).
      The customer is left with: internet = down

Step 3: Copy the new image (line 16)
  Not reversible: past the announced point of no return
  If it fails: internet = down
    The rollback gets stuck at "Boot the old image" (line 8 needs old_image), as in step 2 if it is backed out.
  If it succeeds and is backed out: internet = down
    The rollback gets stuck at "Boot the old image" (line 8 needs old_image), as in step 2 if it is backed out.

Step 4: Confirm the copy (line 19)
  Not reversible: past the announced point of no return
  If it fails: internet = down
    The rollback gets stuck at "Boot the old image" (line 8 needs old_image), as in step 2 if it is backed out.
  If it succeeds and is backed out: internet = down
    The rollback gets stuck at "Boot the old image" (line 8 needs old_image), as in step 2 if it is backed out.

If every step succeeds: internet = down

PASSED. Reversible steps: 1 of 4.
  Step 2 (line 11) is announced as the point of no return.
