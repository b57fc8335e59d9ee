Step 4 fails: Confirm the copy (line 19)
  Known: internet = down, old_image = deleted, new_image = present

Rollback action 1: Boot the old image (line 7)
  STUCK: Line 8 needs old_image = present, but it is deleted (set by step 2, line 14).

Step 4: Confirm the copy (line 19)
  Not reversible: past the announced point of no return
  If it fails: internet = down
    The rollback gets stuck at "Boot the old image".
      Line 8 needs old_image = present, but it is deleted (set by step 2, line 14).
      The customer is left with: internet = down
  If it succeeds and is backed out: internet = down
    The rollback gets stuck at "Boot the old image".
      Line 8 needs old_image = present, but it is deleted (set by step 2, line 14).
      The customer is left with: internet = down

PASSED. Reversible steps: 1 of 4.
  Step 2 (line 11) is announced as the point of no return.
