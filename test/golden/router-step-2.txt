Step 2 fails: Free up flash space (line 16)
  Known: internet = down, firmware = v1, new_image = absent
  Uncertain: old_image = present or deleted

Rollback action 1: Boot the old image (line 11)
  MAY GET STUCK: Line 12 needs old_image = present, but it may be deleted (set by step 2, line 17).
  Known: internet = up, firmware = v1, old_image = present, new_image = absent

Step 2: Free up flash space (line 16)
  UNANNOUNCED POINT OF NO RETURN
  If it fails: internet = down, firmware = v1
    The rollback may get stuck at "Boot the old image".
      Line 12 needs old_image = present, but it may be deleted (set by step 2, line 17).
      The customer is left with: internet = down, firmware = v1
    Otherwise it restores: internet = up, firmware = v1
  If it succeeds and is backed out: internet = down, firmware = v1
    The rollback gets stuck at "Boot the old image".
      Line 12 needs old_image = present, but it is deleted (set by step 2, line 17).
      The customer is left with: internet = down, firmware = v1

FAILED. Reversible steps: 1 of 4.
  Step 2 (line 16) is an unannounced point of no return.
