Upgrade the branch router

Step 1: Take the router out of service (line 9)
  Reversible
  If it fails: internet = up or down (uncertain), firmware = v1
    The rollback restores: internet = up, firmware = v1

Step 2: Free up flash space (line 16)
  UNANNOUNCED POINT OF NO RETURN
  If it fails: internet = down, firmware = v1
    The rollback may get stuck at "Boot the old image".
      Line 12 needs old_image = present, but it may be deleted (set by step 2, line 17).
      The customer is left with: internet = down, firmware = v1
    Otherwise it restores: internet = up, firmware = v1
  If it succeeds and is backed out: internet = down, firmware = v1
    The rollback gets stuck at "Boot the old image".
      Line 12 needs old_image = present, but it is deleted (set by step 2, line 17).
      The customer is left with: internet = down, firmware = v1

Step 3: Install the new image (line 19)
  NOT REVERSIBLE: past an unannounced point of no return
  If it fails: internet = down, firmware = v1 or v2 or corrupt (uncertain)
    The rollback gets stuck at "Boot the old image".
      Line 12 needs old_image = present, but it is deleted (set by step 2, line 17).
      The customer is left with: internet = down, firmware = v1 or v2 or corrupt (uncertain)
  If it succeeds and is backed out: internet = down, firmware = v2
    The rollback gets stuck at "Boot the old image".
      Line 12 needs old_image = present, but it is deleted (set by step 2, line 17).
      The customer is left with: internet = down, firmware = v2

Step 4: Put the router back in service (line 25)
  NOT REVERSIBLE: past an unannounced point of no return
  If it fails: internet = down, firmware = v2
    The rollback gets stuck at "Boot the old image".
      Line 12 needs old_image = present, but it is deleted (set by step 2, line 17).
      The customer is left with: internet = down, firmware = v2
  If it succeeds and is backed out: internet = up, firmware = v2
    The rollback gets stuck at "Boot the old image".
      Line 12 needs old_image = present, but it is deleted (set by step 2, line 17).
      The customer is left with: internet = up, firmware = v2

If every step succeeds: internet = up, firmware = v2

FAILED. Reversible steps: 1 of 4.
  Step 2 (line 16) is an unannounced point of no return.
