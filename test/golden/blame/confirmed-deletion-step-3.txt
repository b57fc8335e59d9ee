Step 3 fails: Reload on the new image (line 7)
  Known: old_image = deleted
  Uncertain: firmware = v1 or v2

Rollback action 1: Reload on the old image (line 9)
  STUCK: Line 10 needs old_image = present, but it is deleted (set by step 1, line 4).

Step 3: Reload on the new image (line 7)
  UNANNOUNCED POINT OF NO RETURN
  If it fails: firmware = v1 or v2 (uncertain)
    The rollback gets stuck at "Reload on the old image".
      Line 10 needs old_image = present, but it is deleted (set by step 1, line 4).
      The customer is left with: firmware = v1 or v2 (uncertain)
  If it succeeds and is backed out: firmware = v2
    The rollback gets stuck at "Reload on the old image".
      Line 10 needs old_image = present, but it is deleted (set by step 1, line 4).
      The customer is left with: firmware = v2

FAILED. Reversible steps: 2 of 3.
  Step 3 (line 7) is an unannounced point of no return.
