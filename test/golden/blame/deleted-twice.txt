Step 1: Delete the image (line 4)
  UNANNOUNCED POINT OF NO RETURN
  If it fails: firmware = v1 or v2 (uncertain)
    The rollback may get stuck at "Read the image".
      Line 8 needs image = present, but it may be deleted (set by step 1, line 6).
      The customer is left with: firmware = v1 or v2 (uncertain)
    Otherwise it finishes, but may not restore service.
      Protected fact firmware started as v1, but it may be v2 (set by step 1, line 5).
      The customer is left with: firmware = v1 or v2 (uncertain)
  If it succeeds and is backed out: firmware = v2
    The rollback gets stuck at "Read the image" (line 8 needs image), as in step 1 if it fails.

Step 2: Put it back (line 10)
  NOT REVERSIBLE: past an unannounced point of no return
  If it fails: firmware = v2
    The rollback may get stuck at "Read the image" (line 8 needs image), as in step 1 if it fails.
    Otherwise it finishes, but doesn't restore service.
      Protected fact firmware started as v1, but it is v2 (set by step 1, line 5).
      The customer is left with: firmware = v2
  If it succeeds and is backed out: firmware = v2
    The rollback finishes, but doesn't restore service.
      Protected fact firmware started as v1, but it is v2 (set by step 1, line 5).
      The customer is left with: firmware = v2

Step 3: Delete it again (line 13)
  NOT REVERSIBLE: past an unannounced point of no return
  If it fails: firmware = v2
    The rollback may get stuck at "Read the image".
      Line 8 needs image = present, but it may be deleted (set by step 3, line 14).
      The customer is left with: firmware = v2
    Otherwise it finishes, but doesn't restore service.
      Protected fact firmware started as v1, but it is v2 (set by step 1, line 5).
      The customer is left with: firmware = v2
  If it succeeds and is backed out: firmware = v2
    The rollback gets stuck at "Read the image" (line 8 needs image), as in step 3 if it fails.

If every step succeeds: firmware = v2

FAILED. Reversible steps: 0 of 3.
  Step 1 (line 4) is an unannounced point of no return.
