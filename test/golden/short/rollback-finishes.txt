Step 1: Flash the new firmware (line 4)
  UNANNOUNCED POINT OF NO RETURN
  If it fails: firmware = v1
    The rollback restores: firmware = v1
  If it succeeds and is backed out: firmware = v2
    The rollback finishes, but doesn't restore service.
      Protected fact firmware started as v1, but it is v2 (set by step 1, line 6).
      The customer is left with: firmware = v2

Step 2: Write the log (line 8)
  NOT REVERSIBLE: past an unannounced point of no return
  If it fails: firmware = v2
    The rollback finishes, but doesn't restore service.
      Protected fact firmware started as v1, but it is v2 (set by step 1, line 6).
      The customer is left with: firmware = v2
  If it succeeds and is backed out: firmware = v2
    The rollback finishes, but doesn't restore service.
      Protected fact firmware started as v1, but it is v2 (set by step 1, line 6).
      The customer is left with: firmware = v2

If every step succeeds: firmware = v2

FAILED. Reversible steps: 0 of 2.
  Step 1 (line 4) is an unannounced point of no return.
