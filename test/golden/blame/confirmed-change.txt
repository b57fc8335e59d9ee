Step 1: Upgrade (line 2)
  Point of no return (announced)
  If it fails: firmware = v1
    The rollback restores: firmware = v1
  If it succeeds and is backed out: firmware = v2
    The rollback finishes, but doesn't restore service.
      Protected fact firmware started as v1, but it is v2 (set by step 1, line 5).
      The customer is left with: firmware = v2

Step 2: Confirm the version (line 6)
  Not reversible: past the announced point of no return
  If it fails: firmware = v2
    The rollback finishes, but doesn't restore service.
      Protected fact firmware started as v1, but it is v2 (set by step 1, line 5).
      The customer is left with: firmware = v2
  If it succeeds and is backed out: firmware = v2
    The rollback finishes, but doesn't restore service.
      Protected fact firmware started as v1, but it is v2 (set by step 1, line 5).
      The customer is left with: firmware = v2

Step 3: Confirm it again (line 8)
  Not reversible: past the announced point of no return
  If it fails: firmware = v2
    The rollback finishes, but doesn't restore service.
      Protected fact firmware started as v1, but it is v2 (set by step 1, line 5).
      The customer is left with: firmware = v2
  If it succeeds and is backed out: firmware = v2
    The rollback finishes, but doesn't restore service.
      Protected fact firmware started as v1, but it is v2 (set by step 1, line 5).
      The customer is left with: firmware = v2

If every step succeeds: firmware = v2

PASSED. Reversible steps: 0 of 3.
  Step 1 (line 2) is announced as the point of no return.
