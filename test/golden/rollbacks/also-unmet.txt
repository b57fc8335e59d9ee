Step 4 fails: Erase the config (line 27)
  Known: service = down, image = deleted, console = detached, licence = revoked
  Uncertain: config = saved or erased

Rollback action 1: Boot (line 16)
  STUCK: Line 17 needs image = present, but it is deleted (set by step 3, line 23).
  ALSO UNMET: Line 18 needs config = saved, but it may be erased (set by step 4, line 28).

Rollback action 2: Undrain (line 9)
  Never reached.
  ALSO UNMET: Line 11 needs licence = valid, but it is revoked (set by step 3, line 25).

Step 4: Erase the config (line 27)
  Not reversible: past the announced point of no return
  If it fails: service = down
    The rollback gets stuck at "Boot".
      Line 17 needs image = present, but it is deleted (set by step 3, line 23).
      The customer is left with: service = down
  If it succeeds and is backed out: service = down
    The rollback gets stuck at "Boot".
      Line 17 needs image = present, but it is deleted (set by step 3, line 23).
      The customer is left with: service = down

PASSED. Reversible steps: 2 of 4.
  Step 3 (line 21) is announced as the point of no return.
