Step 1: Log in (line 7)
  UNANNOUNCED POINT OF NO RETURN
  If it fails: link = up
    The rollback may get stuck at "Put it back".
      Line 9 needs console = working, but it may be dead (from the start, line 2).
      The customer is left with: link = up
    Otherwise it may get stuck at "Put it back".
      Line 10 needs password = known, but it may be lost (from the start, line 3).
      The customer is left with: link = up
    Otherwise it restores: link = up
  If it succeeds and is backed out: link = up
    The rollback may get stuck at "Put it back" (line 9 needs console), as in step 1 if it fails.
    Otherwise it may get stuck at "Put it back" (line 10 needs password), as in step 1 if it fails.
    Otherwise it restores: link = up

Step 2: Unpack the spare (line 12)
  NOT REVERSIBLE: past an unannounced point of no return
  If it fails: link = up
    The rollback may get stuck at "Put it back" (line 9 needs console), as in step 1 if it fails.
    Otherwise it may get stuck at "Put it back" (line 10 needs password), as in step 1 if it fails.
    Otherwise it restores: link = up
  If it succeeds and is backed out: link = up
    The rollback may get stuck at "Put it back".
      Line 15 needs spare = good, but it may be worn (from the start, line 4).
      The customer is left with: link = up
    Otherwise it may get stuck at "Put it back" (line 9 needs console), as in step 1 if it fails.
    Otherwise it may get stuck at "Put it back" (line 10 needs password), as in step 1 if it fails.
    Otherwise it restores: link = up

Step 3: Change the label (line 17)
  NOT REVERSIBLE: past an unannounced point of no return
  If it fails: link = up
    The rollback may get stuck at "Put it back" (line 15 needs spare), as in step 2 if it is backed out.
    Otherwise it may get stuck at "Put it back" (line 9 needs console), as in step 1 if it fails.
    Otherwise it may get stuck at "Put it back" (line 10 needs password), as in step 1 if it fails.
    Otherwise it restores: link = up
  If it succeeds and is backed out: link = up
    The rollback may get stuck at "Put it back" (line 15 needs spare), as in step 2 if it is backed out.
    Otherwise it may get stuck at "Put it back" (line 9 needs console), as in step 1 if it fails.
    Otherwise it may get stuck at "Put it back" (line 10 needs password), as in step 1 if it fails.
    Otherwise it restores: link = up

If every step succeeds: link = up

FAILED. Reversible steps: 0 of 3.
  Step 1 (line 7) is an unannounced point of no return.
