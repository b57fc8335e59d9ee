Step 1: Stop the service (line 4)
  UNANNOUNCED POINT OF NO RETURN
  If it fails: service = up or down (uncertain), route = primary
    The rollback finishes, but may not restore service.
      Protected fact service started as up, but it may be down (set by step 1, line 5).
      The customer is left with: service = up or down (uncertain), route = primary
  If it succeeds and is backed out: service = down, route = primary
    The rollback finishes, but doesn't restore service.
      Protected fact service started as up, but it is down (set by step 1, line 5).
      The customer is left with: service = down, route = primary

Step 2: Move the route (line 7)
  NOT REVERSIBLE: past an unannounced point of no return
  If it fails: service = down, route = primary or backup (uncertain)
    The rollback finishes, but doesn't restore service.
      Protected fact service started as up, but it is down (set by step 1, line 5).
      Protected fact route started as primary, but it is spare (set by the rollback of step 2, line 10).
      The customer is left with: service = down, route = spare
  If it succeeds and is backed out: service = down, route = backup
    The rollback finishes, but doesn't restore service.
      Protected fact service started as up, but it is down (set by step 1, line 5).
      Protected fact route started as primary, but it is spare (set by the rollback of step 2, line 10).
      The customer is left with: service = down, route = spare

If every step succeeds: service = down, route = backup

FAILED. Reversible steps: 0 of 2.
  Step 1 (line 4) is an unannounced point of no return.
