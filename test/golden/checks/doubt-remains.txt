Step 2 fails: Drain to the peer (line 9)
  Known: link = copper, alarms = off
  Uncertain: service = up or drained, peer = healthy or degraded

Rollback action 1: Undrain (line 11)
  MAY GET STUCK: Line 13 needs peer = healthy, but it may be degraded (from the start, line 2).
  Known: service = up, peer = healthy, link = copper, alarms = off

Step 2: Drain to the peer (line 9)
  UNANNOUNCED POINT OF NO RETURN
  If it fails: service = up or drained (uncertain)
    The rollback may get stuck at "Undrain".
      Line 13 needs peer = healthy, but it may be degraded (from the start, line 2).
      The customer is left with: service = up or drained (uncertain)
    Otherwise it restores: service = up
  If it succeeds and is backed out: service = drained
    The rollback may get stuck at "Undrain".
      Line 13 needs peer = healthy, but it may be degraded (from the start, line 2).
      The customer is left with: service = drained
    Otherwise it restores: service = up

FAILED. Reversible steps: 1 of 2.
  Step 1 (line 5) may not have what it needs.
  Step 2 (line 9) is an unannounced point of no return.
