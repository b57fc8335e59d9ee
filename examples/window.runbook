runbook Move the orders database
window 23:00 to 01:00
protect orders = open
protect primary = old_server
fact old_data = current

step Close the shop
  takes 5 min
  sets orders = closed
  undo Reopen the shop
    takes 5 min
    needs old_data = current
    sets orders = open

step Move to the new server
  takes 40 min
  sets primary = new_server
  undo Move back
    takes 50 min
    sets primary = old_server

step Reopen the shop
  point of no return
  takes 10 min
  sets orders = open
  sets old_data = stale
