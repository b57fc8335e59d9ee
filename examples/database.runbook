# This runbook passes: its only step with no way back is announced.
runbook Move the orders database to a new server

protect orders = open
protect primary = old_server
fact old_data = current
fact new_data = empty
fact import_lock = free

step Close the shop for maintenance
  sets orders = closed
  undo Reopen the shop
    needs primary = old_server
    needs old_data = current
    sets orders = open

step Import the data on the new server
  atomic
  needs orders = closed
  sets new_data = current
  leaves import_lock = held
  on failure Release the import lock
    sets import_lock = free
  undo Empty the new server
    needs import_lock = free
    sets new_data = empty

step Point the shop at the new server
  needs new_data = current
  sets primary = new_server
  leaves primary = nowhere
  undo Point the shop at the old server
    needs old_data = current
    sets primary = old_server

step Reopen the shop
  point of no return
  sets orders = open
  sets old_data = stale
