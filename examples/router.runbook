# This runbook has a mistake: step 2 deletes the image that the undo of step 1 boots from.
runbook Upgrade the branch router

protect internet = up
protect firmware = v1
fact old_image = present
fact new_image = absent

step Take the router out of service
  sets internet = down
  undo Boot the old image
    needs old_image = present
    sets firmware = v1
    sets internet = up

step Free up flash space
  sets old_image = deleted

step Install the new image
  needs old_image = deleted
  sets new_image = present
  sets firmware = v2
  leaves firmware = corrupt

step Put the router back in service
  atomic
  needs firmware = v2
  sets internet = up
