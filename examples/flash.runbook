protect internet = up
fact old_image = present

step Take the router out of service
  sets internet = down
  undo Boot the old image
    needs old_image = present
    sets internet = up

step Free up flash space
  sets old_image = deleted
