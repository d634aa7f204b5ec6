# Any half hour away from the wheel is a break. Only time off duty counts as a longer rest.
rest break is 30m of off, wait, work
rest overnight is 10h of off
rest restart is 34h of off

clock stint
  limit 8h
  counts drive
  reset by break

clock driving
  limit 11h
  counts drive
  reset by overnight

# This counts everything, so it shows the time since the last overnight rest ended.
clock shift
  limit 14h
  counts drive, work, wait, off
  reset by overnight

clock cycle
  limit 70h
  counts drive, work, wait
  window 8d
  reset by restart
