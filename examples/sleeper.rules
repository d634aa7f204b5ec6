# Drivers may take the overnight rest in two parts, one of them mostly in the sleeper.
rest overnight is 10h of off
rest split is 10h of off in two parts of 2h with 7h of sleeper

clock driving
  limit 11h
  counts drive
  reset by overnight, split

clock shift
  limit 14h
  counts drive, work, wait, off
  reset by overnight, split
