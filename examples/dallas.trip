zone America/Chicago
start 2027-03-01 06:00 with sleeper
drive 4h30m "to St. Louis"
appointment at 2027-03-01 13:30 resting "St. Louis pickup"
drive 11h "to Dallas"
appointment by 2027-03-02 09:00 "Dallas drop"
